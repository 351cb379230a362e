import ./app { App }
import ./expedition { Expedition }
import ./fixtures { at, site_of }
import ./palette { Palette }
import ./player { Player }
import ./reader { style_of, top_line }
import ./soil { Material }
import ./terrain { Color }

test "the screen starts with the charge, the rover, the ground and the outcrops" {
  var player = Player.on(["./^sT1"])
  screen = player.press()
  expect screen.contains("Charge 100") and screen.contains("site 7")
  expect screen.contains("o■o-/?-▲?::?~~?[1]")
}

test "v switches to the camera, and back" {
  var player = Player.on(["./^sT1"])
  expect player.press("v").contains("o■o-/r-▲r::t~~t[1]")
  expect player.press("v").contains("o■o-/?-▲?::?~~?[1]")
}

test "a move rates distant ground that resembles it, and leaves the rest unknown" {
  var player = Player.on(["..s/^sT1"])
  expect player.press("l").contains("-- o■o::?-/.-▲?::?~~?[1]")
  expect player.press("l").contains("-- -- _■_-/.-▲?::+~~±[1]")
  expect player.press("llll").contains("-- -- ::+-/ -▲ _■_~~![1]")
}

test "measured, estimated and unknown ground each have a tint of their own" {
  var player = Player.on(["..", "./^"])
  palette = Palette.for_terminal(player.support)
  row = player.frame("l").runs()[3]
  tints = ["--", "-/", "-▲"].map(
    texture => row.first_where(run => run.text.starts_with(texture))?.style.background
  )
  expect tints[0] == palette.tint(:measured(:firm)) and tints[1] == palette.tint(:estimated(:firm))
  expect tints[2] == palette.tint(:unknown)
  expect tints[0] != tints[1] and tints[1] != tints[2]
}

test "the arrows and h, j, k and l drive" {
  var player = Player.on(["."])
  _ = player.press(each("lllhjjk", "\x1b[C\x1b[C\x1b[C\x1b[D\x1b[B\x1b[B\x1b[A"))
  expect player.app.trip.rover.cell == at(2, 1)
}

test "each move reports its slip and its price" {
  var player = Player.on(["./TT"])
  expect player.press("l").contains("Drove on, for 3 charge. Slip was 7%: firm.")
  expect player.press("l").contains("Drove on, for 2 charge. Slip was 60%: a trap.")
  expect player.press("l").contains("The wheels spun and dug in, for 8 charge. Slip was 60%")
  expect player.press().contains("Charge  87") and player.press().contains("_■_")
}

test "a move that's refused says why, and costs nothing" {
  var player = Player.on([".^"], 3)
  expect player.press("k").contains("edge of the map")
  expect player.press("b").contains("no tracks to back out along")
  expect player.press("l").contains("isn't enough charge")
  expect player.press().contains("Charge   3")
}

test "an outcrop is ticked off once it's reached" {
  var player = Player.on([".2"])
  expect player.press("l").contains("Slip was 4%: firm.\nOutcrop reached!")
  expect player.press().contains("Outcrops [1][✓][3]")
}

test "the screen can be drawn at any size" (columns: u8, rows: u8) {
  var player = Player.on(["."])
  player.session.resize((columns, rows))
  expect player.frame("l").columns == columns
}

test "a move says how the map had done" {
  var player = Player.on([".././sT"])
  expect player.press("l").contains("That was unknown ground.")
  expect player.press("l").contains("The map had estimated 4%.")
  expect not player.press("l").contains("The map ha")
  expect player.press("lltl").contains("Surprise! The map had estimated 32%")
}

type Key = h | j | k | l | t | b | i | v

// The twin has other soil under one color, and sees the same until a wheel touches that color.
test "nothing on the screen gives away ground that the rover hasn't touched" (keys: List<Key>) {
  site = site_of([".././.s", "./^..T", "..sT.."])
  var other = copy site
  other.soil.deposits[Int(Color.tan)].material = each(Material.bedrock, :dust, :scree)
  var player = Player.during(Expedition.new(site, 400))
  var twin = Player.during(Expedition.new(other, 400))
  for key in keys.first_items(16) {
    frame = player.frame(key.name)
    if player.app.trip.samples.any(sample => sample.look.color is :tan) { break }
    expect twin.frame(key.name).runs() == frame.runs()
  }
}

test "any keys at any size keep the game in order" (choices: List<u8>, columns: u8, rows: u8) {
  var player = Player.on([".s1T", "T2.s", "3TT/"], 30)
  player.session.resize(each((columns % 100, rows % 30), (80 + columns % 20, 23 + rows % 7)))
  _ = player.frame()
  for choice in choices.first_items(20) {
    events = player.session.active_events()
    player.session.send_event(events[choice % events.size])
    _ = player.frame()
    if player.session.has_quit() { break }
    expect (player.app.debrief is none) == (player.app.trip.outcome() is none)
    expect player.app.layer is not :truth or player.app.debrief is not none
  }
}

test "q quits at once, whatever the player is doing" {
  var player = Player.on([".TT"], 20)
  _ = player.press(each("", "l", "t", "i", "v", "a", "?", "ay", "ayi", "ay?", "lll", "p", "p1?"))
  expect not player.session.has_quit()
  _ = player.press("q")
  expect player.session.has_quit()
}

test "a long site number shows whole, and so does the next" {
  var player = Player.at_site(1_799_366_400)
  expect player.press().contains(" site 1799366400\n")
  expect player.press("ayn").contains(" site 1799366401\n")
}

test "the top line shows the charge, the outcrops and the site, for a number of any length" {
  digits = each(1..=20)
  number = "1".repeat(digits).to_u64() else panic("a u64 has up to 20 digits")
  var player = Player.new(App.new(number, Expedition.new(site_of([]), 210)), (each(80, 200), 24))
  top = copy top_line(player.press()).trim()
  expect top.starts_with("Charge 210 ") and top.contains("Outcrops [1][2][3]")
  expect top.ends_with(" site {number}")
  if digits <= 8 { expect top.contains("TRUST THE WHEELS") }
}

test "the charge's bar turns yellow at half full, and red at a quarter" {
  var player = Player.at_site(4217)
  stages: List<(Size, Int, Size, tui.Color)> = [
    (36, 73, 9, :green),
    (1, 71, 8, :yellow),
    (17, 37, 5, :yellow),
    (1, 35, 4, :red),
  ]
  for (test_count, charge, filled, color) in stages {
    frame = player.frame("th".repeat(test_count))
    expect frame.text()
      .starts_with("Charge  {charge} {"█".repeat(filled)}{"░".repeat(16 - filled)} ")
    expect style_of(frame, "█").color == color
  }
}
