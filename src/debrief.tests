import ./mission
import ./player { Player, key_for }
import ./reader { Screen, message }

test "reaching all three outcrops wins, and reveals the ground" {
  var player = Player.on([".123", "sT"])
  expect not player.press("ll").contains("was sand")
  screen = player.press("l")
  expect screen.contains("MISSION COMPLETE") and screen.contains("Charge used          6")
  expect screen.contains("Slip was 4%: firm. That's all three outcrops!")
  expect screen.contains("tan    was sand") and screen.contains("::+~~!")
}

test "running out of charge strands the rover, and then nothing moves it" {
  var player = Player.on([".TT"], 9)
  screen = player.press("l")
  expect screen.contains("STRANDED") and screen.contains("Slip was 60%")
  expect player.press("hbtl") == screen
}

const caption = "This is the ground as it really was. Your tracks are underlined."

test "a stranded rover is out of charge at 0, and too low with any more" {
  (keys, charge, line) = each(
    (
      "l".repeat(4) + "j".repeat(7),
      "Charge  13",
      "The wheels spun and dug in, for 22 charge. Slip was 37%: soft. Charge too low.",
    ),
    ("kj".repeat(36), "Charge   1", "Drove on, for 2 charge. Slip was 7%: firm. Charge too low."),
    (
      "kkkj" + "jk".repeat(34),
      "Charge   0",
      "Drove on, for 2 charge. Slip was 7%: firm. Out of charge.",
    ),
  )

  var player = Player.at_site(4217)
  expect player.press().starts_with("Charge 145")
  screen = player.press(keys)
  expect screen.starts_with(charge) and screen.contains("STRANDED")
  expect screen.contains("\n{line}\n{caption}\n")
}

test "the longest stranding drops its comma, to leave room for the caption" {
  var player = Player.at_site(6)
  line = "The wheels spun and dug in for 100 charge. Slip was 61%: a trap. Charge too low."
  expect player.press("tk".repeat(49) + "k").contains("\n{line}\n{caption}\n")
}

test "giving up asks first, and then shows par's dots" {
  var player = Player.on(["...1", "TTT2", "TTT3"])
  expect player.press("a").contains("Give up")
  expect not player.press("ln").contains("Give up") and player.app.trip.rover.charge == 100
  screen = player.press("ay")
  expect screen.contains("ABANDONED") and screen.contains("Par, by route •     10")
  expect screen.contains("o■o--•--•[1]")
}

test "afterward, v also shows the map as the rover knew it, and i compares it with the truth" {
  var player = Player.on([".sT"])
  expect player.press("tlay").contains("o■o::+~~!")
  expect player.press("v").contains("o■o::+~~±")
  expect player.press("v").contains("o■o::t~~t")
  screen = player.press("vill")
  expect screen.contains("Estimated ~32% soft") and screen.contains("In truth 60% trap")
}

test "each map of an ending has its caption, and only the true one has par's dots" {
  var player = Player.at_site(4217)
  views: List<(Str, Str, Int)> = [
    ("ay", caption, 36),
    ("v", "This is the ground as the rover knew it.", 0),
    ("v", "This is the ground as the camera saw it.", 0),
    ("v", caption, 36),
  ]
  for (keys, line, dot_count) in views {
    screen = Screen.new(player.frame(keys))
    expect message(screen.text) == "The expedition was called off.\n{line}"
    expect screen.dots().size == dot_count
  }
}

test "r and n wait for the end, and then start the same site afresh or the next one" {
  var player = Player.on([".sT"])
  start = player.press()
  expect player.press("lrn").contains("Charge  98")
  expect player.press("ayr") == start
  expect player.press("ayn").contains("site 8")
  expect player.app.trip.terrain() == mission.generate(8).site.terrain
}

test "the last site is followed by the first" {
  var player = Player.at_site(u64.max_value())
  _ = player.press("ayn")
  expect player.app.site_number == 0
}

test "a real site is won at par by typing par's steps" {
  par = mission.generate(1).par
  var player = Player.at_site(1)
  screen = player.press(par.steps.map(step => key_for(step)).join(""))
  expect screen.contains("MISSION COMPLETE")
  expect screen.contains("Charge used        107") and screen.contains("Par, by route •    107")
}
