import ./fixtures { at }
import ./palette { Palette }
import ./player { Player }
import ./reader { Screen, text_of }

test "the screen starts with the charge, the rover, the ground and the outcrops" {
  var player = Player.on(["./^sT1"])
  screen = player.press()
  expect screen.contains("Charge 100") and screen.contains("site 7")
  expect screen.contains("o■o-/?-▲?::?~~?[1]")
}

test "v switches to the camera, and back" {
  var player = Player.on(["./^sT1"])
  expect player.press("v").contains("o■o-/r-▲r::t~~t[1]")
  expect player.press("v").contains("o■o-/?-▲?::?~~?[1]")
}

test "a move rates distant ground that resembles it, and leaves the rest unknown" {
  var player = Player.on(["..s/^sT1"])
  expect player.press("l").contains("-- o■o::?-/.-▲?::?~~?[1]")
  expect player.press("l").contains("-- -- _■_-/.-▲?::+~~±[1]")
  expect player.press("llll").contains("-- -- ::+-/ -▲ _■_~~![1]")
}

test "measured, estimated and unknown ground each have a tint of their own" {
  var player = Player.on(["..", "./^"])
  palette = Palette.for_terminal(player.support)
  screen = Screen.new(player.frame("l"))
  shown = [0, 1, 2].map(column => copy screen.tile(at(column, 1)))
  expect shown.map(tile => text_of(tile[..2])) == ["--", "-/", "-▲"]
  tints = shown.map(tile => tile[0].style.background)
  expect tints[0] == palette.tint(:measured(:firm)) and tints[1] == palette.tint(:estimated(:firm))
  expect tints[2] == palette.tint(:unknown)
  expect tints[0] != tints[1] and tints[1] != tints[2]
}

test "each move reports its slip and its price" {
  var player = Player.on(["./TT"])
  expect player.press("l").contains("Drove on, for 3 charge. Slip was 7%: firm.")
  expect player.press("l").contains("Drove on, for 2 charge. Slip was 60%: a trap.")
  expect player.press("l").contains("The wheels spun and dug in, for 8 charge. Slip was 60%")
  expect player.press().contains("Charge  87") and player.press().contains("_■_")
}

test "a move that's refused says why, and costs nothing" {
  var player = Player.on([".^"], 3)
  expect player.press("k").contains("edge of the map")
  expect player.press("b").contains("no tracks to back out along")
  expect player.press("l").contains("isn't enough charge")
  expect player.press().contains("Charge   3")
}

test "an outcrop is ticked off once it's reached" {
  var player = Player.on([".2"])
  expect player.press("l").contains("Slip was 4%: firm.\nOutcrop reached!")
  expect player.press().contains("Outcrops [1][✓][3]")
}

test "the screen can be drawn at any size" (columns: u8, rows: u8) {
  var player = Player.on(["."])
  player.session.resize((columns, rows))
  expect player.frame("l").columns == columns
}

test "a move says how the map had done" {
  var player = Player.on([".././sT"])
  expect player.press("l").contains("That was unknown ground.")
  expect player.press("l").contains("The map had estimated 4%.")
  expect not player.press("l").contains("The map ha")
  expect player.press("lltl").contains("Surprise! The map had estimated 32%")
}
