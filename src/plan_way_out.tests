// When PLAN says that backing out would open a route.
import ./fixtures { no_route, way_out_for }
import ./player { Player, enter }
import ./reader { figures, message, without_blank_line }

test "PLAN says when backing out would open a route of the chosen kind" {
  var player = Player.at_site(4217)
  var screen = player.press("lllp1")
  expect figures(screen) == ["- -", "- -", "- -", "- -", "- -"] and not screen.contains("•")
  expect message(screen) == way_out_for(8) and player.press("b") == screen

  var short = Player.new(player.app, (80, 23))
  expect short.press().lines() == without_blank_line(screen.lines())

  for key in ["s", "e"] { expect message(player.press(key)) == no_route }
  expect message(player.press("d")) == way_out_for(8)

  screen = player.press(enter)
  expect message(screen) == "There's no measured step to drive."
  expect screen.starts_with("Charge 133")

  screen = player.press("pbp")
  expect screen.starts_with("Charge 125") and figures(screen)[2..4] == ["15 ~36", "15 ~36"]
}

test "backing out on the spot can open a route" {
  var player = Player.at_site(30)
  screen = player.press("tk".repeat(4) + "p1")
  expect screen.starts_with("Charge 187") and screen.contains("Wheels sunk 4")
  expect player.app.trip.rover.tracks.is_empty() and message(screen) == way_out_for(10)
}

test "backing out onto the goal counts, but what it would measure doesn't" {
  var player = Player.at_site(2)
  expect message(player.press("hpls")) == way_out_for(8)
  expect message(player.press("2g")) == no_route
  expect message(player.press("d")) == "15 steps: 0 measured, 2 estimated, 13 unknown."
  expect figures(player.press("pbp"))[2] == "14 ~41"
}

test "backing out is offered even if it would leave nothing for the route" {
  var player = Player.on([".TT"], 20)
  screen = player.press("llp1")
  expect screen.starts_with("Charge  10") and message(screen) == way_out_for(10)
}

test "backing out isn't offered to free wheels that have no tracks" {
  var player = Player.at_site(4217)
  screen = player.press("thtlpdllll")
  expect screen.contains("Wheels free") and message(screen) == no_route
}
