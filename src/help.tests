import colors { ColorSupport }
import ./fixtures { at, under_way }
import ./grid
import ./player { Key, Player, escape }
import ./reader { Screen, message, read_back }

test "the whole of the help fits, and no key drives while it's open" {
  var player = Player.on(["."])
  expect player.press().contains("? help")
  screen = player.press("?lb")
  expect screen.contains("How to play") and screen.contains("Press ? or Esc to go back.")
  expect player.app.trip.rover.charge == 100
  _ = player.press(each(escape, "?"))
  expect player.press("l").contains("Drove on")
}

test "the help gives the keys for planning, and covers no message even at 80 by 23" {
  var player = Player.at_site(4217, (80, 23))
  (before, screen) = (player.press(), player.press("?"))
  expect screen.contains(each("│ p  ", "1, 2 and 3", "s, e,", "g or d", "│ Enter  ", "to go back."))
  expect screen.contains("Daring takes") and screen.contains("and unknown ground to slip 0%.")
  expect message(screen) == message(before)
}

test "a tall window dims the map above the help, but not with 16 colors" {
  (support, is_dim): (ColorSupport, Bool) = each((:true_color, true), (:ansi16, false))
  var player = Player.at_site(4217, (80, 64))
  player.support = support
  screen = Screen.new(read_back(player.frame("?").runs(), support))
  expect screen.text.contains("How to play")
  for cell in grid.all_cells() {
    expect screen.tile(cell).all(glyph => glyph.style.dim == is_dim)
  }
}

test "a wheel test is still a test after a look at the help" {
  var player = Player.on([".T"])
  expect player.press("t??l").contains("Tested with one wheel")
  expect player.app.trip.rover.cell == at(0, 0)
}

test "the inspector's cursor is where it was after a look at the help" {
  var player = Player.on([".T"])
  _ = player.press("ijj??l")
  expect player.app.mode == :inspecting(at(1, 2)) and player.app.trip.rover.charge == 100
}

test "a player who reads the help after every key plays the same game as one who never does" (
  seed: u32,
  move_count: u8,
  keys: List<Key>,
  closes_with_escape: Bool,
) {
  trip = under_way(seed, move_count)
  var player = Player.during(trip), reader = Player.during(trip)
  close = if closes_with_escape { escape } else { "?" }
  for key in keys.first_items(20) {
    if key is :help { continue }
    _ = reader.frame(key.typed)
    expect reader.press("?").contains("How to play")
    expect reader.frame(close).runs() == player.frame(key.typed).runs()
    expect reader.app == player.app
  }
}
