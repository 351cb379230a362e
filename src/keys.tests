import ./player { Player }
import ./reader { key_line, message }

test "the key line follows the player from giving up to inspecting the ending" {
  var player = Player.at_site(4217)
  expect key_line(player.press("a")) == "y yes  n no  ? help  q quit"
  expect key_line(player.press("y")) == "r retry  n next site  i inspect  v view  ? help  q quit"

  screen = player.press("i")
  expect key_line(screen) == "←↑↓→ look  i done  v view  ? help  q quit"
  expect message(screen)
    == "Looking is free. Letters mark where the samples behind a prediction were taken."
}
