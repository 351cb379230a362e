import ./fixtures { at }
import ./player { Player }
import ./reader { key_line, message }

test "the arrows and h, j, k and l drive" {
  var player = Player.on(["."])
  _ = player.press(each("lllhjjk", "\x1b[C\x1b[C\x1b[C\x1b[D\x1b[B\x1b[B\x1b[A"))
  expect player.app.trip.rover.cell == at(2, 1)
}

test "any keys at any size keep the game in order" (choices: List<u8>, columns: u8, rows: u8) {
  var player = Player.on([".s1T", "T2.s", "3TT/"], 30)
  player.session.resize(each((columns % 100, rows % 30), (80 + columns % 20, 23 + rows % 7)))
  _ = player.frame()
  for choice in choices.first_items(20) {
    events = player.session.active_events()
    player.session.send_event(events[choice % events.size])
    _ = player.frame()
    if player.session.has_quit() { break }
    expect (player.app.debrief is none) == (player.app.trip.outcome() is none)
    expect player.app.layer is not :truth or player.app.debrief is not none
  }
}

test "q quits at once, whatever the player is doing" {
  var player = Player.on([".TT"], 20)
  _ = player.press(each("", "l", "t", "i", "v", "a", "?", "ay", "ayi", "ay?", "lll", "p", "p1?"))
  expect not player.session.has_quit()
  _ = player.press("q")
  expect player.session.has_quit()
}

test "the key line follows the player from giving up to inspecting the ending" {
  var player = Player.at_site(4217)
  expect key_line(player.press("a")) == "y yes  n no  ? help  q quit"
  expect key_line(player.press("y")) == "r retry  n next site  i inspect  v view  ? help  q quit"

  screen = player.press("i")
  expect key_line(screen) == "←↑↓→ look  i done  v view  ? help  q quit"
  expect message(screen)
    == "Looking is free. Letters mark where the samples behind a prediction were taken."
}
