// What a refused move leaves on the screen, and what the next key does.
import ./player { Key, Player, enter }
import ./reader { all_but_the_message, message }

test "a test that's off the map is still a test, and doesn't turn into a drive" {
  var player = Player.at_site(4217)
  var screen = player.press("jtj")
  expect screen.starts_with("Charge 143") and screen.contains("TEST     COST")
  expect message(screen) == "That's the edge of the map.\nTest which way?"

  cell = player.app.trip.rover.cell
  screen = player.press("l")
  expect message(screen).starts_with("Tested with one wheel, for 2 charge. Slip was 37%: soft.\n")
  expect screen.starts_with("Charge 141") and screen.contains("Wheels free")
  expect player.app.trip.rover.cell == cell
}

test "a refused b doesn't end a test, and the next test has its usual prompt" {
  var player = Player.at_site(4217)
  screen = player.press("tb")
  expect screen.starts_with("Charge 145") and screen.contains("TEST     COST")
  expect message(screen) == "There are no tracks to back out along.\nTest which way?"
  expect player.press("t").contains("DRIVE    COST")
  expect message(player.press("t")).starts_with("Test which way? One wheel measures the ground")
}

test "a move's refusal outlasts PLAN and a test, and Enter's ends with PLAN" {
  no_tracks = "There are no tracks to back out along."
  script: List<(Text, Text)> = [
    ("b", no_tracks),
    ("p1" + enter, "There's no measured step to drive."),
    ("p", no_tracks),
    (
      "t",
      "Test which way? One wheel measures the ground, though a trap will pull it in a\nlittle.",
    ),
    ("b", "{no_tracks}\nTest which way?"),
    ("t", no_tracks),
    ("p", "13 steps: 0 measured, 0 estimated, 13 unknown."),
  ]

  var player = Player.at_site(4217)
  for (keys, expected) in script {
    screen = player.press(keys)
    expect message(screen) == expected and screen.starts_with("Charge 145")
  }
}

// In the lander's corner, these are refused whenever the panel has a dash for them.
table Blunder | key: Str | row: Str        | reason: Str {
  north       | "k"      | "↑ north     -" | "That's the edge of the map."
  west        | "h"      | "← west      -" | "That's the edge of the map."
  back_out    | "b"      | "b back out  -" | "There are no tracks to back out along."
}

test "a player who tries every refused move sees only other messages than one who never does" (
  keys: List<Key>,
) {
  var player = Player.on([".sT", "T/s"]), blunderer = Player.on([".sT", "T/s"])
  for key in [each(Key.t, :escape)] + keys.first_items(20) {
    usual = player.press(key.typed)
    var screen = blunderer.press(key.typed)
    is_testing = usual.contains("←↑↓→ test")
    if is_testing and key is :t { expect screen == usual }
    if not is_testing and not usual.contains("←↑↓→ drive") { continue }

    for blunder in Blunder.all.filter(blunder => usual.contains(blunder.row)) {
      screen = blunderer.press(blunder.key)
      expect message(screen) == blunder.reason + if is_testing { "\nTest which way?" } else { "" }
      expect blunderer.press("??") == screen
    }

    expect all_but_the_message(screen) == all_but_the_message(usual)
  }
}
