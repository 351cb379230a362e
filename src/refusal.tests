// What a refused move leaves on the screen, and what the next key does.
import ./app { App }
import ./player { Player }

fn message(screen: Str) -> Text { screen.lines()[21..23].join("\n") }

test "a test that's off the map is still a test, and doesn't turn into a drive" {
  var player = Player.new(App.at_site(4217))
  var screen = player.press("jtj")
  expect screen.starts_with("Charge 143") and screen.contains("TEST     COST")
  expect message(screen) == "That's the edge of the map.\nTest which way?"

  cell = player.app.trip.rover.cell
  screen = player.press("l")
  expect message(screen).starts_with("Tested with one wheel, for 2 charge. Slip was 37%: soft.\n")
  expect screen.starts_with("Charge 141") and screen.contains("Wheels free")
  expect player.app.trip.rover.cell == cell
}

test "a refused b doesn't end a test, and the next test has its usual prompt" {
  var player = Player.new(App.at_site(4217))
  screen = player.press("tb")
  expect screen.starts_with("Charge 145") and screen.contains("TEST     COST")
  expect message(screen) == "There are no tracks to back out along.\nTest which way?"
  expect player.press("t").contains("DRIVE    COST")
  expect message(player.press("t")).starts_with("Test which way? One wheel measures the ground")
}
