import ./fixtures { at }
import ./player { Player }

test "each drive shows its price, its ground and what's known of its slip" {
  var player = Player.on(["..^", "./"])
  screen = player.press("l")
  expect screen.contains("↑ north     -")
  expect screen.contains("↓ south     3 -/    ~4%")
  expect screen.contains("← west      2 --     4%")
  expect screen.contains("→ east      4 -▲?     ?")
}

test "t and a direction tests with one wheel, and stays put" {
  var player = Player.on([".s"])
  expect player.press("t").contains("Test which way?")
  screen = player.press("l")
  expect screen.contains("Tested with one wheel, for 2 charge. Slip was 32%: soft.")
  expect screen.contains("o■o::+") and screen.contains("Charge  98")
  expect player.press("l").contains("Drove on")
}

test "a test can be called off for nothing" {
  var player = Player.on([".s"])
  _ = player.press("t")
  player.session.send_event(:key(each(tui.Key.escape, :char('t')), :plain))
  expect player.press().contains("Charge 100")
  expect player.press("l").contains("Drove on")
}

test "spinning digs in and raises the prices, and b backs out" {
  var player = Player.on(["..TT"])
  screen = player.press("ll")
  expect screen.contains("Wheels sunk 3") and screen.contains("They'll spin at 20%+")
  expect screen.contains("→ east      8") and screen.contains("b back out  8")
  expect player.press("l").contains("They'll spin: back out")
  expect player.press("b").contains("Backed out, for 10 charge")
  expect player.press().contains("Wheels free") and player.app.trip.rover.cell == at(1, 0)
}

table Command | keys: Str | row: Str {
  north       | "k"       | "↑ north"
  south       | "j"       | "↓ south"
  west        | "h"       | "← west"
  east        | "l"       | "→ east"
  test_south  | "tj"      | "t test"
  test_east   | "tl"      | "t test"
  back_out    | "b"       | "b back out"
}

// Returns the number that follows the label, or none if there's a dash.
fn number_after(screen: Str, label: Str) -> Int? {
  rest = screen.cut_text(label).1 else panic("{label} isn't on the screen")
  (try rest.words().first()).to_int()
}

test "the charge on the screen drops by the price on the screen" (commands: List<Command>) {
  var player = Player.on([".s/T^", "Ts.sT", "^TT/s"], 400)
  for command in commands.first_items(12) {
    before = player.press()
    charge = number_after(before, "Charge") else panic("no charge")
    after = player.press(command.keys)
    price = number_after(before, command.row) else 0
    expect number_after(after, "Charge") == charge - price
  }
}
