import random
import ./expedition { after_move }
import ./fixtures { at, under_way }
import ./player { Key, Player, escape, keys_for }
import ./reader { is_dim }

test "each drive shows its price, its ground and what's known of its slip" {
  var player = Player.on(["..^", "./"])
  screen = player.press("l")
  expect screen.contains("↑ north     -")
  expect screen.contains("↓ south     3 -/.   ~4%")
  expect screen.contains("← west      2 --     4%")
  expect screen.contains("→ east      4 -▲?     ?")
}

test "t and a direction tests with one wheel, and stays put" {
  var player = Player.on([".s"])
  expect player.press("t").contains("Test which way?")
  screen = player.press("l")
  expect screen.contains("Tested with one wheel, for 2 charge. Slip was 32%: soft.")
  expect screen.contains("o■o::+") and screen.contains("Charge  98")
  expect player.press("l").contains("Drove on")
}

test "a test can be called off for nothing" {
  var player = Player.on([".s"])
  _ = player.press("t")
  expect player.press(each(escape, "t")).contains("Charge 100")
  expect player.press("l").contains("Drove on")
}

test "spinning digs in and raises the prices, and b backs out" {
  var player = Player.on(["..TT"])
  screen = player.press("ll")
  expect screen.contains("Wheels sunk 3") and screen.contains("They'll spin at 20%+")
  expect screen.contains("→ east      8") and screen.contains("b back out  8")
  expect player.press("l").contains("They'll spin: back out")
  expect player.press("b").contains("Backed out, for 10 charge")
  expect player.press().contains("Wheels free") and player.app.trip.rover.cell == at(1, 0)
}

// Returns the number that follows the label, or none if there's a dash.
fn number_after(screen: Str, label: Str) -> Int? {
  rest = screen.cut_text(label).1 else panic("{label} isn't on the screen")
  (try rest.words().first()).to_int()
}

// Returns the label of the move's row, in the panel that offers it.
fn row_of(move: Move) -> Text {
  match move {
    :drive(direction) | :test_wheel(direction) => "{keys.arrow_glyph(direction)} {direction.name}"
    :back_out => "b back out"
  }
}

// The DRIVE panel has one price for a test in any direction that has no dash.
fn price_on_drive_panel(screen: Str, move: Move) -> Int? {
  price = try number_after(screen, row_of(move))
  if move is :test_wheel(_) { number_after(screen, "t test") } else { price }
}

test "the charge on the screen drops by the price on the screen" (moves: List<Move>) {
  var player = Player.on([".s/T^", "Ts.sT", "^TT/s"], 400)
  for move in moves.first_items(12) {
    before = player.press(escape)  // This calls off a test that was refused.
    charge = number_after(before, "Charge") else panic("no charge")
    after = player.press(keys_for(move))
    price = price_on_drive_panel(before, move) else 0
    expect number_after(after, "Charge") == charge - price
  }
}

test "the TEST panel states the price of a test, whatever the slope and the depth" {
  var player = Player.on([".T^", "./"])
  screen = player.press("lt")
  expect screen.contains("TEST     COST") and screen.contains("Wheels sunk 3")
  expect screen.contains("↓ south     2 -/") and screen.contains("→ east      2 -▲")
  expect screen.contains("↑ north     -") and screen.contains("b back out  8")
  expect player.press("l").starts_with("Charge  96")
}

// Returns the move that the screen offers for the key.
fn offer(screen: Str, key: Key) -> Move? {
  is_driving = screen.contains("←↑↓→ drive") and screen.contains("DRIVE    COST")
  is_testing = screen.contains("←↑↓→ test") and screen.contains("TEST     COST")
  if not is_driving and not is_testing { return none }
  if key is :b { return :back_out }
  direction = try key.direction
  if is_testing { :test_wheel(direction) } else { :drive(direction) }
}

// Returns the steps and the cost, or none if there are dashes.
fn enter_row(screen: Str) -> (Int, Int)? {
  words = (screen.cut_text(" Enter ").1 else panic("Enter has no row")).words().list()
  (try words[0].to_int(), try words[1].to_int())
}

test "any key makes the move that the screen offers, at the price beside it, or else is free" (
  seed: u32,
  move_count: u8,
  keys: List<Key>,
) {
  var player = Player.during(under_way(seed, move_count))
  var screen = player.press()
  for key in keys.first_items(30) {
    if player.app.trip.outcome() is not none or (key is :y and screen.contains("Give up")) { break }
    charge = number_after(screen, "Charge") else panic("no charge")
    var expected = player.app.trip, price = 0
    if offer(screen, key) is some(move) {
      expected = after_move(expected, move)
      if number_after(screen, row_of(move)) is some(stated) and stated <= charge { price = stated }
    }

    is_enter = key is :enter and screen.contains("PLAN        STEPS")
    if is_enter and enter_row(screen) is some((steps, stated)) and stated <= charge {
      route = player.app.route(player.app.choice) else panic("Enter has no route")
      for step in route.steps[..steps] { expected = after_move(expected, :drive(step.direction)) }
      price = stated
    }

    screen = player.press(key.typed)
    expect player.app.trip == expected
    expect number_after(screen, "Charge") == charge - price
    if price > 0 { expect screen.contains(" for {price} charge. ") }
  }
}

// Generated keys seldom test in each direction from deep in, or spend the last of the charge.
test "both panels state what each move would take, all the way to a stranding" {
  var rng = random.new(each(0..3))
  var player = Player.during(Expedition.new(fixtures.patchwork(edit rng), 210))
  while player.app.debrief is none {
    trip = player.app.trip
    for heading in ["TEST     COST", "DRIVE    COST"] {
      screen = player.press("t")
      expect screen.contains(heading)
      for key in [Key.h, :j, :k, :l, :b] {
        move = offer(screen, key) else panic("{key} isn't offered")
        expect number_after(screen, row_of(move)) == trip.quote(move)?.price
      }
    }

    move = fixtures.wander(trip, edit rng)
    _ = player.press(keys_for(move))
    expect player.app.trip == after_move(trip, move)
  }

  expect player.app.trip.outcome() == :stranded
}

test "the panel says at what slip sunken wheels will spin" {
  (depth, warning) = each((1, "at 60%+"), (2, "at 40%+"), (3, "at 20%+"))
  var player = Player.on([".T"])
  screen = player.press("tl".repeat(depth))
  expect screen.contains("Wheels sunk {depth} ") and screen.contains("They'll spin {warning}")
}

test "a move that takes the last of the charge isn't dim" {
  var player = Player.at_site(4217)
  frame = player.frame("hhjlhhlhhhhh")
  expect frame.text().starts_with("Charge  22")
  expect is_dim(frame, "↑ north    23") and is_dim(frame, "← west     23")
  expect not is_dim(frame, "→ east     22") and not is_dim(frame, "b back out 22")
}

// The first drive costs 2, and then there's one of each slope to choose from.
test "both panels dim a priced move exactly when it costs more than the charge" {
  (first_row, cheapest) = each(("..^", 2), (".T^", 8))
  charge = cheapest + each(0..=3)
  var player = Player.on([first_row, "./"], 2 + charge)
  frame = player.frame(each("l", "lt"))
  for row in ["↓ south", "← west", "→ east", "b back out"] {
    price = number_after(frame.text(), row) else panic("{row} has no price")
    expect is_dim(frame, row) == (price > charge)
  }
}
