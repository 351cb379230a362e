import ./player { Player, keys_for }
import ./reader { message_lines, top_line }
import ./rover { Move }

// No site has a larger battery than this.
type Battery = Int where 2 <= it <= 210

// The report and the ending share one row, and the caption has the next.
fn expect_stranded(screen: Str, charge: Size) {
  lines = message_lines(screen)
  expect top_line(screen).words().get(1) == "{charge}" and screen.contains("STRANDED")
  expect lines[0].ends_with(if charge == 0 { ". Out of charge." } else { ". Charge too low." })
  expect lines[1] == "This is the ground as it really was. Your tracks are underlined."
}

test "no screen says that the charge is out while some is left" (
  battery: Battery,
  moves: List<Move>,
) {
  var player = Player.on([".s^T", "T/.s", "sTT/"], battery)
  until_stranded = List.filled_by(battery, i => [Move.drive(:east), :back_out][i % 2])
  for move in moves.first_items(20) + until_stranded {
    says_out = player.press(keys_for(move)).lower_ascii().contains("out of charge")
    expect says_out == (player.app.trip.rover.charge == 0)
    if player.app.debrief is not none { break }
  }

  expect_stranded(player.press(), player.app.trip.rover.charge)
}

// Each test of the trap sinks the wheels by 1, and from 48 deep a price can have three digits.
test "a stranding shows whole at 80 by 24, whatever the last move was" {
  lines = [".T", each(".", "^", "s", "T")]
  depth = each(1, 4, 48, 49)
  last_move = each(Move.drive(:south), :test_wheel(:south), :back_out)
  keys = "tl".repeat(depth) + keys_for(last_move)

  // A rover that can test a wheel can also back out, or it would be stranded already.
  left = each(0, 1) + if last_move is :test_wheel(_) { 2 * depth } else { 0 }

  var rehearsal = Player.on(lines, 1000)
  _ = rehearsal.press(keys)
  :moved(report, _) = rehearsal.app.news else panic("the last move was refused")
  used = 1000 - rehearsal.app.trip.rover.charge

  var player = Player.on(lines, used + left)
  screen = player.press(keys)
  expect_stranded(screen, left)
  expect message_lines(screen)[0].contains(" for {report.price} charge. Slip was {report.slip}%: ")
}
