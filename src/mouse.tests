// The game asks for reports of the mouse only so that it can ignore them.
import ./app { App }
import ./player { Player, openings }

// The button's number also says whether it's a drag or the wheel, and which keys are held.
type Button = Int where 0 <= it < 96

// With these limits, the older form of a report is all ASCII.
type Position = Int where 1 <= it < 96

// Returns a press and a release as terminals send them now, and a press in the older form, whose
// last three bytes could be taken for keys.
fn reports(button: Button, column: Position, row: Position) -> Text {
  letters = [Int(button), column, row].map(number => "{Char(u8(32 + number))}").join("")
  "\x1b[<{button};{column};{row}M\x1b[<{button};{column};{row}m\x1b[M{letters}"
}

fn expect_ignored(typed: Str) {
  start = App.at_site(30)
  for opening in openings {
    var player = Player.new(start)
    frame = player.frame(opening)
    before = player.app
    expect player.frame(typed).runs() == frame.runs()
    expect player.app == before and not player.session.has_quit()
  }
}

test "the wheel, a click and a drag do nothing, whatever the player is doing" {
  expect_ignored(reports(64, 10, 10).repeat(11) + reports(0, 5, 5) + reports(32, 60, 4))
}

test "nor does any other report of the mouse" (button: Button, column: Position, row: Position) {
  expect_ignored(reports(button, column, row))
}
