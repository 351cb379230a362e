// The marks, as a terminal with few colors or none shows them.
import ./grid
import ./player { Player }
import ./reader { legend, map_and_panel, on_terminal, panel }

// Returns the mark of each cell of the map, apart from the rover and the outcrops.
fn map_marks(screen: Str) -> Text {
  rows = map_and_panel(screen).map(line => line.pad_end(80).char_list())
  marks = grid.all_cells().map(cell => rows[cell.row][3 * cell.column + 2])
  marks.filter(mark => mark is not 'o' | ']').map(mark => "{mark}").join("")
}

test "with no colors, estimated firm and soft ground have marks of their own" {
  var player = Player.at_site(4217)
  player.support = :no_color
  screen = on_terminal(player.frame("thtl"), :no_color)
  expect screen.contains("↑ north     2 --.") and screen.contains("↓ south     2 ~~.")
  expect screen.contains("← west      2 :: ") and screen.contains("→ east      2 ::+")

  marks = map_marks(screen)
  expect [" ", "+", ".", "±", "?"].map(mark => marks.count(mark)) == [18, 28, 32, 13, 211]
  expect screen.contains("tan    ..?  .? ..? ???") and screen.contains("gray   ±±? +±? ±±? ???")
}

test "with 16 colors, so does an estimated trap, but the true ground has no estimates" {
  var player = Player.at_site(6)
  player.support = :ansi16
  screen = on_terminal(player.frame("tk"), :ansi16)
  expect panel(screen)[1].cut_text("↑ north").1?.contains(" ~~! ") == true
  expect panel(screen)[2].cut_text("↓ south").1?.contains(" ::* ") == true

  marks = map_marks(screen)
  expect ["!", "*", "?"].map(mark => marks.count(mark)) == [9, 21, 272]
  expect screen.contains("rust   ??? **? !*? **?")

  truth = map_and_panel(on_terminal(player.frame("ay"), :ansi16)).join("\n")
  expect truth.contains("TRUTH") and not truth.contains(each(".", "±", "*"))
}

test "the legend gives all seven marks" {
  var player = Player.on(["."])
  expect legend(player.press())[1]
    == "measured  firm  soft+ trap!  estimated  firm. soft± trap*  ? unknown"
}
