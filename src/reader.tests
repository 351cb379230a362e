// Reads the parts of a screen back, so that no other test has to know where they are. The window
// has to be 80 columns wide.
import colors { ColorSupport }
import extra/tui { Frame, Run, Style }
import ./grid { Cell }
import ./terrain { Look }

// These count from the map's top row.
const legend_row = 17
const message_row = 19
const key_row = 21

const panel_column = 56
const panel_tile_column = 70
const table_column = 63

// A blank line comes between the top line and the map, in all but the shortest window.
fn map_top(row_count: Size) -> Size {
  if row_count == 23 { 1 } else { 2 }
}

// Returns what 23 rows should show of these 24.
pub fn without_blank_line<T: Copy>(rows: [T]) -> List<T> { rows[..1] + rows[2..] }

fn lines_between(screen: Str, first: Size, end: Size) -> List<Text> {
  lines = screen.lines()
  lines[map_top(lines.size)..][first..end].map(line => copy line)
}

pub fn top_line(screen: Str) -> Text { screen.lines()[0] }

// Returns the lines that the map and the panel share.
pub fn map_and_panel(screen: Str) -> List<Text> { lines_between(screen, 0, legend_row) }

pub fn panel(screen: Str) -> List<Text> {
  map_and_panel(screen).map(line => {
    chars = line.pad_end(80).char_list()
    copy chars[panel_column..].map(char => "{char}").join("").trim_end()
  })
}

// These find PLAN's rows, for `is_dim`.
pub const row_titles: List<Text> = ["s sure", "e estimated", "g gamble", "d daring", " Enter   "]

// Returns the steps and the cost on each row of PLAN.
pub fn figures(screen: Str) -> List<Text> {
  lines = panel(screen)
  expect lines[0] == "PLAN        STEPS  COST"
  lines[1..6].map(line => line.words().list().last_items(2).join(" "))
}

pub fn legend(screen: Str) -> List<Text> { lines_between(screen, legend_row, message_row) }

// There are always two, though the second may be blank.
pub fn message_lines(screen: Str) -> List<Text> { lines_between(screen, message_row, key_row) }

pub fn message(screen: Str) -> Text { message_lines(screen).join("\n").trim_end() }

pub fn all_but_the_message(screen: Str) -> Text {
  lines = screen.lines()
  top = map_top(lines.size)
  (lines[..top + message_row] + lines[top + key_row..]).join("\n")
}

pub fn key_line(screen: Str) -> Text { lines_between(screen, key_row, key_row + 1)[0] }

// Returns the lines that aren't blank, without their margins.
pub fn content(text: Str) -> List<Text> {
  text.lines().filter(line => not line.is_blank()).map(line => copy line.trim())
}

pub data Glyph { char: Char, style: Style }

pub fn text_of(glyphs: [Glyph]) -> Text { glyphs.map(glyph => "{glyph.char}").join("") }

// A screen with the style of each character.
pub type Screen { pub text: Text, rows: List<List<Glyph>> }

pub fn Screen.new(frame: Frame) -> Screen {
  rows = frame.runs().map(runs => runs.flat_map(run => run.text.char_list()
    .map(char => Glyph { char, style: run.style })))
  Screen { text: frame.text(), rows }
}

pub fn Screen.tile(self, cell: Cell) -> [Glyph] { @tile_at(3 * cell.column, cell.row) }

// Returns the ground that's shown on this line of the DRIVE or TEST panel.
pub fn Screen.panel_tile(self, line: Size) -> [Glyph] { @tile_at(panel_tile_column, line) }

fn Screen.tile_at(self, column: Size, row: Size) -> [Glyph] {
  @rows[map_top(@rows.size) + row][column..column + 3]
}

// Returns the map's dots, whether they're a route's or par's.
pub fn Screen.dots(self) -> List<Glyph> {
  grid.all_cells().flat_map(cell => @tile(cell).filter(glyph => glyph.char == '•'))
}

// Returns the look's mark in the KNOWN or TRUTH table.
pub fn Screen.table_entry(self, look: Look) -> Glyph {
  heading = @rows.find_where(row => text_of(row).contains("-/▲ :/▲")) else panic("no table")
  @rows[heading + 1 + Int(look.color)][table_column + 4 * Int(look.ripple) + Int(look.slope)]
}

// Returns the style of the first place where the text is shown.
pub fn style_of(frame: Frame, text: Str) -> Style {
  runs = frame.runs().flat_map(line => line)
  found = runs.first_where(run => run.text.contains(text)) else panic("{text} isn't on the screen")
  found.style
}

pub fn is_dim(frame: Frame, text: Str) -> Bool { style_of(frame, text).dim }

// Returns the rows as a terminal with this palette shows them.
pub fn read_back(rows: [List<Run>], palette: ColorSupport) -> Frame {
  var pane = tui.Pane.new(80, rows.size, 0)
  _ = pane.push(rows.map(runs => tui.format_runs(runs, palette)).join("\r\n"))
  pane.frame(0)
}

pub fn on_terminal(frame: Frame, palette: ColorSupport) -> Text {
  read_back(frame.runs(), palette).text()
}
