// Whether the ground can be read on a terminal that has 16 colors.
import colors
import extra/tui { Run, Style }
import ./fixtures { all_looks, all_ratings, smooth_looks, under_way }
import ./forecast { Rating }
import ./palette { Palette }
import ./player { Player, openings }
import ./reader { read_back }
import ./slip { Footing }
import ./tiles { Paths, Tile }

const basic = Palette.for_terminal(:ansi16)

const xterm_palette = [
  0x000000, 0xcd0000, 0x00cd00, 0xcdcd00, 0x0000ee, 0xcd00cd, 0x00cdcd, 0xe5e5e5,
  0x7f7f7f, 0xff0000, 0x00ff00, 0xffff00, 0x5c5cff, 0xff00ff, 0x00ffff, 0xffffff,
]

const named_colors = [tui.Color.black, :red, :green, :yellow, :blue, :magenta, :cyan, :white]

fn number_of(color: tui.Color, usual: Int) -> Int {
  match color {
    :usual => usual
    :numbered(number) => number
    else => named_colors.find(color) else panic("it isn't one of the 16")
  }
}

// xterm draws dim text at two thirds of its color.
fn luminance(number: Int, is_dim: Bool = false) -> F64 {
  strength = if is_dim { 2.0 / 3.0 } else { 1.0 }
  [(16, 0.2126), (8, 0.7152), (0, 0.0722)].sum(((shift, weight)) => {
    channel = (xterm_palette[number] >> shift) & 0xff
    weight * colors.srgb_to_linear(strength * F64(channel) / 255.0)
  })
}

// WCAG's ratio of two luminances.
fn ratio(a: F64, b: F64) -> F64 { (max(a, b) + 0.05) / (min(a, b) + 0.05) }

test "the ratios are WCAG's" {
  (text, behind, expected) = each((9, 1, "1.5"), (4, 0, "2.2"), (9, 0, "5.3"))
  expect ratio(luminance(text), luminance(behind)).to_fixed(1) == expected
}

// Returns the lowest that it can be, on a dark terminal or a light one, where bold may be bright.
fn contrast_of(style: Style) -> F64 {
  var lowest = F64.infinity()
  for (usual_text, usual_background) in [(7, 0), (0, 15)] {
    text = number_of(style.color, usual_text)
    behind = luminance(number_of(style.background, usual_background))
    for shown in [text, if style.bold { text | 8 } else { text }] {
      lowest = min(lowest, ratio(luminance(shown, style.dim), behind))
    }
  }

  lowest
}

// Checks each ripple, slope, mark and dot, in rows that were read back from a terminal.
pub fn expect_readable(rows: [List<Run>]) {
  for run in rows.flat_map(row => row) {
    if run.text.chars.any(char => "-:~≈/▲?.±*+!•".chars.has(char)) {
      expect contrast_of(run.style) >= 3.0
    }
  }
}

// In a tall window, the help leaves the map showing.
test "with 16 colors, the ground can be read on any screen" (seed: u32, move_count: u8) {
  trip = under_way(seed, move_count)
  for keys in openings + ["p1d", "p1dv", "v?"] {
    var player = Player.during(trip, (80, 64)), usual = Player.during(trip, (80, 64))
    player.support = :ansi16
    frame = player.frame(keys)
    expect frame.text() == usual.press(keys)
    expect_readable(read_back(frame.runs(), :ansi16).runs())
  }
}

test "with 16 colors, every look can be read on every tint, in every kind of tile" {
  rating = each(all_ratings())
  for look in all_looks() {
    kinds: List<Tile> = [
      tiles.photo(look, basic),
      tiles.photo(look, basic, Paths { has_route: true }),
      tiles.rated(look, rating, basic),
      tiles.rated(look, rating, basic, Paths { has_route: true }),
      tiles.rated(look, rating, basic, Paths { has_par: true }),
    ]
    expect_readable(read_back(kinds + kinds.map(tiles.under_cursor), :ansi16).runs())
  }
}

fn shown(run: Run) -> Style { read_back([[run]], :ansi16).runs()[0][0].style }

test "with 16 colors, the five colors of ground all differ, on any tint and in the camera" {
  rating = each(all_ratings())
  looks = smooth_looks()
  expect Set.of(looks.map(look => shown(tiles.rated(look, rating, basic)[0]).color)).size == 5
  expect Set.of(looks.map(look => shown(tiles.photo(look, basic)[0]).background)).size == 5
}

test "with 16 colors, firm is green, soft is yellow, a trap is red and unknown is black" {
  (ground, color) = each((Footing.firm, tui.Color.green), (:soft, :yellow), (:trap, :red))
  (rating, tint) =
    each((Rating.measured(ground), color), (Rating.estimated(ground), color), (:unknown, :black))
  expect all_looks().all(look => shown(tiles.rated(look, rating, basic)[1]).background == tint)
}
