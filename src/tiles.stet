// How one cell of the map is drawn.
import extra/tui { Run, Style }
import ./forecast { Rating }
import ./palette { Palette, cyan, ink, white }
import ./terrain { Color, Look, Ripple }

// Every tile is three columns wide.
pub type Tile = List<Run>

pub table ripple_glyph(ripple: Ripple) -> Str {
  :smooth  => "-"
  :grainy  => ":"
  :rippled => "~"
  :duned   => "≈"
}

// The first glyph is the ripple. The second is the slope, or on the flat the ripple again.
fn texture(look: Look) -> Text {
  ripple = ripple_glyph(look.ripple)
  match look.slope {
    :flat => "{ripple}{ripple}"
    :tilted => "{ripple}/"
    :steep => "{ripple}▲"
  }
}

// Gives the rating without color.
pub fn mark(rating: Rating) -> Str {
  match rating {
    :unknown => "?"
    :estimated(:firm) => "."
    :estimated(:soft) => "±"
    :estimated(:trap) => "*"
    :measured(:firm) => " "
    :measured(:soft) => "+"
    :measured(:trap) => "!"
  }
}

// A mark alone gives the footing, and whether that's measured, estimated or unknown.
pub proof fn no_two_ratings_share_a_mark(a: Rating, b: Rating) {
  claim if mark(a) == mark(b) { a == b }
}

pub fn color_name(color: Color, palette: Palette) -> Run {
  Run {
    text: color.name.pad_end(6),
    style: Style { color: palette.pigment(color), background: ink },
  }
}

// What crosses a cell. Tracks underline its texture, a route's dots take the texture's place, and
// par's dot takes the mark's.
pub data Paths { has_tracks: Bool = false, has_route: Bool = false, has_par: Bool = false }

pub const dot = "•"

fn route_dots(color: tui.Color, ground: Style) -> Run {
  Run { text: dot.repeat(2), style: Style { ..ground, color } }
}

// The camera shows no path but a route. The color's initial is faint, and is there for a terminal
// that has no colors.
pub fn photo(look: Look, palette: Palette, paths: Paths = Paths {}) -> Tile {
  colors = palette.photo(look.color)
  ground = Style { color: colors.texture, background: palette.pigment(look.color) }
  first = if paths.has_route {
    route_dots(colors.route_dots, ground)
  } else {
    Run { text: texture(look), style: ground }
  }

  initial = Run {
    text: look.color.name.first_bytes(1),
    style: Style { ..ground, color: colors.initial },
  }

  [first, initial]
}

// The ground keeps its own color, and its mark and its tint give the rating.
pub fn rated(look: Look, rating: Rating, palette: Palette, paths: Paths = Paths {}) -> Tile {
  ground = Style {
    color: palette.pigment(look.color),
    background: if palette.tints_texture { palette.tint(rating) } else { :black },
    underline: paths.has_tracks,
  }

  first = if paths.has_route {
    route_dots(cyan, ground)
  } else {
    Run { text: texture(look), style: ground }
  }

  last = if paths.has_par {
    Run { text: dot, style: palette.par_dot(rating) }
  } else {
    Run { text: mark(rating), style: palette.mark_style(rating) }
  }

  [first, last]
}

fn badge(text: Str, color: tui.Color, background: tui.Color) -> Tile {
  [Run { text, style: Style { color, background, bold: true } }]
}

pub fn rover(is_sunk: Bool) -> Tile {
  if is_sunk {
    badge("_■_", white, :rgb(220, 30, 30))
  } else {
    badge("o■o", white, :rgb(20, 110, 255))
  }
}

pub fn outcrop(index: Int, is_reached: Bool) -> Tile {
  if is_reached { badge("[✓]", cyan, ink) } else { badge("[{index + 1}]", ink, cyan) }
}

// An expedition keeps one sample of each look, and a look has at most eight like it.
const sample_letters = "ABCDEFGH"

pub fn sample(index: Size) -> Tile {
  letter = sample_letters.slice(index, index + 1) else panic("a look has only eight like it")
  badge("({letter})", ink, :rgb(255, 225, 60))
}

pub fn under_cursor(tile: Tile) -> Tile {
  tile.map(run => Run {
    text: run.text,
    style: Style { color: white, background: ink, reverse: true, bold: true },
  })
}
