// How one cell of the map is drawn.
import colors { ColorSupport }
import extra/tui { Run, Style }
import ./forecast { Rating }
import ./terrain { Color, Look, Ripple }

// Every tile is this many columns wide.
pub const width = 3

pub type Tile = List<Run>

table pigment(color: Color) -> (u8, u8, u8) {
  :rust  => (246, 126, 78)
  :tan   => (228, 192, 118)
  :gray  => (144, 162, 186)
  :white => (240, 236, 226)
  :mauve => (210, 146, 228)
}

type Percent = Int where 0 <= it <= 100

fn lit(color: (u8, u8, u8), light: Percent) -> tui.Color {
  :rgb(u8(color.0 * light / 100), u8(color.1 * light / 100), u8(color.2 * light / 100))
}

const ink = tui.Color.rgb(24, 20, 20)

// Of the 16 basic colors, the nearest to a mix is often unreadable, so these are picked by hand.
const basic_gray = tui.Color.numbered(8)
const bright_white = tui.Color.numbered(15)

table basic_pigment(color: Color) -> tui.Color {
  :rust  => :numbered(9)   // bright red
  :tan   => :numbered(11)  // bright yellow
  :gray  => basic_gray
  :white => bright_white
  :mauve => :numbered(13)  // bright magenta
}

fn basic_tint(rating: Rating) -> tui.Color {
  match rating {
    :unknown => :black
    :estimated(:firm) | :measured(:firm) => :green
    :estimated(:soft) | :measured(:soft) => :yellow
    :estimated(:trap) | :measured(:trap) => :red
  }
}

// Gray takes white text, since a terminal with no bright backgrounds draws it black.
fn readable_on(background: tui.Color) -> Style {
  is_dark = background is :black | :red or background == basic_gray
  Style { color: if is_dark { bright_white } else { :black }, background }
}

fn paint(color: Color, palette: ColorSupport, light: Percent = 100) -> tui.Color {
  if palette is :ansi16 { basic_pigment(color) } else { lit(pigment(color), light) }
}

pub table ripple_glyph(ripple: Ripple) -> Str {
  :smooth  => "-"
  :grainy  => ":"
  :rippled => "~"
  :duned   => "≈"
}

// The first glyph is the ripple. The second is the slope, or on the flat the ripple again.
fn texture(look: Look) -> Text {
  ripple = ripple_glyph(look.ripple)
  match look.slope {
    :flat => "{ripple}{ripple}"
    :tilted => "{ripple}/"
    :steep => "{ripple}▲"
  }
}

// The color's initial is faint, and is there for a terminal that has no colors.
pub fn photo(look: Look, palette: ColorSupport) -> Tile {
  background = paint(look.color, palette)
  ground = if palette is :ansi16 {
    readable_on(background)
  } else {
    Style { color: paint(look.color, palette, 35), background }
  }

  [
    Run { text: texture(look), style: ground },
    Run {
      text: look.color.name.first_bytes(1),
      style: Style { color: paint(look.color, palette, 94), background },
    },
  ]
}

// An estimate is fainter than a measurement. These stay apart on a terminal with 256 colors.
pub fn tint(rating: Rating) -> tui.Color {
  match rating {
    :unknown => ink
    :estimated(:firm) => :rgb(0, 58, 14)
    :estimated(:soft) => :rgb(68, 56, 0)
    :estimated(:trap) => :rgb(84, 8, 16)
    :measured(:firm) => :rgb(0, 94, 52)
    :measured(:soft) => :rgb(118, 84, 0)
    :measured(:trap) => :rgb(146, 14, 30)
  }
}

// Gives the rating without color.
pub fn mark(rating: Rating) -> Str {
  match rating {
    :unknown => "?"
    :estimated(:firm) => "."
    :estimated(:soft) => "±"
    :estimated(:trap) => "*"
    :measured(:firm) => " "
    :measured(:soft) => "+"
    :measured(:trap) => "!"
  }
}

// A mark alone gives the footing, and whether that's measured, estimated or unknown.
pub proof fn no_two_ratings_share_a_mark(a: Rating, b: Rating) {
  claim if mark(a) == mark(b) { a == b }
}

pub fn caption_style(rating: Rating, palette: ColorSupport) -> Style {
  if palette is :ansi16 { return readable_on(basic_tint(rating)) }
  Style { color: :rgb(235, 235, 235), background: tint(rating) }
}

// Most of the map starts unknown, so that mark is faint.
pub fn mark_style(rating: Rating, palette: ColorSupport) -> Style {
  style = caption_style(rating, palette)
  if rating is :unknown { Style { ..style, color: :rgb(82, 82, 82) } } else { style }
}

pub fn color_name(color: Color, palette: ColorSupport) -> Run {
  Run {
    text: color.name.pad_end(6),
    style: Style { color: paint(color, palette), background: ink },
  }
}

// The ground keeps its own color, over the tint. With 16 colors that couldn't be read, so only the
// mark is tinted.
pub fn rated(look: Look, rating: Rating, palette: ColorSupport, has_tracks: Bool = false) -> Tile {
  ground = Style {
    color: paint(look.color, palette),
    background: if palette is :ansi16 { :black } else { tint(rating) },
    underline: has_tracks,
  }

  [
    Run { text: texture(look), style: ground },
    Run { text: mark(rating), style: mark_style(rating, palette) },
  ]
}

pub const dot = "•"

// Puts a dot in place of the mark.
pub fn on_par(look: Look, rating: Rating, palette: ColorSupport, has_tracks: Bool) -> Tile {
  last: Tile = if palette is :ansi16 {
    [Run { text: dot, style: mark_style(rating, palette) }]
  } else {
    badge(dot, :rgb(90, 235, 255), tint(rating))
  }

  rated(look, rating, palette, has_tracks).first_items(1) + last
}

// Puts dots in place of the ground's texture, and keeps its last character and its tint. The
// camera's colors are light, so there the dots are dark, or with 16 colors they're as the texture
// is.
pub fn on_route(ground: Tile, is_photo: Bool, palette: ColorSupport) -> Tile {
  on_photo = if palette is :ansi16 { ground[0].style.color } else { ink }
  color: tui.Color = if is_photo { on_photo } else { :rgb(90, 235, 255) }
  [Run { text: dot.repeat(2), style: Style { ..ground[0].style, color } }, ground[1]]
}

fn badge(text: Str, color: tui.Color, background: tui.Color) -> Tile {
  [Run { text, style: Style { color, background, bold: true } }]
}

pub fn rover(is_sunk: Bool) -> Tile {
  if is_sunk {
    badge("_■_", :rgb(255, 255, 255), :rgb(220, 30, 30))
  } else {
    badge("o■o", :rgb(255, 255, 255), :rgb(20, 110, 255))
  }
}

pub fn outcrop(index: Int, is_reached: Bool) -> Tile {
  if is_reached {
    badge("[✓]", :rgb(90, 235, 255), ink)
  } else {
    badge("[{index + 1}]", ink, :rgb(90, 235, 255))
  }
}

// An expedition keeps one sample of each look, and a look has at most eight like it.
const sample_letters = "ABCDEFGH"

pub fn sample(index: Size) -> Tile {
  letter = sample_letters.slice(index, index + 1) else panic("a look has only eight like it")
  badge("({letter})", ink, :rgb(255, 225, 60))
}

pub fn under_cursor(tile: Tile) -> Tile {
  tile.map(run => Run {
    text: run.text,
    style: Style { color: :rgb(255, 255, 255), background: ink, reverse: true, bold: true },
  })
}
