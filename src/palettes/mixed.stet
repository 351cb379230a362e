// The palette for a terminal with 256 colors or more, which can show a mix of red, green and blue.
// One with no colors gets it too, and shows only its styles.
import extra/tui { Style }
import ../forecast { Rating }
import ../palette { Palette, PhotoColors, cyan, ink }
import ../terrain { Color }

pub fn palette() -> Palette {
  Palette {
    pigment,
    photo,
    tint,
    text_on_tint,
    tints_texture: true,
    par_dot,
    dims_behind_help: true,
  }
}

table mix(color: Color) -> (u8, u8, u8) {
  :rust  => (246, 126, 78)
  :tan   => (228, 192, 118)
  :gray  => (144, 162, 186)
  :white => (240, 236, 226)
  :mauve => (210, 146, 228)
}

type Percent = Int where 0 <= it <= 100

fn lit(color: Color, light: Percent) -> tui.Color {
  (red, green, blue) = mix(color)
  :rgb(u8(red * light / 100), u8(green * light / 100), u8(blue * light / 100))
}

fn pigment(color: Color) -> tui.Color { lit(color, 100) }

// The pigments are light, so a route's dots are dark.
fn photo(color: Color) -> PhotoColors {
  PhotoColors { texture: lit(color, 35), initial: lit(color, 94), route_dots: ink }
}

// An estimate is fainter than a measurement. These stay apart on a terminal with 256 colors.
fn tint(rating: Rating) -> tui.Color {
  match rating {
    :unknown => ink
    :estimated(:firm) => :rgb(0, 58, 14)
    :estimated(:soft) => :rgb(68, 56, 0)
    :estimated(:trap) => :rgb(84, 8, 16)
    :measured(:firm) => :rgb(0, 94, 52)
    :measured(:soft) => :rgb(118, 84, 0)
    :measured(:trap) => :rgb(146, 14, 30)
  }
}

fn text_on_tint(_rating: Rating) -> tui.Color { :rgb(235, 235, 235) }

fn par_dot(rating: Rating) -> Style { Style { color: cyan, background: tint(rating), bold: true } }
