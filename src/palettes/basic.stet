// The palette for a terminal with only the 16 basic colors. The nearest of those to a mix is often
// unreadable, so these are picked by hand.
import extra/tui { Style }
import ../forecast { Rating }
import ../palette { Palette, PhotoColors }
import ../terrain { Color }

// The ground couldn't be read on a tint, or if it were dimmed.
pub fn palette() -> Palette {
  Palette {
    pigment,
    photo,
    tint,
    text_on_tint,
    tints_texture: false,
    par_dot,
    dims_behind_help: false,
  }
}

const gray = tui.Color.numbered(8)
const bright_white = tui.Color.numbered(15)

table pigment(color: Color) -> tui.Color {
  :rust  => :numbered(9)   // bright red
  :tan   => :numbered(11)  // bright yellow
  :gray  => gray
  :white => bright_white
  :mauve => :numbered(13)  // bright magenta
}

fn photo(color: Color) -> PhotoColors {
  text = readable_on(pigment(color))
  PhotoColors { texture: text, initial: pigment(color), route_dots: text }
}

fn tint(rating: Rating) -> tui.Color {
  match rating {
    :unknown => :black
    :estimated(:firm) | :measured(:firm) => :green
    :estimated(:soft) | :measured(:soft) => :yellow
    :estimated(:trap) | :measured(:trap) => :red
  }
}

fn text_on_tint(rating: Rating) -> tui.Color { readable_on(tint(rating)) }

fn par_dot(rating: Rating) -> Style {
  Style { color: text_on_tint(rating), background: tint(rating) }
}

// Gray takes white text, since a terminal with no bright backgrounds draws it black.
fn readable_on(background: tui.Color) -> tui.Color {
  if background is :black | :red or background == gray { bright_white } else { :black }
}
