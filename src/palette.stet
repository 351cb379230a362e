// The colors that the game draws with. Each kind of terminal has its own, in palettes/.
import colors { ColorSupport }
import extra/tui { Style }
import ./forecast { Rating }
import ./palettes/basic
import ./palettes/mixed
import ./terrain { Color }

// Every palette shares these, and a terminal shows the nearest color that it has.
pub const ink = tui.Color.rgb(24, 20, 20)
pub const white = tui.Color.rgb(255, 255, 255)
pub const cyan = tui.Color.rgb(90, 235, 255)
pub const faint = Style { dim: true }

// What the camera draws on a cell that's filled with its pigment.
pub data PhotoColors { texture: tui.Color, initial: tui.Color, route_dots: tui.Color }

pub data Palette {
  // How a color of ground is shown.
  pigment: fn(Color) -> tui.Color,
  photo: fn(Color) -> PhotoColors,
  // The background that gives a rating.
  tint: fn(Rating) -> tui.Color,
  text_on_tint: fn(Rating) -> tui.Color,
  // Whether the tint is behind a cell's texture as well as its mark. If not, that's on black.
  tints_texture: Bool,
  par_dot: fn(Rating) -> Style,
  dims_behind_help: Bool,
}

pub fn Palette.for_terminal(support: ColorSupport) -> Palette {
  if support is :ansi16 { basic.palette() } else { mixed.palette() }
}

pub fn Palette.caption_style(self, rating: Rating) -> Style {
  Style { color: @text_on_tint(rating), background: @tint(rating) }
}

// Most of the map starts unknown, so that mark is faint.
pub fn Palette.mark_style(self, rating: Rating) -> Style {
  style = @caption_style(rating)
  if rating is :unknown { Style { ..style, color: :rgb(82, 82, 82) } } else { style }
}
