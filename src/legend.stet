// The two lines under the map that say how to read it.
import extra/term_ui as ui
import extra/tui { Run }
import ./forecast { Rating }
import ./palette { Palette, faint }
import ./slip { Footing }
import ./terrain { Ripple }
import ./tiles

pub fn draw(palette: Palette) {
  var glyphs = List<Run>()
  for ripple in Ripple.all {
    glyphs.append(entry(tiles.ripple_glyph(ripple), ripple.name))
  }

  ui.styled_text(glyphs + entry("/", "tilted") + entry("▲", "steep"), wraps: false)

  var tints: List<Run> = [Run { text: "measured ", style: faint }]
  tints.append(Footing.all.map(footing => swatch(:measured(footing), footing.name, palette)))
  tints.push(Run { text: "  estimated ", style: faint })
  tints.append(Footing.all.map(footing => swatch(:estimated(footing), footing.name, palette)))
  tints.push(Run { text: "  " })
  ui.styled_text(tints + entry(tiles.mark(:unknown), "unknown"), wraps: false)
}

pub fn entry(glyph: Str, meaning: Str) -> List<Run> {
  [Run { text: glyph }, Run { text: " {meaning}  ", style: faint }]
}

fn swatch(rating: Rating, name: Str, palette: Palette) -> Run {
  Run { text: " {name}{tiles.mark(rating)}", style: palette.caption_style(rating) }
}
