// A small table of the ground, with a mark for each look.
import extra/term_ui as ui
import extra/tui { Run }
import ./forecast { Rating }
import ./palette { Palette, faint }
import ./terrain { Color, Look, Ripple, Slope }
import ./tiles

pub fn draw(title: Str, palette: Palette, rate: fn(Look) -> Rating) {
  headings = Ripple.all.map(ripple => " {tiles.ripple_glyph(ripple)}/▲")
  ui.label("{title.pad_end(6)}{headings.join("")}", style: faint)
  for color in Color.all { ui.styled_text(row(color, palette, rate), wraps: false) }
}

fn row(color: Color, palette: Palette, rate: fn(Look) -> Rating) -> List<Run> {
  var runs: List<Run> = [tiles.color_name(color, palette)]
  for ripple in Ripple.all {
    runs.push(Run { text: " ", style: palette.mark_style(:unknown) })
    for slope in Slope.all {
      rating = rate(Look { color, ripple, slope })
      runs.push(Run { text: tiles.mark(rating), style: palette.mark_style(rating) })
    }
  }

  runs
}
