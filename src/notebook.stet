// A small table of all that the rover has learned, with a mark for each look.
import extra/term_ui as ui
import extra/tui { Run, Style }
import ./forecast { Sample }
import ./terrain { Color, Look, Ripple, Slope }
import ./tiles

pub fn draw(samples: [Sample]) {
  headings = Ripple.all.map(ripple => " {tiles.ripple_glyph(ripple)}/▲")
  ui.label("KNOWN {headings.join("")}", style: Style { dim: true })
  for color in Color.all { ui.styled_text(row(samples, color), wraps: false) }
}

fn row(samples: [Sample], color: Color) -> List<Run> {
  var runs: List<Run> = [tiles.color_name(color)]
  for ripple in Ripple.all {
    runs.push(Run { text: " ", style: tiles.mark_style(:unknown) })
    for slope in Slope.all {
      rating = forecast.rating(forecast.predict(samples, Look { color, ripple, slope }))
      runs.push(Run { text: tiles.mark(rating), style: tiles.mark_style(rating) })
    }
  }

  runs
}
