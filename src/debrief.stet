// The panel that's shown once an expedition is over, when the soil is no longer a secret.
import extra/term_ui as ui
import extra/tui { Run, Style }
import ./app { Debrief }
import ./expedition { Expedition, Outcome }
import ./notebook
import ./palette { Palette }
import ./slip { footing }
import ./terrain { Color }
import ./tiles

table headline(outcome: Outcome) -> (Str, tui.Color) {
  :won       => ("MISSION COMPLETE", :green)
  :stranded  => ("STRANDED", :red)
  :abandoned => ("ABANDONED", :yellow)
}

pub fn draw(trip: Expedition, review: Debrief, palette: Palette) {
  (title, color) = headline(review.outcome)
  ui.label(" {title}", style: Style { color, bold: true, reverse: true })
  figure("Charge used", trip.battery - trip.rover.charge)
  if review.par is some(par) { figure("Par, by route {tiles.dot}", par.price) }
  ui.label("")

  soil = review.site.soil
  for ground in Color.all {
    ui.styled_text(
      [tiles.color_name(ground, palette), Run { text: " was {soil.material(ground)}" }],
      wraps: false,
    )
  }

  ui.label("")
  notebook.draw("TRUTH", palette, look => :measured(footing(soil.slip(look))))
}

fn figure(name: Str, value: Int) { ui.label("{name.pad_end(18)}{"{value}".pad_start(4)}") }
