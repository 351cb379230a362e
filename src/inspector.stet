// The panel that explains one cell's prediction, by the samples behind it.
import extra/term_ui as ui
import extra/tui { Run, Style }
import ./expedition { Expedition }
import ./forecast { Sample }
import ./grid { Cell }
import ./palette { Palette, faint }
import ./sidebar
import ./slip { footing }
import ./terrain { Look }
import ./tiles

pub fn draw(trip: Expedition, cell: Cell, palette: Palette) {
  look = trip.terrain().look(cell)
  prediction = trip.forecast(cell)
  ui.label("INSPECT", style: faint)
  ui.styled_text(tiles.photo(look, palette) + [Run { text: " {look.color}" }], wraps: false)
  ui.label("    {shape(look)}")
  if trip.revealed_site() is some(site) {
    ui.label("In truth {site.slip(cell)}% {footing(site.slip(cell))}", style: Style { bold: true })
  }

  ui.label("")

  rating = forecast.rating(prediction)
  known = prediction else {
    ui.label(" Unknown", style: palette.caption_style(rating))
    ui.label("")
    ui.text("No {look.color} sample is within one step of this ripple and slope.")
    return
  }

  source = if known.is_measured { "Measured" } else { "Estimated" }
  ui.label(
    " {source} {sidebar.slip_text(known)} {footing(known.slip)}",
    style: palette.caption_style(rating),
  )
  ui.label("")
  ui.label("FROM {known.evidence.size.with_noun("SAMPLE", "SAMPLES")}", style: faint)
  for index, sample in known.evidence { ui.styled_text(sample_row(index, sample), wraps: false) }
}

fn shape(look: Look) -> Text { "{look.ripple} {look.slope}" }

fn sample_row(index: Size, sample: Sample) -> List<Run> {
  tiles.sample(index) + [Run { text: "{"{sample.slip}%".pad_start(4)} {shape(sample.look)}" }]
}
