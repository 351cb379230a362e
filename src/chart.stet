// Draws the map.
import extra/tui { Frame, Style }
import ./app { App }
import ./forecast { Rating, Sample }
import ./grid { Cell }
import ./slip { footing }
import ./tiles { Tile }

pub fn draw(edit frame: Frame, app: App) {
  inspected = if app.mode is :inspecting(cell) { some(cell) } else { none }
  cursor = if app.mode is :planning { some(app.goal()) } else { inspected }
  evidence: List<Sample> = if inspected is some(cell) and app.trip.forecast(cell) is some(known) {
    known.evidence
  } else {
    []
  }

  par: List<Cell> = if app.debrief?.par is some(route) {
    route.cells(app.trip.lander())
  } else {
    []
  }

  for cell in grid.all_cells() {
    frame.put(cell.column * tiles.width, cell.row, "", Style {})
    var shown = tile(app, cell, evidence, par)
    if cursor == cell { shown = tiles.under_cursor(shown) }
    for run in shown { frame.append(run.text, run.style) }
  }
}

fn tile(app: App, cell: Cell, evidence: [Sample], par: [Cell]) -> Tile {
  trip = app.trip
  if evidence.find_where(sample => sample.cell == cell) is some(index) {
    return tiles.sample(index)
  }

  if cell == trip.rover.cell { return tiles.rover(trip.rover.depth > 0) }
  if trip.outcrops().find(cell) is some(index) { return tiles.outcrop(index, trip.reached[index]) }

  look = trip.terrain().look(cell)
  has_tracks = trip.rover.tracks.has(cell)
  if app.layer is :camera { return tiles.photo(look) }
  if app.layer is :truth and app.debrief is some(review) {
    rating = Rating.measured(footing(review.site.slip(cell)))
    if par.has(cell) { return tiles.on_route(look, rating, has_tracks) }
    return tiles.rated(look, rating, has_tracks)
  }

  tiles.rated(look, forecast.rating(trip.forecast(cell)), has_tracks)
}

// Until the end, each cell is drawn the same whatever the soil is.
pub proof fn map_hides_the_soil(a: App, b: App, cell: Cell, evidence: [Sample], par: [Cell]) {
  require a.trip.is_twin_of(b.trip), a.layer == b.layer, a.trip.outcome() is none

  claim tile(a, cell, evidence, par) == tile(b, cell, evidence, par)
}
