// Draws the map.
import colors { ColorSupport }
import extra/tui { Frame, Style }
import ./app { App }
import ./forecast { Rating, Sample }
import ./grid { Cell }
import ./slip { footing }
import ./tiles { Tile }

pub fn draw(edit frame: Frame, app: App, palette: ColorSupport) {
  inspected = if app.mode is :inspecting(cell) { some(cell) } else { none }
  cursor = if app.mode is :planning { some(app.goal()) } else { inspected }
  evidence: List<Sample> = if inspected is some(cell) and app.trip.forecast(cell) is some(known) {
    known.evidence
  } else {
    []
  }

  route: List<Cell> = if app.debrief?.par is some(par) {
    par.cells(app.trip.lander())
  } else if app.mode is :planning and app.plan(app.choice) is some(plan) {
    plan.cells()
  } else {
    []
  }

  for cell in grid.all_cells() {
    frame.put(cell.column * tiles.width, cell.row, "", Style {})
    var shown = tile(app, cell, evidence, route, palette)
    if cursor == cell { shown = tiles.under_cursor(shown) }
    for run in shown { frame.append(run.text, run.style) }
  }
}

// `route` is the planned one, or at an ending it's par's.
fn tile(app: App, cell: Cell, evidence: [Sample], route: [Cell], palette: ColorSupport) -> Tile {
  trip = app.trip
  if evidence.find_where(sample => sample.cell == cell) is some(index) {
    return tiles.sample(index)
  }

  if cell == trip.rover.cell { return tiles.rover(trip.rover.depth > 0) }
  if trip.outcrops().find(cell) is some(index) { return tiles.outcrop(index, trip.reached[index]) }

  look = trip.terrain().look(cell)
  has_tracks = trip.rover.tracks.has(cell)
  if app.layer is :truth and app.debrief is some(review) {
    rating = Rating.measured(footing(review.site.slip(cell)))
    if route.has(cell) { return tiles.on_route(look, rating, palette, has_tracks) }
    return tiles.rated(look, rating, palette, has_tracks)
  }

  is_photo = app.layer is :camera
  ground = if is_photo {
    tiles.photo(look, palette)
  } else {
    tiles.rated(look, forecast.rating(trip.forecast(cell)), palette, has_tracks)
  }

  if app.debrief is none and route.has(cell) {
    tiles.planned(ground, is_photo, palette)
  } else {
    ground
  }
}

// Until the end, each cell is drawn the same whatever the soil is.
pub proof fn map_hides_the_soil(
  a: App,
  b: App,
  cell: Cell,
  evidence: [Sample],
  route: [Cell],
  palette: ColorSupport,
) {
  require a.trip.is_twin_of(b.trip), a.layer == b.layer, a.trip.outcome() is none

  claim tile(a, cell, evidence, route, palette) == tile(b, cell, evidence, route, palette)
}
