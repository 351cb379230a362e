// Draws the map.
import extra/tui { Frame, Style }
import ./app { App }
import ./forecast { Rating, Sample }
import ./grid { Cell }
import ./palette { Palette }
import ./slip { footing }
import ./tiles { Paths, Tile }

// What's drawn over the ground, besides the rover, its tracks and the outcrops.
data Overlay { evidence: List<Sample>, route: List<Cell>, par: List<Cell> }

pub fn draw(edit frame: Frame, app: App, palette: Palette) {
  overlay = Overlay { evidence: evidence(app), route: route_cells(app), par: par_cells(app) }
  cursor = cursor_cell(app)
  for cell in grid.all_cells() {
    if cell.column == 0 { frame.put(0, cell.row, "", Style {}) }
    var shown = tile(app, cell, overlay, palette)
    if cursor == cell { shown = tiles.under_cursor(shown) }
    for run in shown { frame.append(run.text, run.style) }
  }
}

fn cursor_cell(app: App) -> Cell? {
  match app.mode {
    :inspecting(cell) => cell
    :planning(_) => app.goal()
    :driving | :testing(_) | :giving_up | :reading_help(_) => none
  }
}

fn evidence(app: App) -> List<Sample> {
  :inspecting(cell) = app.mode else return []
  app.trip.forecast(cell)?.evidence else []
}

fn route_cells(app: App) -> List<Cell> {
  if app.mode is not :planning(_) { return [] }
  app.route(app.choice)?.cells() else []
}

fn par_cells(app: App) -> List<Cell> {
  par = app.debrief?.par else return []
  par.cells(app.trip.lander())
}

fn tile(app: App, cell: Cell, overlay: Overlay, palette: Palette) -> Tile {
  trip = app.trip
  if overlay.evidence.find_where(sample => sample.cell == cell) is some(index) {
    return tiles.sample(index)
  }

  if cell == trip.rover.cell { return tiles.rover(trip.rover.depth > 0) }
  if trip.outcrops().find(cell) is some(index) { return tiles.outcrop(index, trip.reached[index]) }

  look = trip.terrain().look(cell)
  has_tracks = trip.rover.tracks.has(cell)
  if app.layer is :truth and app.debrief is some(review) {
    rating = Rating.measured(footing(review.site.slip(cell)))
    return tiles.rated(look, rating, palette, Paths { has_tracks, has_par: overlay.par.has(cell) })
  }

  paths = Paths { has_tracks, has_route: overlay.route.has(cell) }
  if app.layer is :camera { return tiles.photo(look, palette, paths) }
  tiles.rated(look, forecast.rating(trip.forecast(cell)), palette, paths)
}

// Until the end, each cell is drawn the same whatever the soil is.
pub proof fn map_hides_the_soil(a: App, b: App, cell: Cell, overlay: Overlay, palette: Palette) {
  require a.trip.is_twin_of(b.trip), a.layer == b.layer, a.trip.outcome() is none

  claim tile(a, cell, overlay, palette) == tile(b, cell, overlay, palette)
}
