// Draws the map.
import colors { ColorSupport }
import extra/tui { Frame, Style }
import ./app { App }
import ./forecast { Rating, Sample }
import ./grid { Cell }
import ./slip { footing }
import ./tiles { Tile }

// What's drawn over the ground, besides the rover, its tracks and the outcrops.
data Overlay { evidence: List<Sample>, route: List<Cell>, par: List<Cell> }

pub fn draw(edit frame: Frame, app: App, palette: ColorSupport) {
  overlay = Overlay { evidence: evidence(app), route: route_cells(app), par: par_cells(app) }
  cursor = cursor_cell(app)
  for cell in grid.all_cells() {
    frame.put(cell.column * tiles.width, cell.row, "", Style {})
    var shown = tile(app, cell, overlay, palette)
    if cursor == cell { shown = tiles.under_cursor(shown) }
    for run in shown { frame.append(run.text, run.style) }
  }
}

fn cursor_cell(app: App) -> Cell? {
  match app.mode {
    :inspecting(cell) => cell
    :planning => app.goal()
    :driving | :testing | :giving_up | :reading_help(_) => none
  }
}

fn evidence(app: App) -> List<Sample> {
  :inspecting(cell) = app.mode else return []
  app.trip.forecast(cell)?.evidence else []
}

fn route_cells(app: App) -> List<Cell> {
  if app.mode is not :planning { return [] }
  app.route(app.choice)?.cells() else []
}

fn par_cells(app: App) -> List<Cell> {
  par = app.debrief?.par else return []
  par.cells(app.trip.lander())
}

fn tile(app: App, cell: Cell, overlay: Overlay, palette: ColorSupport) -> Tile {
  trip = app.trip
  if overlay.evidence.find_where(sample => sample.cell == cell) is some(index) {
    return tiles.sample(index)
  }

  if cell == trip.rover.cell { return tiles.rover(trip.rover.depth > 0) }
  if trip.outcrops().find(cell) is some(index) { return tiles.outcrop(index, trip.reached[index]) }

  look = trip.terrain().look(cell)
  has_tracks = trip.rover.tracks.has(cell)
  if app.layer is :truth and app.debrief is some(review) {
    rating = Rating.measured(footing(review.site.slip(cell)))
    if overlay.par.has(cell) { return tiles.on_par(look, rating, palette, has_tracks) }
    return tiles.rated(look, rating, palette, has_tracks)
  }

  is_photo = app.layer is :camera
  ground = if is_photo {
    tiles.photo(look, palette)
  } else {
    tiles.rated(look, forecast.rating(trip.forecast(cell)), palette, has_tracks)
  }

  if overlay.route.has(cell) { tiles.on_route(ground, is_photo, palette) } else { ground }
}

// Until the end, each cell is drawn the same whatever the soil is.
pub proof fn map_hides_the_soil(
  a: App,
  b: App,
  cell: Cell,
  overlay: Overlay,
  palette: ColorSupport,
) {
  require a.trip.is_twin_of(b.trip), a.layer == b.layer, a.trip.outcome() is none

  claim tile(a, cell, overlay, palette) == tile(b, cell, overlay, palette)
}
