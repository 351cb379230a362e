// Draws the map.
import extra/tui { Frame, Style }
import ./app { App }
import ./forecast { Sample }
import ./grid { Cell, columns, rows }
import ./tiles { Tile }

// If the frame is too small for the whole map, this shows the part around the cursor or the rover.
pub fn draw(edit frame: Frame, app: App) {
  cursor = if app.mode is :inspecting(cell) { some(cell) } else { none }
  evidence: List<Sample> = if cursor is some(cell) and app.trip.forecast(cell) is some(known) {
    known.evidence
  } else {
    []
  }

  focus = cursor else app.trip.rover.cell
  left = first_shown(focus.column, frame.columns / tiles.width, columns)
  top = first_shown(focus.row, frame.rows, rows)
  for cell in grid.all_cells() {
    frame.put((cell.column - left) * tiles.width, cell.row - top, "", Style {})
    var shown = tile(app, cell, evidence)
    if cursor == cell { shown = tiles.under_cursor(shown) }
    for run in shown { frame.append(run.text, run.style) }
  }
}

// Returns the first of `count` columns or rows to show, when there's room for `room` of them.
fn first_shown(focus: Size, room: Size, count: Size) -> Int {
  claim if focus < count and room > 0 { result <= focus < result + room }
  claim if room >= count { result == 0 }

  max(min(focus - room / 2, count - room), 0)
}

fn tile(app: App, cell: Cell, evidence: [Sample]) -> Tile {
  trip = app.trip
  if evidence.find_where(sample => sample.cell == cell) is some(index) {
    return tiles.sample(index)
  }

  if cell == trip.rover.cell { return tiles.rover(trip.rover.depth > 0) }
  if trip.outcrops().find(cell) is some(index) { return tiles.outcrop(index, trip.reached[index]) }

  look = trip.terrain().look(cell)
  match app.layer {
    :camera => tiles.photo(look)
    :hazards => tiles.rated(look, forecast.rating(trip.forecast(cell)), trip.rover.tracks.has(cell))
  }
}
