// How the screen is laid out, and what each key does.
import extra/term_ui as ui
import extra/tui { Run, Style }
import ./app { App }
import ./chart
import ./debrief
import ./forecast
import ./grid { Direction }
import ./help
import ./inspector
import ./legend
import ./messages
import ./notebook
import ./palette { Palette, faint }
import ./sidebar
import ./survey { Risk }
import ./tiles

// The game takes up this much of the window, and is never drawn in part.
const width = 80
const min_rows = 23

const battery_cells = 16

// This runs again after every key, so it changes the state only inside `ui.is_pressed`.
pub fn show(edit app: App, palette: Palette) {
  if ui.is_pressed(:char('q')) { ui.quit() }
  ui.with_size((columns, rows) => {
    if columns < width or rows < min_rows { ask_for_room() } else { play(edit app, rows, palette) }
  })
}

// This isn't given the App, so no key can change the game.
fn ask_for_room() {
  ui.intercept_keys(event => event is not :key(:char('q'), :plain) | :key(:char('c'), :ctrl))

  // Where this doesn't all fit, `ui.text` would give up some of it for an ellipsis.
  notice = Run { text: "Enlarge the window to {width} by {min_rows}, or press q to quit." }
  ui.canvas((edit frame) => {
    for row, line in tui.wrap([notice], frame.columns) { frame.put_row(0, row, line) }
  })
}

fn play(edit app: App, rows: Int, palette: Palette) {
  handle_keys(edit app)

  // A tall window shows the map above the help.
  is_dim = app.mode is :reading_help(_) and palette.dims_behind_help
  ui.row(() => {
    ui.spacer()
    ui.column(width: :fixed(width), style: Style { dim: is_dim }, () => draw(app, rows, palette))
    ui.spacer()
  })
}

table arrow(direction: Direction) -> tui.Key {
  :north => :up
  :south => :down
  :west  => :left
  :east  => :right
}

table letter(direction: Direction) -> Char {
  :north => 'k'
  :south => 'j'
  :west  => 'h'
  :east  => 'l'
}

fn handle_keys(edit app: App) {
  match app.mode {
    :driving if app.debrief is not none => {
      if ui.is_pressed(:char('r')) { app.retry() }
      if ui.is_pressed(:char('n')) { app.next_site() }
      if ui.is_pressed(:char('i')) { app.inspect() }
    }
    :driving => {
      handle_directions(edit app)
      if ui.is_pressed(:char('t')) { app.begin_test() }
      if ui.is_pressed(:char('b')) { app.back_out() }
      if ui.is_pressed(:char('i')) { app.inspect() }
      if ui.is_pressed(:char('p')) { app.begin_planning() }
      if ui.is_pressed(:char('a')) { app.offer_to_give_up() }
    }
    :testing(_) => {
      handle_directions(edit app)
      if ui.is_pressed(:char('t')) { app.cancel() }
      if ui.is_pressed(:char('b')) { app.back_out() }
    }
    :inspecting(_) => {
      handle_directions(edit app)
      if ui.is_pressed(:char('i')) { app.cancel() }
    }
    :planning(_) => handle_planning(edit app)
    :giving_up => {
      if ui.is_pressed(:char('y')) { app.give_up() }
      if ui.is_pressed(:char('n')) { app.cancel() }
    }
    :reading_help(_) => {
      if ui.is_pressed(:char('?')) or ui.is_pressed(:escape) { app.close_help() }
      return
    }
  }

  if ui.is_pressed(:char('?')) { app.show_help() }
  if ui.is_pressed(:escape) { app.cancel() }
  if ui.is_pressed(:char('v')) { app.switch_layer() }
}

fn handle_directions(edit app: App) {
  for direction in Direction.all {
    if ui.is_pressed(arrow(direction)) { app.steer(direction) }
    if ui.is_pressed(:char(letter(direction))) { app.steer(direction) }
  }
}

fn handle_planning(edit app: App) {
  handle_directions(edit app)
  for index, key in ['1', '2', '3'] {
    if ui.is_pressed(:char(key)) { app.aim_at(app.trip.outcrops()[index]) }
  }

  for risk in Risk.all {
    if ui.is_pressed(:char(sidebar.risk_key(risk))) { app.choose(risk) }
  }

  if ui.is_pressed(:enter) { app.drive_leg() }
  if ui.is_pressed(:char('p')) { app.cancel() }
}

fn draw(app: App, rows: Int, palette: Palette) {
  ui.styled_text(header(app), wraps: false)
  has_spare_row = rows > min_rows
  if has_spare_row { ui.label("") }

  // In the center of the shortest window, the help would cover a line of the message.
  if app.mode is :reading_help(_) {
    ui.overlay(if has_spare_row { :center } else { :below }, width: :fixed(width), () => {
      ui.panel("How to play", padding: (1, 0), border_style: ui.theme().focus, help.draw)
    })
  }

  ui.row(height: :fixed(grid.rows), gap: 1, () => {
    ui.canvas((edit frame) => chart.draw(edit frame, app, palette))
    ui.column(width: :fixed(sidebar.width), padding: (1, 0), () => side_panel(app, palette))
  })

  legend.draw(palette)
  ui.column(height: :fixed(2), () => ui.text(messages.current(app)))
  ui.styled_text(key_line(app), wraps: false)
}

fn side_panel(app: App, palette: Palette) {
  if app.mode is :inspecting(cursor) {
    inspector.draw(app.trip, cursor, palette)
  } else if app.debrief is some(review) {
    debrief.draw(app.trip, review, palette)
  } else {
    if app.mode is :planning(_) {
      sidebar.routes(app)
    } else {
      sidebar.moves(app.trip, app.mode is :testing(_), palette)
    }

    notebook.draw("KNOWN", palette, look => forecast.rating(app.trip.forecast_for(look)))
  }
}

fn key_line(app: App) -> List<Run> {
  keys: List<(Str, Str)> = match app.mode {
    :driving if app.debrief is not none => [
      ("r", "retry"),
      ("n", "next site"),
      ("i", "inspect"),
      ("v", "view"),
    ]
    :driving => [
      ("←↑↓→", "drive"),
      ("t", "test"),
      ("b", "back"),
      ("p", "plan"),
      ("i", "inspect"),
      ("v", "view"),
      ("a", "give up"),
    ]
    :giving_up => [("y", "yes"), ("n", "no")]
    :reading_help(_) => []
    :testing(_) => [("←↑↓→", "test"), ("t", "cancel")]
    :inspecting(_) => [("←↑↓→", "look"), ("i", "done"), ("v", "view")]
    :planning(_) => [
      ("←↑↓→ 1 2 3", "goal"),
      ("s e g d", "route"),
      ("Enter", "drive"),
      ("p", "done"),
      ("v", "view"),
    ]
  }

  (keys + [("?", "help"), ("q", "quit")]).flat_map(((key, action)) => legend.entry(key, action))
}

fn header(app: App) -> List<Run> {
  trip = app.trip
  filled = if trip.battery == 0 {
    0
  } else {
    (trip.rover.charge * battery_cells).ceil_div(trip.battery)
  }

  color: tui.Color = if filled > battery_cells / 2 {
    :green
  } else if filled > battery_cells / 4 {
    :yellow
  } else {
    :red
  }

  var runs: List<Run> = [
    Run { text: "Charge " },
    Run { text: "{trip.rover.charge}".pad_start(3), style: Style { bold: true } },
    Run { text: " {"█".repeat(filled)}", style: Style { color } },
    Run { text: "░".repeat(battery_cells - filled), style: faint },
    Run { text: "  Outcrops " },
  ]
  for index, is_reached in trip.reached { runs.append(tiles.outcrop(index, is_reached)) }

  // The title makes way for a long number, which the player needs to come back to the site.
  title = Run { text: "   TRUST THE WHEELS", style: Style { bold: true } }
  number = Run { text: " site {app.site_number}", style: faint }
  titled = runs + [title, number]
  if titled.sum(run => tui.display_width(run.text)) <= width { titled } else { runs + [number] }
}
