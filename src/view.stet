// How the screen is laid out.
import extra/term_ui as ui
import extra/tui { Run, Style }
import ./app { App }
import ./chart
import ./debrief
import ./forecast
import ./grid
import ./header
import ./help
import ./inspector
import ./keys
import ./legend
import ./messages
import ./notebook
import ./palette { Palette }
import ./sidebar
import ./window { min_rows, width }

pub fn ask_for_room() {
  // Where this doesn't all fit, `ui.text` would give up some of it for an ellipsis.
  notice = Run { text: "Enlarge the window to {width} by {min_rows}, or press q to quit." }
  ui.canvas((edit frame) => {
    for row, line in tui.wrap([notice], frame.columns) { frame.put_row(0, row, line) }
  })
}

pub fn draw(app: App, rows: Int, palette: Palette) {
  // A tall window shows the map above the help.
  is_dim = app.mode is :reading_help(_) and palette.dims_behind_help
  ui.row(() => {
    ui.spacer()
    ui.column(width: :fixed(width), style: Style { dim: is_dim }, () => parts(app, rows, palette))
    ui.spacer()
  })
}

fn parts(app: App, rows: Int, palette: Palette) {
  header.draw(app)
  has_spare_row = rows > min_rows
  if has_spare_row { ui.label("") }

  // In the center of the shortest window, the help would cover a line of the message.
  if app.mode is :reading_help(_) {
    ui.overlay(if has_spare_row { :center } else { :below }, width: :fixed(width), () => {
      ui.panel("How to play", padding: (1, 0), border_style: ui.theme().focus, help.draw)
    })
  }

  ui.row(height: :fixed(grid.rows), gap: 1, () => {
    ui.canvas((edit frame) => chart.draw(edit frame, app, palette))
    ui.column(width: :fixed(sidebar.width), padding: (1, 0), () => side_panel(app, palette))
  })

  legend.draw(palette)
  ui.column(height: :fixed(2), () => ui.text(messages.current(app)))
  key_line = keys.hints(app).flat_map(((key, action)) => legend.entry(key, action))
  ui.styled_text(key_line, wraps: false)
}

fn side_panel(app: App, palette: Palette) {
  if app.mode is :inspecting(cursor) {
    inspector.draw(app.trip, cursor, palette)
  } else if app.debrief is some(review) {
    debrief.draw(app.trip, review, palette)
  } else {
    if app.mode is :planning(_) {
      sidebar.routes(app)
    } else {
      sidebar.moves(app.trip, app.mode is :testing(_), palette)
    }

    notebook.draw("KNOWN", palette, look => forecast.rating(app.trip.forecast_for(look)))
  }
}
