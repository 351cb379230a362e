// The top line, which has the charge, the outcrops and the site's number.
import extra/term_ui as ui
import extra/tui { Run, Style }
import ./app { App }
import ./palette { faint }
import ./tiles
import ./window

const bar_cells = 16

pub fn draw(app: App) {
  var runs = charge_bar(app.trip.rover.charge, app.trip.battery)
  runs.push(Run { text: "  Outcrops " })
  for index, is_reached in app.trip.reached { runs.append(tiles.outcrop(index, is_reached)) }

  // The title makes way for a long number, which the player needs to come back to the site.
  title = Run { text: "   TRUST THE WHEELS", style: Style { bold: true } }
  number = Run { text: " site {app.site_number}", style: faint }
  titled = runs + [title, number]
  fits = titled.sum(run => tui.display_width(run.text)) <= window.width
  ui.styled_text(if fits { titled } else { runs + [number] }, wraps: false)
}

fn charge_bar(charge: Size, battery: Size) -> List<Run> {
  filled = if battery == 0 { 0 } else { (charge * bar_cells).ceil_div(battery) }
  [
    Run { text: "Charge " },
    Run { text: "{charge}".pad_start(3), style: Style { bold: true } },
    Run { text: " {"█".repeat(filled)}", style: Style { color: bar_color(filled) } },
    Run { text: "░".repeat(bar_cells - filled), style: faint },
  ]
}

fn bar_color(filled: Int) -> tui.Color {
  if filled > bar_cells / 2 { :green } else if filled > bar_cells / 4 { :yellow } else { :red }
}
