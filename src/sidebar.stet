// The panel beside the map while the rover is driven, which states the price of every move, or of
// every route.
import extra/term_ui as ui
import extra/tui { Run, Style }
import ./app { App }
import ./expedition { Expedition }
import ./forecast { Forecast }
import ./grid { Direction }
import ./keys
import ./palette { Palette, faint }
import ./planner { Route }
import ./rover { Move }
import ./survey { Risk }
import ./tiles
import ./wheels

pub const width = 25

pub fn moves(trip: Expedition, is_testing: Bool, palette: Palette) {
  ui.label(
    if is_testing { "TEST     COST      SLIP" } else { "DRIVE    COST      SLIP" },
    style: faint,
  )
  for direction in Direction.all {
    move: Move = if is_testing { :test_wheel(direction) } else { :drive(direction) }
    move_row(trip, "{keys.arrow_glyph(direction)} {direction.name}", move, palette)
  }

  if is_testing {
    ui.label("t cancel")
  } else {
    ui.label("t test     {"{wheels.test_price}".pad_start(2)}")
  }

  move_row(trip, "b back out", :back_out, palette)
  ui.label("")
  wheel_rows(trip.rover.depth)
}

fn move_row(trip: Expedition, title: Str, move: Move, palette: Palette) {
  quote = trip.quote(move) else {
    ui.label("{title.pad_end(10)}  -", style: faint)
    return
  }

  prediction = trip.forecast(quote.cell)
  var runs: List<Run> = [
    Run {
      text: "{title.pad_end(10)}{"{quote.price}".pad_start(3)} ",
      style: Style { dim: quote.price > trip.rover.charge },
    },
  ]
  if move is not :back_out {
    runs.append(tiles.rated(trip.terrain().look(quote.cell), forecast.rating(prediction), palette))
    runs.push(Run { text: slip_text(prediction).pad_start(6) })
  }

  ui.styled_text(runs, wraps: false)
}

// An estimate has a tilde.
pub fn slip_text(prediction: Forecast?) -> Text {
  known = prediction else return "?"
  if known.is_measured { "{known.slip}%" } else { "~{known.slip}%" }
}

// The lines that `moves` has above the wheels. The routes take as many, so that nothing jumps.
const price_lines = 8

pub fn routes(app: App) {
  charge = app.trip.rover.charge
  ui.column(height: :fixed(price_lines), () => {
    ui.label(route_line("PLAN", "STEPS", "COST"), style: faint)
    for risk in Risk.all {
      pointer = if risk == app.choice { ">" } else { " " }
      route_row("{pointer}{keys.risk_letter(risk)} {risk}", app.route(risk), charge)
    }

    route_row(" Enter", app.leg()?.route, charge)
  })

  wheel_rows(app.trip.rover.depth)
}

fn route_row(title: Str, found: Route?, charge: Size) {
  route = found else {
    ui.label(route_line(title, "-", "-"), style: faint)
    return
  }

  tilde = if route.count(:measured) == route.steps.size { "" } else { "~" }
  ui.label(route_line(title, "{route.steps.size}", "{tilde}{route.price()}"), style: Style {
    dim: route.price() > charge,
  })
}

fn route_line(title: Str, steps: Str, cost: Str) -> Text {
  "{title.pad_end(12)}{steps.pad_start(5)}{cost.pad_start(6)}"
}

fn wheel_rows(depth: wheels.Depth) {
  if depth == 0 {
    ui.label("Wheels free", style: Style { color: :green })
    ui.label("")
    return
  }

  alarm = Style { color: if depth < 3 { :yellow } else { :red }, bold: true }
  ui.label("Wheels sunk {depth} {"▼".repeat(depth)}", style: alarm)
  limit = wheels.spin_limit(depth)
  ui.label(if limit > 0 { "They'll spin at {limit}%+" } else { "They'll spin: back out" })
}
