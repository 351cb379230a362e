import random
import ./expedition { after_move }
import ./fixtures { at, no_route, patchwork, site_of, spelled, under_way, wander, way_out_for }
import ./player { Player }
import ./reader { message }
import ./rover { Move, Rover }

// The lines are as for `site_of`.
fn after(lines: [Str], moves: [Move]) -> Expedition {
  var trip = Expedition.new(site_of(lines), 100)
  for move in moves { trip = after_move(trip, move) }
  trip
}

test "each kind of route steps only onto the ground that it may" {
  trip = after(["../^"], [:test_wheel(:east)])
  (column, prices): (grid.Column, List<Int?>) =
    each((1, [2, 2, 2, 2]), (2, [none, 5, 5, 5]), (3, [none, none, 9, 9]))
  expect Risk.all.map(risk => best(trip, risk, at(column, 0))?.price()) == prices
}

test "a tie goes to fewer unknown steps, then fewer estimated ones, then the earlier direction" {
  look_east = [Move.test_wheel(:east)]
  risk = each(Risk.gamble, :daring)
  expect spelled(best(after([".."], look_east), risk, at(1, 1))) == "se"
  expect spelled(best(after(["..", "s."], look_east), risk, at(1, 1))) == "es"

  // Two estimated steps up a tilt cost as much as one unknown step up a steep slope.
  expect spelled(best(after(["..", "^/", "./"], look_east), risk, at(1, 3))) == "esss"

  var grainy = site_of([])
  grainy.terrain.looks[1][0].ripple = :grainy
  trip = after_move(Expedition.new(grainy, 100), :test_wheel(:east))
  expect spelled(best(trip, each(:estimated, risk), at(1, 1))) == "es"
}

test "a route enters a cell twice to free the wheels" {
  var site = site_of([".ssss", "TT.TTT"])
  site.lander = at(2, 1)
  var trip = Expedition.new(site, 100)
  for direction in [Direction.north, :south] { trip = after_move(trip, :test_wheel(direction)) }
  for direction in [Direction.north, :west] { trip = after_move(trip, :drive(direction)) }
  expect spelled(best(trip, :sure, at(4, 0))) == "esnee"
}

test "buried wheels have no route, but to where they are" {
  trip = after([".TT"], [:drive(:east), :drive(:east)])
  risk = each(Risk.all)
  expect best(trip, risk, at(0, 0)) is none
  expect best(trip, risk, at(1, 0)) == Route { steps: [] }
}

// The proof supposes that the drives return, and this makes them.
test "daring has a route to wherever a real drive leads, for no more than it cost" (
  seed: u32,
  move_count: u8,
  drives: List<Direction>,
) {
  trip = under_way(seed, move_count)
  var driven = trip
  for direction in drives { driven = after_move(driven, :drive(direction)) }
  expect best(trip, :daring, driven.rover.cell) is some(route)
    and route.price() <= trip.rover.charge - driven.rover.charge
}

// The best route as README.md and NOTES.md give it, by trying every drive until none finds a better
// way. It goes forward from `rover`, and calls nothing in planner.stet, survey.stet or wheels.stet.
data Trail { price: Int, unknown: Int, estimated: Int, directions: List<Int> }

Trail is Ordered

fn plain_best(trip: Expedition, rover: Rover, risk: Risk, goal: Cell) -> Trail? {
  start = (rover.cell, Int(rover.depth))
  var trails = Map.of_pairs([(start, Trail { price: 0, unknown: 0, estimated: 0, directions: [] })])
  var waiting = Deque<(Cell, Int)>()
  waiting.push_back(start)
  while waiting.pop_front() is some((from, depth)) {
    for rank, direction in [Direction.north, :south, :west, :east] {
      cell = from.toward(direction) else continue
      prediction = trip.forecast(cell)
      is_doubted = risk is :daring and prediction?.is_measured == false
      slip = if is_doubted { 0 } else { prediction?.slip else 0 }
      if depth > 3 or slip >= [100, 60, 40, 20][depth] { continue }

      var trail = trails.get((from, depth)) else panic("a stop has no trail")
      trail.price += 2 + Int(trip.terrain().look(cell).slope) + 2 * depth
      trail.directions.push(rank)
      if prediction is none { trail.unknown += 1 }
      if prediction?.is_measured == false { trail.estimated += 1 }
      if trail.unknown > 0 and risk is not :gamble | :daring { continue }
      if trail.estimated > 0 and risk is :sure { continue }

      stop = (cell, if slip < 30 { 0 } else if slip < 60 { depth + 1 } else { depth + 3 })
      if trails.get(stop) is some(known) and known <= trail { continue }
      trails[stop] = trail
      waiting.push_back(stop)
    }
  }

  trails.filter_map((stop, trail) => if stop.0 == goal { copy trail } else { none }).min()
}

test "the route is the one that a plain search finds, ties and all" (
  seed: u32,
  move_count: u8,
  goal: Cell,
) {
  trip = under_way(seed, move_count)
  for risk in Risk.all {
    found = best(trip, risk, goal).map(route => Trail {
      price: route.price(),
      unknown: route.count(:unknown),
      estimated: route.count(:estimated),
      directions: route.steps.map(step => Int(step.direction)),
    })

    expect found == plain_best(trip, trip.rover, risk, goal)
  }
}

// Really backs a copy out, and searches from there on the map as it was. Returns whether that opens
// a route.
fn expect_way_out_as_shown(trip: Expedition, risk: Risk, goal: Cell) -> Bool {
  var player = Player.during(trip)
  player.app.aim_at(goal)
  player.app.choose(risk)
  said = message(player.press("p"))
  expect player.app.trip == trip

  if plain_best(trip, trip.rover, risk, goal) is not none {
    expect not said.contains("No such route") and not said.contains("Backing out")
    return false
  }

  freed = after_move(trip, :back_out).rover
  if plain_best(trip, freed, risk, goal) is none {
    expect said == no_route
    return false
  }

  expect said == way_out_for(trip.rover.charge - freed.charge)
  true
}

test "PLAN offers backing out exactly when a plain search has a route only from there" {
  set_time_limit(120s)
  risk = each(Risk.all)
  var rng = random.new(Int(risk))
  var trip = Expedition.new(patchwork(edit rng), 10_000), offer_count = 0
  for _ in 0..60 {
    anywhere = at(rng.below(columns), rng.below(rows))
    for goal in [anywhere, rng.choice(trip.rover.tracks) else trip.lander()] {
      if expect_way_out_as_shown(trip, risk, goal) { offer_count += 1 }
    }

    move = wander(trip, edit rng)
    trip = after_move(trip, move)
  }

  expect offer_count >= 10
}
