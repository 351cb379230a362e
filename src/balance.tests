// Simple bots try many missions, to check that the game rewards what it's about. They see only
// what a person would.
import graph { Network }
import ./expedition { Expedition }
import ./grid { Cell, Direction, columns, rows }
import ./mission { Mission }
import ./rover { Move }
import ./slip { Slip }
import ./wheels

table Bot  | reads_map: Bool | tests_unknown: Bool {
  reckless | false           | false
  gambler  | true            | false
  careful  | true            | true
}

// No bot plans to sink deeper than 3.
const depths = 4

fn node(cell: Cell, depth: Size) -> Int { (cell.row * columns + cell.column) * depths + depth }

// The slip that a bot plans on, and how much of a detour it would make to avoid finding out.
data Outlook { slip: Slip = 0, reluctance: Size = 0 }

// A reckless bot remembers the cells that it has touched, but learns nothing about others.
fn outlook_for(bot: Bot, trip: Expedition, touched: Map<Cell, Slip>, cell: Cell) -> Outlook {
  if not bot.reads_map { return Outlook { slip: touched.get(cell) else 0 } }
  known = trip.forecast(cell) else return Outlook { reluctance: 1 }
  if known.is_measured {
    Outlook { slip: known.slip }
  } else {
    Outlook { reluctance: known.slip / 15 }
  }
}

// Returns the first step toward the outcrop that seems cheapest to reach.
fn heading(bot: Bot, trip: Expedition, touched: Map<Cell, Slip>) -> Direction? {
  if trip.rover.depth >= depths { return none }
  var edges = List<(Int, Int)>(), prices = List<u32>(), directions = List<Direction>()
  for from in grid.all_cells() {
    for direction in Direction.all {
      to = from.toward(direction) else continue
      Outlook { slip, reluctance } = outlook_for(bot, trip, touched, to)
      for depth in 0..depths {
        if wheels.spins(depth, slip) { continue }
        edges.push((node(from, depth), node(to, wheels.depth_after_drive(depth, slip))))
        prices.push(u32(wheels.drive_price(depth, trip.terrain().look(to).slope) + reluctance))
        directions.push(direction)
      }
    }
  }

  network = Network.from_edges(rows * columns * depths, edges) else panic("an edge is off the map")
  paths = network.shortest_paths([node(trip.rover.cell, trip.rover.depth)], prices)
  var ways = List<graph.ShortestPath>()
  for index, outcrop in trip.outcrops() {
    if not trip.reached[index] and paths.path(node(outcrop, 0)) is some(way) { ways.push(way) }
  }

  nearest = try ways.min_by(way => way.cost)
  directions[nearest.edges[0]]
}

fn choose(bot: Bot, trip: Expedition, touched: Map<Cell, Slip>) -> Move {
  direction = heading(bot, trip, touched) else return :back_out
  ahead = trip.rover.cell.toward(direction) else panic("the way leads off the map")
  if bot.tests_unknown and trip.forecast(ahead) is none { return :test_wheel(direction) }
  if trip.rover.tracks.last() == ahead { :back_out } else { :drive(direction) }
}

// Returns the charge that's left after a win, or none after a loss.
fn play(bot: Bot, start: Mission) -> Size? {
  var trip = Expedition.new(start.site, start.battery), touched = Map<Cell, Slip>()
  while trip.outcome() is none {
    report = trip.attempt(choose(bot, trip, touched)) catch _ { return none }
    touched[report.cell] = report.slip
  }

  if trip.outcome() == :won { trip.rover.charge } else { none }
}

test "reading the map usually wins, and testing a wheel pays on some missions but not on others" {
  set_time_limit(120s)
  missions = List.filled_by(40, number => mission.generate(u64(number)))
  reckless = missions.map(start => play(:reckless, start))
  gambler = missions.map(start => play(:gambler, start))
  careful = missions.map(start => play(:careful, start))

  expect reckless.count(left => left is not none) <= 12
  expect gambler.count(left => left is not none) >= 28
  expect careful.count(left => left is not none) >= 28

  gains = List.filled_by(missions.size, i => (careful[i] else 0) - (gambler[i] else 0))
  expect gains.count(gain => gain > 0) >= 8 and gains.count(gain => gain < 0) >= 8
}
