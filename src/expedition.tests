import random
import ./fixtures { at, site_of }
import ./soil { Soil }

const east = Move.drive(:east)

fn after(line: Str, battery: Size, moves: [Move]) -> Expedition {
  var expedition = Expedition.new(site_of([line]), battery)
  for move in moves { _ = expedition.attempt(move) }
  expedition
}

test "one drive teaches the map about distant ground that looks similar" {
  expect after("..../^T", 50, []).forecast(at(9, 9)) is none

  driven = after("..../^T", 50, [east])
  evidence = [Sample { cell: at(1, 0), look: driven.terrain().look(at(1, 0)), slip: 4 }]
  expect driven.forecast(at(9, 9)) == Forecast { slip: 4, is_measured: true, evidence }
  expect driven.forecast(at(4, 0)) == Forecast { slip: 4, is_measured: false, evidence }
  expect driven.forecast(each(at(5, 0), at(6, 0))) is none
}

test "a spin and a wheel test are measurements too" {
  expect after(".Ts", 50, [east, east]).samples.map(sample => sample.slip) == [60, 32]
  expect after(".T", 50, [:test_wheel(:east)]).samples.map(sample => sample.slip) == [60]
}

test "the third outcrop wins, in any order, even on the last unit of charge" {
  expect after(".312", 6, [east, east]).outcome() is none
  expect after(".312", 6, [east, east, east]).outcome() == :won
}

test "testing an outcrop, or visiting one twice, doesn't count" {
  expect after(".123", 50, [east, east, :back_out, east, :test_wheel(:east)]).reached
    == [true, true, false]
}

test "a rover that can't pay to go anywhere is stranded" {
  expect after(".T", 10, [east]).outcome() is none

  var stranded = after(".T", 9, [east])
  expect stranded.outcome() == :stranded
  expect stranded.attempt(:test_wheel(:east)) fails :expedition_over
}

test "the site is revealed only at the end, and a new try starts from nothing" {
  var expedition = after(".1", 50, [east])
  expect expedition.revealed_site() is none

  expedition.abandon()
  expect expedition.outcome() == :abandoned and expedition.revealed_site() == site_of([".1"])
  expect expedition.restarted() == after(".1", 50, [])
}

test "the prices add up, and the same look always slips the same" (seed: u32, moves: List<Move>) {
  var rng = random.new(seed)
  site = Site {
    ..site_of([]),
    terrain: Terrain.generate(edit rng),
    soil: Soil.generate(edit rng),
    lander: at(8, 8),
  }

  var expedition = Expedition.new(site, 150), stated = 0, slips = Map<terrain.Look, Int>()
  for move in moves {
    quote = expedition.quote(move) else continue
    report = expedition.attempt(move) catch _ { continue }
    stated += quote.price
    expect slips.get_or_insert(site.terrain.look(report.cell), report.slip) == report.slip
  }

  expect expedition.rover.charge == 150 - stated
  expect expedition.samples.size == slips.size
}
