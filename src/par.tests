import random
import ./expedition { Expedition }
import ./fixtures { patchwork, site_of }
import ./mission

test "the outcrops are taken in the cheapest order" {
  expect find(site_of([".3.1", "...2"])) == Par { steps: [:east, :east, :east, :south], price: 8 }
}

test "par goes around a trap, but through soft ground if that's cheaper" {
  expect find(site_of([".T123"]))?.price == 12
  expect find(site_of([".s123"])) == Par { steps: [:east, :east, :east, :east], price: 10 }
}

test "one trap can be rushed, but a wall of two can't be crossed" {
  expect find(site_of([".T123", "T"]))?.price == 2 + 8 + 2 + 2
  expect find(site_of([".TT123", "TT", "T"])) is none
}

// Par as README.md gives it, by trying every drive until none finds a cheaper way. It calls nothing
// in par.stet or wheels.stet.
data Stop { cell: Cell, depth: Int, reached: [Bool; 3] }

fn plain_par(site: Site) -> Int? {
  start = Stop { cell: site.lander, depth: 0, reached: [false; 3] }
  var costs = Map.of_pairs([(start, 0)]), waiting = Deque<Stop>()
  waiting.push_back(start)
  while waiting.pop_front() is some(from) {
    spent = costs.get(from) else panic("a stop has no cost")
    for direction in Direction.all {
      cell = from.cell.toward(direction) else continue
      slip = site.slip(cell)

      // A spin only makes the same drives dearer, or impossible.
      if slip >= [100, 60, 40, 20][from.depth] { continue }

      depth = if slip < 30 { 0 } else if slip < 60 { from.depth + 1 } else { from.depth + 3 }
      var to = Stop { ..from, cell, depth }
      for index, outcrop in site.outcrops {
        if outcrop == cell { to.reached[index] = true }
      }

      cost = spent + 2 + Int(site.terrain.look(cell).slope) + 2 * from.depth
      if costs.get(to) is some(best) and best <= cost { continue }
      costs[to] = cost
      waiting.push_back(to)
    }
  }

  costs.filter_map((stop, cost) => if stop.reached == [true; 3] { cost } else { none }).min()
}

fn expect_par(site: Site, found: Par?) {
  expect found?.price == plain_par(site)

  // Par wins on its last step, with the last unit of charge.
  par = found else return
  var trip = Expedition.new(site, par.price)
  for step in par.steps { expect trip.attempt(:drive(step)).effect == :rolled }
  expect trip.outcome() == :won and trip.rover.charge == 0
}

test "a site's par is the cheapest way to win by driving" (number: u64) {
  start = mission.generate(number)
  expect_par(start.site, start.par)
}

test "so is par over rough ground, where there may be none" (seed: u32) {
  var rng = random.new(seed)
  site = patchwork(edit rng)
  expect_par(site, find(site))
}
