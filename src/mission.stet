// Makes an expedition from its number.
import random { Rng }
import ./expedition { Expedition }
import ./grid { Cell, Direction }
import ./par { Par }
import ./site { Site, outcrop_count }
import ./slip { footing }
import ./soil { Soil }
import ./terrain { Terrain }

pub data Mission { site: Site, battery: Size, par: Par }

// The lander and the outcrops are at least this many steps from one another.
const spacing = 11

// Where even par costs more than this, it's a maze, and learning the ground rarely pays.
const max_par_price = 125

// Whether this is the smallest multiple of 5 that's at least one and a half times par plus 20. Both
// sides are doubled, to keep the half unit of an odd par.
pub spec fn is_battery_for(battery: Int, par_price: Int) -> Bool {
  battery % 5 == 0 and 2 * (battery - 5) < 3 * par_price + 40 <= 2 * battery
}

// Whether the lander and the outcrops are on firm ground, and at least 11 steps from one another.
spec fn is_well_placed(site: Site) -> Bool {
  site.slip(site.lander) < 30 and every j in 0..outcrop_count {
    site.slip(site.outcrops[j]) < 30
      and site.outcrops[j].steps_to(site.lander) >= 11
      and every i in 0..j { site.outcrops[j].steps_to(site.outcrops[i]) >= 11 }
  }
}

// The same number always gives the same mission.
pub fn generate(number: u64) -> Mission {
  claim wins(result.site, result.battery, result.par.steps)
  claim par.find(result.site) == some(result.par)
  claim is_battery_for(result.battery, result.par.price)

  // These have their own numbers, so that a change to a constant above is noticed.
  claim result.par.price <= 125
  claim is_well_placed(result.site)
  claim result.site.soil.is_dealt()

  var rng = random.new(number)
  loop {
    site = propose_site(edit rng) else continue
    found = par.find(site) else continue
    if found.price > max_par_price { continue }
    battery = battery_for(found.price)
    if not wins(site, battery, found.steps) { panic("the search for par broke a rule") }
    return Mission { site, battery, par: found }
  }
}

// The margin is what the player has to learn with.
fn battery_for(par_price: Size) -> Size { ((par_price * 3).ceil_div(2) + 20).round_up(5) }

// Returns none if there isn't enough firm ground for the lander and the outcrops.
fn propose_site(edit rng: Rng) -> Site? {
  claim if result is some(site) { is_well_placed(site) and site.soil.is_dealt() }

  terrain = Terrain.generate(edit rng)
  soil = Soil.generate(edit rng)

  var free = grid.all_cells().filter(cell => footing(soil.slip(terrain.look(cell))) is :firm)
  var spots = List<Cell>()
  for placed in 0..outcrop_count + 1 {
    invariant spots.size == placed
    invariant every cell in free + spots { soil.slip(terrain.look(cell)) < 30 }
    invariant every cell in free {
      every other in spots { cell.steps_to(other) >= spacing }
    }

    invariant every j in 0..placed {
      every i in 0..j { spots[j].steps_to(spots[i]) >= spacing }
    }

    spot = try rng.choice(free)
    free.retain(cell => cell.steps_to(spot) >= spacing)
    spots.push(spot)
  }

  Site { terrain, soil, lander: spots[0], outcrops: [spots[1], spots[2], spots[3]] }
}

// Plays the steps by the real rules.
fn wins(site: Site, battery: Size, steps: [Direction]) -> Bool {
  var trial = Expedition.new(site, battery)
  for step in steps {
    _ = trial.attempt(:drive(step)) catch _ { return false }
  }

  trial.outcome() == :won
}
