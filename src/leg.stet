// The measured start of a route, which Enter drives.
import ./expedition { Expedition }
import ./grid { Cell }
import ./planner { Route }
import ./rules
import ./site { Site, outcrop_count }
import ./survey { Risk, Stance, Step, Survey }

// Why a leg goes no further.
pub type Stop = outcrop | goal | unmeasured(Step)

pub data Leg { route: Route, stop: Stop }

// Why Enter can't drive a leg.
pub type LegRefusal = no_measured_step | too_little_charge | expedition_over

pub spec fn is_unreached(trip: Expedition, cell: Cell) -> Bool {
  any i in 0..outcrop_count { trip.outcrops()[i] == cell and not trip.reached[i] }
}

// Whether the leg starts the whole route, and stops where it first has a reason to.
pub spec fn Leg.is_start_of(self, trip: Expedition, whole: [Step]) -> Bool {
  size = @route.steps.size
  0 < size <= whole.size
    and @route.steps == whole[..size]
    and (every i in 0..size { whole[i].onto.certainty is :measured })
    and (every i in 0..size {
      is_unreached(trip, whole[i].to.cell) == (i == size - 1 and @stop is :outcrop)
    })
    and match @stop {
      :outcrop => true
      :goal => size == whole.size
      :unmeasured(next) => whole.get(size) == some(next) and next.onto.certainty is not :measured
    }
}

// Returns none if the route has no first step, or that isn't measured.
pub fn measured_start(trip: Expedition, route: Route) -> Leg? {
  claim (result is not none)
    == (route.steps.size > 0 and route.steps[0].onto.certainty is :measured)
  claim if result is some(found) { found.is_start_of(trip, route.steps) }

  (size, stop) = first_stop(trip, route.steps)
  if size == 0 { none } else { Leg { route: Route { steps: route.steps[..size] }, stop } }
}

// Returns how many steps come before the stop, and its reason.
fn first_stop(trip: Expedition, steps: [Step]) -> (Size, Stop) {
  for index, step in steps {
    if step.onto.certainty is not :measured { return (index, :unmeasured(step)) }
    if is_new_outcrop(trip, step.to.cell) { return (index + 1, :outcrop) }
  }

  (steps.size, :goal)
}

fn is_new_outcrop(trip: Expedition, cell: Cell) -> Bool {
  for index, outcrop in trip.outcrops() {
    if outcrop == cell and not trip.reached[index] { return true }
  }

  false
}

pub spec fn stance_before(start: Stance, steps: [Step], index: Int) -> Stance {
  if 0 < index <= steps.size { steps[index - 1].to } else { start }
}

// Whether the step goes on the real ground as the map expects.
pub spec fn comes_true(site: Site, from: Stance, step: Step) -> Bool {
  slip = site.slip(step.to.cell)
  from.cell.toward(step.direction) == some(step.to.cell)
    and step.onto.slip == slip
    and not rules.spins(from.depth, slip)
    and step.to.depth == rules.depth_after_rolling(from.depth, slip)
    and step.price == rules.drive_price(from.depth, site.terrain.look(step.to.cell).slope)
}

proof fn each_is_a_step(
  map: Survey,
  risk: Risk,
  from: Stance,
  goal: Cell,
  steps: [Step],
  index: Int,
) {
  require planner.is_route(map, risk, from, goal, steps), 0 <= index < steps.size

  claim map.is_step(risk, stance_before(from, steps, index), steps[index])

  if index > 0 {
    each_is_a_step(map, risk, steps[0].to, goal, steps[1..], index - 1)
  }
}

pub spec fn stance_of(trip: Expedition) -> Stance {
  Stance { cell: trip.rover.cell, depth: trip.rover.depth }
}

// Whether the real ground lets the rover drive the whole leg as planned, and can't end it early.
pub spec fn Leg.is_safe(self, trip: Expedition) -> Bool {
  steps = @route.steps
  steps.size > 0 and every i in 0..steps.size {
    comes_true(trip.hidden_site(), stance_before(stance_of(trip), steps, i), steps[i])
      and is_unreached(trip, steps[i].to.cell) == (i == steps.size - 1 and @stop is :outcrop)
  }
}

pub proof fn measured_steps_come_true(
  trip: Expedition,
  map: Survey,
  risk: Risk,
  goal: Cell,
  route: [Step],
  found: Leg,
) {
  require every cell: Cell { survey.is_as_mapped(map.ground(cell), trip, cell) }
  require planner.is_route(map, risk, stance_of(trip), goal, route), found.is_start_of(trip, route)

  claim found.is_safe(trip)

  prove every i in 0..found.route.steps.size {
    comes_true(
      trip.hidden_site(),
      stance_before(stance_of(trip), found.route.steps, i),
      found.route.steps[i],
    )
  } by {
    each_is_a_step(map, risk, stance_of(trip), goal, route, i)
  }
}
