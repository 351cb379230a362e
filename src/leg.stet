// The measured start of a route, which Enter drives.
import ./expedition { Expedition }
import ./grid { Cell }
import ./planner { Plan }
import ./survey { Step }

// Why a leg goes no further.
pub type Stop = outcrop | goal | unmeasured(Step)

pub data Leg { plan: Plan, stop: Stop }

// Returns none if the route has no first step, or that isn't measured.
pub fn measured_start(trip: Expedition, route: Plan) -> Leg? {
  (size, stop) = first_stop(trip, route.steps)
  if size == 0 { none } else { Leg { plan: Plan { steps: route.steps[..size] }, stop } }
}

// Returns how many steps come before the stop, and its reason.
fn first_stop(trip: Expedition, steps: [Step]) -> (Size, Stop) {
  for index, step in steps {
    if step.onto.certainty is not :measured { return (index, :unmeasured(step)) }
    if is_new_outcrop(trip, step.to.cell) { return (index + 1, :outcrop) }
  }

  (steps.size, :goal)
}

fn is_new_outcrop(trip: Expedition, cell: Cell) -> Bool {
  for index, outcrop in trip.outcrops() {
    if outcrop == cell and not trip.reached[index] { return true }
  }

  false
}
