// What the map knows of every cell, and what it expects of a drive onto one. Routes are planned
// from this alone.
import ./expedition { Expedition }
import ./grid { Cell, Direction, columns, rows }
import ./rules
import ./slip { Slip }
import ./terrain { Slope }
import ./wheels { Depth }

pub type Certainty = measured | estimated | unknown

// How much a route may leave to chance.
pub type Risk = sure | estimated | gamble | daring

table allows(risk: Risk, certainty: Certainty) -> Bool {
  _                     | :measured  => true
  :estimated or :gamble | :estimated => true
  :gamble               | :unknown   => true
  :daring               | _          => true
  _                     | _          => false
}

pub data Ground { certainty: Certainty, slip: Slip, slope: Slope }

// Where the rover is, and how far its wheels have sunk.
pub data Stance { cell: Cell, depth: Depth }

// A drive that the map expects to arrive.
pub data Step { direction: Direction, onto: Ground, to: Stance, price: Int }

pub type Survey { pub readonly start: Stance, grounds: [[Ground; columns]; rows] }

pub spec fn Survey.ground(self, cell: Cell) -> Ground { @grounds[cell.row][cell.column] }

// Whether this is what the map says of the cell.
pub spec fn is_as_mapped(ground: Ground, trip: Expedition, cell: Cell) -> Bool {
  ground.slope == trip.terrain().look(cell).slope
    and trip.forecast(cell) returns _
    and match trip.forecast(cell) {
      none => ground.certainty is :unknown and ground.slip == 0
      some(known) if known.is_measured =>
        ground.certainty is :measured and ground.slip == known.slip
      some(known) => ground.certainty is :estimated and ground.slip == known.slip
    }
}

pub fn Survey.new(trip: Expedition) -> Survey {
  claim result.start.cell == trip.rover.cell and result.start.depth == trip.rover.depth
  claim every cell: Cell { is_as_mapped(result.ground(cell), trip, cell) }

  var grounds = [[Ground { certainty: :unknown, slip: 0, slope: :flat }; columns]; rows]
  for row in 0..rows {
    invariant every cell: Cell {
      if cell.row < row { is_as_mapped(grounds[cell.row][cell.column], trip, cell) }
    }

    for column in 0..columns { grounds[row][column] = ground_at(trip, Cell { column, row }) }
  }

  Survey { start: Stance { cell: trip.rover.cell, depth: trip.rover.depth }, grounds }
}

// A gamble hopes for the best of unknown ground.
fn ground_at(trip: Expedition, cell: Cell) -> Ground {
  claim is_as_mapped(result, trip, cell)

  slope = trip.terrain().look(cell).slope
  known = trip.forecast(cell) else return Ground { certainty: :unknown, slip: 0, slope }
  certainty: Certainty = if known.is_measured { :measured } else { :estimated }
  Ground { certainty, slip: known.slip, slope }
}

// The slip that a route of this kind goes by, as README.md and NOTES.md word it.
pub spec fn Ground.assumed_slip(self, risk: Risk) -> Int {
  match @certainty {
    :measured => @slip
    :estimated | :unknown => if risk is :daring { 0 } else { @slip }
  }
}

// Whether a route of this kind may take the step, as README.md and NOTES.md word it.
pub spec fn Survey.is_step(self, risk: Risk, from: Stance, step: Step) -> Bool {
  onto = @ground(step.to.cell)
  is_allowed = match risk {
    :sure => onto.certainty is :measured
    :estimated => onto.certainty is not :unknown
    :gamble | :daring => true
  }

  is_allowed
    and from.cell.toward(step.direction) == some(step.to.cell)
    and step.onto == onto
    and not rules.spins(from.depth, onto.assumed_slip(risk))
    and step.to.depth == rules.depth_after_rolling(from.depth, onto.assumed_slip(risk))
    and step.price == rules.drive_price(from.depth, onto.slope)
}

// Returns none if the map ends, the ground is too great a risk, or the wheels would spin.
pub fn Survey.step(self, risk: Risk, from: Stance, direction: Direction) -> Step? {
  claim every step: Step {
    (result == some(step)) == (step.direction == direction and @is_step(risk, from, step))
  }

  cell = try from.cell.toward(direction)
  onto = @grounds[cell.row][cell.column]
  slip = if risk is :daring and onto.certainty is not :measured { 0 } else { onto.slip }
  if not allows(risk, onto.certainty) or wheels.spins(from.depth, slip) { return none }

  Step {
    direction,
    onto,
    to: Stance { cell, depth: wheels.depth_after_drive(from.depth, slip) },
    price: wheels.drive_price(from.depth, onto.slope),
  }
}

pub proof fn twins_survey_alike(a: Expedition, b: Expedition) {
  require a.is_twin_of(b)

  claim Survey.new(a) == Survey.new(b)
}
