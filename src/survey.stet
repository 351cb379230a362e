// What the map knows of every cell, and what it expects of a drive onto one. Routes are planned
// from this alone.
import arrays
import ./expedition { Expedition }
import ./grid { Cell, Direction, columns, rows }
import ./slip { Slip }
import ./terrain { Slope }
import ./wheels { Depth }

pub type Certainty = measured | estimated | unknown

// How much a route may leave to chance.
pub type Risk = sure | estimated | gamble

table allows(risk: Risk, certainty: Certainty) -> Bool {
  _                     | :measured  => true
  :estimated or :gamble | :estimated => true
  :gamble               | :unknown   => true
  _                     | _          => false
}

pub data Ground { certainty: Certainty, slip: Slip, slope: Slope }

// Where the rover is, and how far its wheels have sunk.
pub data Stance { cell: Cell, depth: Depth }

// A drive that the map expects to arrive.
pub data Step { direction: Direction, onto: Ground, to: Stance, price: Int }

pub type Survey { pub readonly start: Stance, grounds: [[Ground; columns]; rows] }

pub fn Survey.new(trip: Expedition) -> Survey {
  Survey {
    start: Stance { cell: trip.rover.cell, depth: trip.rover.depth },
    grounds: arrays.filled_by(row => arrays.filled_by(column => ground_at(trip, Cell {
      column,
      row,
    }))),
  }
}

// A gamble hopes for the best of unknown ground.
fn ground_at(trip: Expedition, cell: Cell) -> Ground {
  slope = trip.terrain().look(cell).slope
  known = trip.forecast(cell) else return Ground { certainty: :unknown, slip: 0, slope }
  certainty: Certainty = if known.is_measured { :measured } else { :estimated }
  Ground { certainty, slip: known.slip, slope }
}

// Returns none if the map ends, the ground is too great a risk, or the wheels would spin.
pub fn Survey.step(self, risk: Risk, from: Stance, direction: Direction) -> Step? {
  cell = try from.cell.toward(direction)
  onto = @grounds[cell.row][cell.column]
  if not allows(risk, onto.certainty) or wheels.spins(from.depth, onto.slip) { return none }

  Step {
    direction,
    onto,
    to: Stance { cell, depth: wheels.depth_after_drive(from.depth, onto.slip) },
    price: wheels.drive_price(from.depth, onto.slope),
  }
}
