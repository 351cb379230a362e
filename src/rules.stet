// The rules of a move, as README.md and NOTES.md word them, for claims to use. They have their own
// numbers and call nothing in wheels.stet or rover.stet, so that a slip there can't change them
// too.
import ./grid { Cell, Direction }
import ./rover { Move, Quote, Report, Rover }
import ./site { Site }
import ./terrain { Slope, Terrain }

// Whether this is the ground that the move would touch, and its price. It's none just when the move
// has nowhere to go.
pub spec fn is_quote(terrain: Terrain, rover: Rover, move: Move, stated: Quote?) -> Bool {
  match stated {
    some(quote) => target(rover, move) == some(quote.cell)
      and quote.price == price(terrain, rover, move, quote.cell)
    none => target(rover, move) is none
  }
}

spec fn target(rover: Rover, move: Move) -> Cell? {
  match move {
    :drive(direction) | :test_wheel(direction) => rover.cell.toward(direction)
    :back_out if rover.tracks.size > 0 => rover.tracks.last()
    :back_out => if rover.depth > 0 { rover.cell } else { none }
  }
}

pub spec fn drive_price(depth: Int, onto: Slope) -> Int {
  climb = match onto {
    :flat => 0
    :tilted => 1
    :steep => 2
  }

  2 + climb + 2 * depth
}

spec fn price(terrain: Terrain, rover: Rover, move: Move, onto: Cell) -> Int {
  match move {
    :drive(_) => drive_price(rover.depth, terrain.look(onto).slope)
    :test_wheel(_) => 2
    :back_out => 2 + 2 * rover.depth
  }
}

spec fn can_pay(terrain: Terrain, rover: Rover, move: Move) -> Bool {
  target(rover, move) is some(cell) and price(terrain, rover, move, cell) <= rover.charge
}

// A rover that can't is stranded, even if it could pay for a wheel test.
pub spec fn can_travel(terrain: Terrain, rover: Rover) -> Bool {
  can_pay(terrain, rover, :back_out)
    or any direction: Direction { can_pay(terrain, rover, :drive(direction)) }
}

pub spec fn spins(depth: Int, slip: Int) -> Bool {
  match depth {
    0 => false
    1 => slip >= 60
    2 => slip >= 40
    3 => slip >= 20
    else => true
  }
}

pub spec fn depth_after_rolling(depth: Int, slip: Int) -> Int {
  if slip < 30 { 0 } else if slip < 60 { depth + 1 } else { depth + 3 }
}

// Whether an attempt at the move takes the rover from `before` to `after`, with this report.
pub spec fn is_move(site: Site, before: Rover, move: Move, report: Report, after: Rover) -> Bool {
  slip = site.slip(report.cell)
  has_stayed = after.cell == before.cell and after.tracks == before.tracks

  target(before, move) == some(report.cell)
    and report.slip == slip
    and report.price == price(site.terrain, before, move, report.cell)
    and after.charge == before.charge - report.price
    and match move {
      :drive(_) if spins(before.depth, slip) =>
        report.effect is :spun and has_stayed and after.depth == before.depth + 1
      :drive(_) => report.effect is :rolled
        and after.cell == report.cell
        and after.tracks == before.tracks + [before.cell]
        and after.depth == depth_after_rolling(before.depth, slip)
      :test_wheel(_) => report.effect is :tested
        and has_stayed
        and after.depth == before.depth + if slip < 60 { 0 } else { 1 }
      :back_out => report.effect is :backed_out
        and after.cell == report.cell
        and after.tracks == before.tracks[..max(before.tracks.size - 1, 0)]
        and after.depth == 0
    }
}
