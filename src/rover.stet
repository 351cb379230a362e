// The rover, and the three moves that it can attempt.
import ./grid { Cell, Direction }
import ./site { Site }
import ./slip { Slip }
import ./terrain { Terrain }
import ./wheels { Depth }

pub type Move = drive(Direction) | test_wheel(Direction) | back_out

pub type Refusal = off_the_map | no_tracks | too_little_charge | expedition_over

pub type Effect = rolled | spun | tested | backed_out

// What came of a move. `cell` is where the slip was measured.
pub data Report { effect: Effect, cell: Cell, slip: Slip, price: Int }

// What a move would cost, and which ground it would touch.
pub data Quote { cell: Cell, price: Int }

pub type Rover {
  pub readonly cell: Cell,
  pub readonly charge: Size,
  pub readonly depth: Depth = 0,
  // The cells that it can back out through, with the latest last.
  pub readonly tracks: List<Cell> = [],
}
  // The tracks lead up to the rover, with no gaps.
  claim every i in 1..@tracks.size { @tracks[i - 1].steps_to(@tracks[i]) == 1 }
  claim if @tracks.last() is some(previous) { previous.steps_to(@cell) == 1 }

pub fn Rover.new(cell: Cell, charge: Size) -> Rover { Rover { cell, charge } }

// Returns none if there's nowhere for the move to go. With no tracks behind it, a sunken rover
// backs out on the spot, so that only the battery can strand it.
pub fn Rover.quote(self, terrain: Terrain, move: Move) -> Quote? {
  match move {
    :drive(direction) => {
      cell = try @cell.toward(direction)
      Quote { cell, price: wheels.drive_price(@depth, terrain.look(cell).slope) }
    }
    :test_wheel(direction) => Quote { cell: try @cell.toward(direction), price: wheels.test_price }
    :back_out => {
      if @tracks.is_empty() and @depth == 0 { return none }
      Quote { cell: @tracks.last() else @cell, price: wheels.back_out_price(@depth) }
    }
  }
}

pub fn Rover.can_attempt(self, terrain: Terrain, move: Move) -> Bool {
  @quote(terrain, move) is some(quote) and quote.price <= @charge
}

pub fn Rover.attempt(edit self, site: Site, move: Move) -> Report {
  // Any move that can be paid for is attempted, at its stated price. No other changes anything.
  claim succeeds
    == ((old self).quote(site.terrain, move) is some(quote) and quote.price <= old @charge)
  claim if fails { identical(self, old self) }
  claim if succeeds {
    (old self).quote(site.terrain, move) == some(Quote { cell: result.cell, price: result.price })
      and @charge == old @charge - result.price
  }

  // Nothing is free, and nothing recharges the battery.
  claim if succeeds { @charge < old @charge }

  // The rover only measures ground that it can touch, and it measures it truly.
  claim if succeeds { result.slip == site.slip(result.cell) }
  claim if succeeds { result.cell == @cell or result.cell.steps_to(@cell) == 1 }

  // A drive either arrives and leaves tracks, or spins and digs in.
  claim if succeeds and move is :drive(_) { result.effect is :rolled | :spun }
  claim if succeeds and result.effect is :rolled {
    @cell == result.cell and @tracks == old @tracks + [old @cell]
  }

  claim if succeeds and result.effect is :spun {
    @cell == old @cell and @tracks == old @tracks and @depth > old @depth
  }

  claim if succeeds and move is :test_wheel(_) { @cell == old @cell and @tracks == old @tracks }

  // Backing out always works, whatever the ground.
  claim if move is :back_out and (old @depth > 0 or old @tracks.size > 0) {
    succeeds == (old @charge >= wheels.back_out_price(old @depth))
  }

  claim if succeeds and move is :back_out {
    @depth == 0
      and if old @tracks.size == 0 { @cell == old @cell } else { @tracks + [@cell] == old @tracks }
  }

  Quote { cell, price } = @quote(site.terrain, move) else {
    fail if move is :back_out { Refusal.no_tracks } else { Refusal.off_the_map }
  }

  if price > @charge { fail Refusal.too_little_charge }
  @charge -= price

  slip = site.slip(cell)
  effect = match move {
    :drive(_) => @drive_onto(cell, slip)
    :test_wheel(_) => @test_wheel(slip)
    :back_out => @back_out()
  }

  Report { effect, cell, slip, price }
}

fn Rover.drive_onto(edit self, cell: Cell, slip: Slip) -> Effect {
  proved require cell.steps_to(@cell) == 1

  has_spun = wheels.spins(@depth, slip)
  @depth = wheels.depth_after_drive(@depth, slip)
  if has_spun { return :spun }

  @tracks.push(@cell)
  @cell = cell
  :rolled
}

fn Rover.test_wheel(edit self, slip: Slip) -> Effect {
  @depth = wheels.depth_after_test(@depth, slip)
  :tested
}

fn Rover.back_out(edit self) -> Effect {
  if @tracks.pop() is some(previous) { @cell = previous }
  @depth = 0
  :backed_out
}
