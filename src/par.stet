// Finds par, which is the cheapest way to win for a driver who knows the ground.
import graph { Network }
import ./grid { Cell, Direction, columns, rows }
import ./site { Site, outcrop_count }
import ./wheels

pub data Par { steps: List<Direction>, price: Size }

// Returns the cells that its steps enter.
pub fn Par.cells(self, start: Cell) -> List<Cell> {
  var cells = List<Cell>()
  for step in @steps {
    cells.push((cells.last() else start).toward(step) else panic("par leaves the map"))
  }

  cells
}

// Wheels only get deeper than this by spinning or testing, which a driver who knows never does.
const depth_count = 4
const outcrop_sets = 1 << outcrop_count
const state_count = rows * columns * depth_count * outcrop_sets

// `reached` has a bit for each outcrop.
data State { cell: Cell, depth: wheels.Depth, reached: Size }

type Drive { from: State, to: State, direction: Direction, price: Int }

fn State.number(self) -> Size {
  ((@cell.row * columns + @cell.column) * depth_count + @depth) * outcrop_sets + @reached
}

// Returns none if the wheels would spin, or the map ends.
fn State.drive(self, site: Site, direction: Direction) -> Drive? {
  cell = try @cell.toward(direction)
  slip = site.slip(cell)
  if wheels.spins(@depth, slip) { return none }

  bit = if site.outcrops.find(cell) is some(index) { 1 << index } else { 0 }
  Drive {
    from: self,
    to: State { cell, depth: wheels.depth_after_drive(@depth, slip), reached: @reached | bit },
    direction,
    price: wheels.drive_price(@depth, site.terrain.look(cell).slope),
  }
}

fn all_drives(site: Site) -> List<Drive> {
  var drives = List<Drive>()
  for cell in grid.all_cells() {
    for depth in 0..depth_count {
      for reached in 0..outcrop_sets {
        state = State { cell, depth, reached }
        drives.append(Direction.all.filter_map(direction => state.drive(site, direction)))
      }
    }
  }

  drives
}

// Returns the cheapest way to all of the outcrops by driving alone, or none if there's no way.
pub fn find(site: Site) -> Par? {
  drives = all_drives(site)
  edges = drives.map(drive => (Int(drive.from.number()), Int(drive.to.number())))
  network = Network.from_edges(state_count, edges) else panic("a drive leads to no state")
  start = State { cell: site.lander, depth: 0, reached: 0 }
  paths = network.shortest_paths([start.number()], drives.map(drive => u32(drive.price)))

  finishes = drives.filter(
    drive => drive.to.reached == outcrop_sets - 1 and drive.from.reached != drive.to.reached
  )
  ways = finishes.filter_map(drive => paths.path(drive.to.number()))
  best = try ways.min_by(way => way.cost)
  Par { steps: best.edges.map(edge => drives[edge].direction), price: best.cost }
}
