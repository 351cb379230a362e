// What the cameras can see of the ground. Nothing here says how firm it is.
import random { Rng }
import ./grid { Cell, columns, rows }

pub type Color = rust | tan | gray | white | mauve
pub type Ripple = smooth | grainy | rippled | duned
pub type Slope = flat | tilted | steep

pub data Look { color: Color, ripple: Ripple, slope: Slope }

pub data Terrain { looks: [[Look; columns]; rows] }

pub fn Terrain.uniform(look: Look) -> Terrain { Terrain { looks: [[look; columns]; rows] } }

pub fn Terrain.look(self, cell: Cell) -> Look { @looks[cell.row][cell.column] }

// Color, ripple and slope each come in patches of their own, so that the same look turns up in
// distant places, and neighbors usually differ in just one way.
pub fn Terrain.generate(edit rng: Rng) -> Terrain {
  colors = patches(edit rng, repeated(Color.all, 3))
  ripples = patches(edit rng, repeated(Ripple.all, 6))
  slopes = patches(edit rng, repeated([Slope.flat, :flat, :flat, :tilted, :tilted, :steep], 3))

  var terrain = Terrain.uniform(Look { color: :rust, ripple: :smooth, slope: :flat })
  for cell in grid.all_cells() {
    terrain.looks[cell.row][cell.column] = Look {
      color: value_at(colors, cell),
      ripple: value_at(ripples, cell),
      slope: value_at(slopes, cell),
    }
  }

  terrain
}

type Patch<T> { center: Cell, value: T }

fn repeated<T: Copy>(values: [T], times: Size) -> List<T> {
  var all = List<T>()
  for _ in 0..times { all.extend(values) }
  all
}

// Gives each value a patch, around a cell of its own.
fn patches<T: Copy>(edit rng: Rng, values: [T]) -> List<Patch<T>> {
  centers = rng.sample(grid.all_cells(), values.size)
  List.filled_by(values.size, i => Patch { center: centers[i], value: values[i] })
}

fn value_at<T: Copy>(all: [Patch<T>], cell: Cell) -> T {
  nearest = all.min_by(patch => squared_distance(patch.center, cell)) else panic("no patches")
  nearest.value
}

fn squared_distance(a: Cell, b: Cell) -> Int {
  (a.column - b.column).pow(2) + (a.row - b.row).pow(2)
}

test "a terrain has every color, ripple and slope" (seed: u32) {
  var rng = random.new(seed)
  terrain = Terrain.generate(edit rng)
  looks = grid.all_cells().map(cell => terrain.look(cell))
  expect Color.all.all(color => looks.any(look => look.color == color))
  expect Ripple.all.all(ripple => looks.any(look => look.ripple == ripple))
  expect Slope.all.all(slope => looks.any(look => look.slope == slope))
}
