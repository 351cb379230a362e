// The hidden relationship between how ground looks and how much it slips. Each expedition has one.
import random { Rng }
import ./slip { Slip }
import ./terrain { Color, Look }

// Each color is a different material. `slips` has the slip on the flat for each ripple, from smooth
// to duned, and `per_slope` is added for each step of slope. Only bedrock is always safe, and the
// others each break a rule of thumb that another would teach.
pub table Material | slips: [Int; 4]  | per_slope: Int {
  bedrock          | [4, 7, 10, 14]   | 3
  sand             | [14, 32, 60, 78] | 6
  dust             | [80, 62, 34, 12] | 5
  crust            | [8, 12, 72, 20]  | 4
  scree            | [16, 20, 24, 32] | 27
}

const max_shift = 6

// What one color is made of. `shift` makes it a little softer than usual.
pub data Deposit { material: Material, shift: Shift = 0 }
pub type Shift = Int where 0 <= it <= max_shift

// There's a deposit for each color, in the order of `Color.all`.
pub data Soil { deposits: [Deposit; 5] }

pub fn Soil.generate(edit rng: Rng) -> Soil {
  var deposits = [Deposit { material: :bedrock }; 5]
  for index, material in Material.all {
    deposits[index] = Deposit { material, shift: rng.between(0, max_shift) }
  }

  rng.shuffle(edit deposits)
  Soil { deposits }
}

pub fn Soil.material(self, color: Color) -> Material { @deposits[Int(color)].material }

pub fn Soil.slip(self, look: Look) -> Slip {
  Deposit { material, shift } = @deposits[Int(look.color)]
  material.slips[Int(look.ripple)] + material.per_slope * Int(look.slope) + shift
}

test "slip follows the material of the color, the ripple and the slope" {
  var soil = Soil { deposits: [Deposit { material: :bedrock }; 5] }
  soil.deposits[Int(Color.tan)] = Deposit { material: :sand, shift: 2 }
  expect soil.slip(Look { color: :tan, ripple: :rippled, slope: :steep }) == 74
  expect soil.slip(Look { color: :gray, ripple: :rippled, slope: :steep }) == 16
}

test "each material has one color, which changes from seed to seed" {
  var rust_materials = Set<Material>()
  for seed in 0..50 {
    var rng = random.new(seed)
    soil = Soil.generate(edit rng)
    expect Set.of(Color.all.map(color => soil.material(color))).size == Material.all.size
    rust_materials.add(soil.material(:rust))
  }

  expect rust_materials.size == Material.all.size
}
