// The hidden relationship between how ground looks and how much it slips. Each expedition has one.
import random { Rng }
import ./slip { Slip }
import ./terrain { Color, Look }

// Each color is a different material. `slips` has the slip on the flat for each ripple, from smooth
// to duned, and `per_slope` is added for each step of slope. Only bedrock is always safe, and the
// others each break a rule of thumb that another would teach.
pub table Material | slips: [Int; 4]  | per_slope: Int {
  bedrock          | [4, 7, 10, 14]   | 3
  sand             | [14, 32, 60, 78] | 6
  dust             | [80, 62, 34, 12] | 5
  crust            | [8, 12, 72, 20]  | 4
  scree            | [16, 20, 24, 32] | 27
}

const max_shift = 6

// What one color is made of. `shift` makes it a little softer than usual.
pub data Deposit { material: Material, shift: Shift = 0 }
pub type Shift = Int where 0 <= it <= max_shift

// There's a deposit for each color, in the order of `Color.all`.
pub data Soil { deposits: [Deposit; 5] }

// Whether each material has a color. There are five of each, so none has two.
pub spec fn Soil.is_dealt(self) -> Bool {
  every material: Material {
    any deposit in @deposits { deposit.material == material }
  }
}

pub fn Soil.generate(edit rng: Rng) -> Soil {
  claim result.is_dealt()

  var deposits = [Deposit { material: :bedrock }; 5]
  for index, material in Material.all {
    invariant every i in 0..index { deposits[i].material == Material.all[i] }

    deposits[index] = Deposit { material, shift: rng.between(0, max_shift) }
  }

  rng.shuffle(edit deposits)
  Soil { deposits }
}

pub fn Soil.material(self, color: Color) -> Material { @deposits[Int(color)].material }

pub fn Soil.slip(self, look: Look) -> Slip {
  claim if @material(look.color) is :bedrock { result < 30 }
  claim if @material(look.color) is :crust { (result >= 60) == (look.ripple is :rippled) }
  claim if @material(look.color) is :scree and look.slope is not :flat { result >= 30 }

  Deposit { material, shift } = @deposits[Int(look.color)]
  material.slips[Int(look.ripple)] + material.per_slope * Int(look.slope) + shift
}

// Sand softens as its ripples grow, dust as they shrink, and scree as it gets steeper.
pub proof fn materials_keep_their_habits(soil: Soil, a: Look, b: Look) {
  require a.color == b.color

  spec material = soil.material(a.color)
  spec is_rougher = a.slope == b.slope and Int(a.ripple) > Int(b.ripple)
  spec is_steeper = a.ripple == b.ripple and Int(a.slope) > Int(b.slope)
  claim if material is :sand and is_rougher { soil.slip(a) > soil.slip(b) }
  claim if material is :dust and is_rougher { soil.slip(a) < soil.slip(b) }
  claim if material is :scree and is_steeper { soil.slip(a) > soil.slip(b) }
}

test "slip follows the material of the color, the ripple and the slope" {
  var soil = Soil { deposits: [Deposit { material: :bedrock }; 5] }
  soil.deposits[Int(Color.tan)] = Deposit { material: :sand, shift: 2 }
  expect soil.slip(Look { color: :tan, ripple: :rippled, slope: :steep }) == 74
  expect soil.slip(Look { color: :gray, ripple: :rippled, slope: :steep }) == 16
}

test "each material has one color, which changes from seed to seed" {
  var rust_materials = Set<Material>()
  for seed in 0..50 {
    var rng = random.new(seed)
    soil = Soil.generate(edit rng)
    expect Set.of(Color.all.map(color => soil.material(color))).size == Material.all.size
    rust_materials.add(soil.material(:rust))
  }

  expect rust_materials.size == Material.all.size
}
