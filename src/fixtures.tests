// Sites that tests draw by hand or at random, expeditions that are well under way, and words that
// several tests expect.
import random { Rng }
import ./expedition { Expedition, after_move }
import ./forecast { Rating }
import ./grid { Cell, Direction }
import ./planner { Route }
import ./rover { Move }
import ./site { Site }
import ./slip { Footing }
import ./soil { Deposit, Material, Soil }
import ./terrain { Color, Look, Ripple, Slope, Terrain }

// Rust is bedrock, tan is sand, gray is dust, white is crust and mauve is scree.
pub fn plain_soil() -> Soil {
  var soil = Soil { deposits: [Deposit { material: :bedrock }; 5] }
  for index, material in Material.all { soil.deposits[index].material = material }
  soil
}

// The comments give each look's slip in `plain_soil`.
table look_of(symbol: u8) -> Look {
  '/'  => Look { color: :rust, ripple: :smooth, slope: :tilted }  // 7
  '^'  => Look { color: :rust, ripple: :smooth, slope: :steep }   // 10
  's'  => Look { color: :tan, ripple: :grainy, slope: :flat }     // 32
  'T'  => Look { color: :tan, ripple: :rippled, slope: :flat }    // 60
  else => Look { color: :rust, ripple: :smooth, slope: :flat }    // 4
}

pub fn at(column: grid.Column, row: grid.Row) -> Cell { Cell { column, row } }

// The lines are the map's top left corner, where the lander is, and the rest is flat bedrock. The
// digits 1 to 3 place the outcrops, which are otherwise far away.
pub fn site_of(lines: [Str]) -> Site {
  var site = Site {
    terrain: Terrain.uniform(look_of('.')),
    soil: plain_soil(),
    lander: at(0, 0),
    outcrops: [at(17, 0), at(17, 16), at(0, 16)],
  }

  for row, line in lines {
    for column, symbol in line.bytes {
      site.terrain.looks[row][column] = look_of(symbol)
      if symbol is '1'..='3' { site.outcrops[symbol - '1'] = at(column, row) }
    }
  }

  site
}

pub fn all_looks() -> List<Look> {
  var looks = List<Look>()
  for color in Color.all {
    for ripple in Ripple.all {
      for slope in Slope.all { looks.push(Look { color, ripple, slope }) }
    }
  }

  looks
}

// Returns one look of each color.
pub fn smooth_looks() -> List<Look> {
  Color.all.map(color => Look { color, ripple: :smooth, slope: :flat })
}

pub fn all_ratings() -> List<Rating> {
  var ratings: List<Rating> = [:unknown]
  for ground in Footing.all { ratings.extend([:estimated(ground), :measured(ground)]) }
  ratings
}

// Every cell has a look of its own choosing, so that a short drive takes many samples.
pub fn patchwork(edit rng: Rng) -> Site {
  var site = Site { ..site_of([]), soil: Soil.generate(edit rng), lander: at(8, 8) }
  looks = all_looks()
  for cell in grid.all_cells() {
    site.terrain.looks[cell.row][cell.column] = looks[rng.below(looks.size)]
  }

  site
}

// Picks a move at random, but backs out before the wheels are buried.
pub fn wander(trip: Expedition, edit rng: Rng) -> Move {
  if trip.rover.depth > 3 { return :back_out }
  direction = Direction.all[rng.below(4)]
  if rng.chance(0.25) { :test_wheel(direction) } else { :drive(direction) }
}

// Returns an expedition on a patchwork that has made this many moves, and has charge to spare.
pub fn under_way(seed: u32, move_count: Size) -> Expedition {
  var rng = random.new(seed)
  var trip = Expedition.new(patchwork(edit rng), 60 + 6 * move_count)
  for _ in 0..move_count {
    move = wander(trip, edit rng)
    trip = after_move(trip, move)
  }

  trip
}

// Returns the initials of the route's directions, such as "een".
pub fn spelled(found: Route?) -> Text? {
  (try found).steps.map(step => step.direction.name.first_bytes(1)).join("")
}

pub const plan_key_line =
  "←↑↓→ 1 2 3 goal  s e g d route  Enter drive  p done  v view  ? help  q quit"

pub const no_route = "No such route from here."

pub fn way_out_for(price: Int) -> Text {
  "{no_route}\nBacking out, for {price} charge, would open one."
}
