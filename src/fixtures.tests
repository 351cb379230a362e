// Sites that tests draw by hand.
import ./grid { Cell }
import ./site { Site }
import ./soil { Deposit, Material, Soil }
import ./terrain { Look, Terrain }

// Rust is bedrock, tan is sand, gray is dust, white is crust and mauve is scree.
pub fn plain_soil() -> Soil {
  var soil = Soil { deposits: [Deposit { material: :bedrock }; 5] }
  for index, material in Material.all { soil.deposits[index].material = material }
  soil
}

// The comments give each look's slip in `plain_soil`.
table look_of(symbol: u8) -> Look {
  '/'  => Look { color: :rust, ripple: :smooth, slope: :tilted }  // 7
  '^'  => Look { color: :rust, ripple: :smooth, slope: :steep }   // 10
  's'  => Look { color: :tan, ripple: :grainy, slope: :flat }     // 32
  'T'  => Look { color: :tan, ripple: :rippled, slope: :flat }    // 60
  else => Look { color: :rust, ripple: :smooth, slope: :flat }    // 4
}

pub fn at(column: grid.Column, row: grid.Row) -> Cell { Cell { column, row } }

// The lines are the map's top left corner, where the lander is, and the rest is flat bedrock. The
// digits 1 to 3 place the outcrops, which are otherwise far away.
pub fn site_of(lines: [Str]) -> Site {
  var site = Site {
    terrain: Terrain.uniform(look_of('.')),
    soil: plain_soil(),
    lander: at(0, 0),
    outcrops: [at(17, 0), at(17, 16), at(0, 16)],
  }

  for row, line in lines {
    for column, symbol in line.bytes {
      site.terrain.looks[row][column] = look_of(symbol)
      if symbol is '1'..='3' { site.outcrops[symbol - '1'] = at(column, row) }
    }
  }

  site
}
