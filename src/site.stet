// Where an expedition takes place, including what the player can't see.
import ./grid { Cell }
import ./slip { Slip }
import ./soil { Soil }
import ./terrain { Terrain }

pub const outcrop_count = 3

pub data Site { terrain: Terrain, soil: Soil, lander: Cell, outcrops: [Cell; outcrop_count] }

pub fn Site.slip(self, cell: Cell) -> Slip { @soil.slip(@terrain.look(cell)) }

pub proof fn same_look_slips_the_same(site: Site, a: Cell, b: Cell) {
  require site.terrain.look(a) == site.terrain.look(b)

  claim site.slip(a) == site.slip(b)
}
