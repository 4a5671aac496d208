// The packed gas: a bit plane for each direction, cut into blocks.
import ./collision { choose, direction_count }
import ./dice { Dice }
import ./grid { Grid, Patch, Plane }
import ./row { lanes }
import ./sweep { Block, Turn, sweep }
import ./terrain { Terrain }

// A list of words for each Direction.
pub type Planes = [List<u64>; direction_count]

// `air` has the sites that aren't wall. `blocks` has a `margin` of empty ones at each end.
pub type Gas {
  pub readonly grid: Grid,
  air: Plane,
  terrain: Terrain,
  margin: Size,
  blocks: List<Block>,
  turn: Turn = 0,
}
  // No particle is ever in a wall.
  tested claim every at in 0..@air.size {
    occupied(@blocks[@margin + at / lanes], @turn, at % lanes) & ~@air[at] == 0
  }

spec fn occupied(block: Block, turn: Turn, lane: Int) -> u64 {
  m = block.moving[turn]
  m[0][lane] | m[1][lane] | m[2][lane] | m[3][lane] | m[4][lane] | m[5][lane] | block.rest[lane]
}

// Makes a vacuum. Beyond the grid, there's wall.
pub fn Gas.new(grid: Grid, is_air: fn(Int, Int) -> Bool) -> Gas {
  (air, margin) = (grid.plane_where(is_air), grid.reach())
  blocks = List.filled(grid.block_count() + 2 * margin, Block {})
  Gas { grid, terrain: Terrain(grid, air), air, margin, blocks }
}

pub fn empty_planes(word_count: Size) -> Planes {
  plane = List.filled(word_count, u64(0))
  [plane, plane, plane, plane, plane, plane, plane]
}

inline fn Gas.word(self, way: Int, at: Int) -> u64 {
  @blocks[@margin + at / lanes].word(@turn, way, at % lanes)
}

pub simd fn Gas.particle_count(self) -> Int {
  var count = 0
  for at in 0..@air.size {
    for way in 0..direction_count { count += @word(way, at).count_ones() }
  }

  count
}

// The particles at one site, with a bit for each Direction.
pub fn Gas.site(self, x: Int, y: Int) -> u8 {
  bit = @grid.bit(x, y)
  var site: u8 = 0
  for way in 0..direction_count { site |= u8((@word(way, bit / 64) >> (bit % 64)) & 1) << way }
  site
}

// Counts a patch's particles in each Direction.
pub simd fn Gas.census(self, patch: Patch) -> [Int; direction_count] {
  var counts = [0; direction_count]
  for word in patch {
    for way in 0..direction_count {
      counts[way] += (@word(way, word.at) & word.sites).count_ones()
    }
  }

  counts
}

// Replaces the particles at a patch's sites, apart from any that are wall. `fresh` has a word for
// each of the patch's. Returns how many particles the gas gained, which may be negative.
pub simd fn Gas.refill(edit self, patch: Patch, fresh: Planes) -> Int {
  tested claim @particle_count() == (old self).particle_count() + result

  var gained = 0
  for k, word in patch {
    sites = word.sites & @air[word.at]
    edit block = @blocks[@margin + word.at / lanes]
    for way in 0..direction_count {
      edit particles = block.word(@turn, way, word.at % lanes)
      gained += (fresh[way][k] & sites).count_ones() - (particles & sites).count_ones()
      particles = choose(sites, fresh[way][k], particles)
    }
  }

  gained
}

pub fn Gas.step(edit self, edit coins: Dice) {
  sweep(edit @blocks, 0, @turn, @terrain, edit coins)
  @turn = 1 - @turn
}
