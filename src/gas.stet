// The packed gas: a bit plane for each direction, cut into blocks.
import ./collision { direction_count }
import ./doorway { Doorway }
import ./draw { Draw, Vent }
import ./grid { Grid, Patch, Plane }
import ./row { lanes }
import ./sides { Sides }
import ./sweep { Block, Turn, sweep }
import ./terrain { Terrain }

// A list of words for each Direction.
pub type Planes = [List<u64>; direction_count]

// `air` has the sites that aren't wall. `blocks` has a `margin` of empty ones at each end.
pub type Gas {
  pub readonly grid: Grid,
  air: Plane,
  terrain: Terrain,
  margin: Size,
  blocks: List<Block>,
  turn: Turn = 0,
}
  // No particle is ever in a wall.
  tested claim every y in 0..@grid.height {
    every x in 0..@grid.width { @is_air(x, y) or @site(x, y) == 0 }
  }

spec fn Gas.is_air(self, x: Int, y: Int) -> Bool {
  (@air[@grid.bit(x, y) / 64] >> (@grid.bit(x, y) % 64)) & 1 == 1
}

// The net numbers of particles that have come and gone.
pub data Traffic { blown_in: Int = 0, let_out: Int = 0 }

// Makes a vacuum. Beyond the grid there's wall, except at any open sides.
pub fn Gas.new(grid: Grid, take air: Plane, sides: Sides) -> Gas {
  margin = grid.reach()
  blocks = List.filled(grid.block_count() + 2 * margin, Block {})
  Gas { grid, terrain: Terrain(grid, air, sides), air, margin, blocks }
}

pub fn empty_planes(word_count: Size) -> Planes {
  plane = List.filled(word_count, u64(0))
  [plane, plane, plane, plane, plane, plane, plane]
}

pub inline fn Gas.word(self, way: Int, at: Int) -> u64 {
  @blocks[@margin + at / lanes].word(@turn, way, at % lanes)
}

pub simd fn Gas.particle_count(self) -> Int {
  var count = 0
  for at, air in @air {
    for way in 0..direction_count { count += (@word(way, at) & air).count_ones() }
  }

  count
}

// The particles at one site, with a bit for each Direction.
pub fn Gas.site(self, x: Int, y: Int) -> u8 {
  bit = @grid.bit(x, y)
  var site: u8 = 0
  for way in 0..direction_count { site |= u8((@word(way, bit / 64) >> (bit % 64)) & 1) << way }
  site
}

// Counts a patch's particles in each Direction.
pub simd fn Gas.census(self, patch: Patch) -> [Int; direction_count] {
  var counts = [0; direction_count]
  for word in patch {
    for way in 0..direction_count {
      counts[way] += (@word(way, word.at) & word.sites).count_ones()
    }
  }

  counts
}

// Replaces the particles at a patch's sites, apart from any that are wall. `fresh` has a word for
// each of the patch's. Returns how many particles the gas gained, which may be negative.
pub simd fn Gas.refill(edit self, patch: Patch, fresh: Planes) -> Int {
  tested claim @particle_count() == (old self).particle_count() + result

  var gained = 0
  for k, word in patch {
    var sites = [u64(0); direction_count]
    for way in 0..direction_count { sites[way] = fresh[way][k] }
    edit block = @blocks[@margin + word.at / lanes]
    gained += block.refill(@turn, word.at % lanes, word.sites & @air[word.at], sites)
  }

  gained
}

// How many particles the next step will add to the region that has these doorways.
pub simd fn Gas.change_through(self, doorways: [Doorway]) -> Int {
  doorways.sum(doorway => doorway.change(@word(doorway.way, doorway.at)))
}

// At the sides, this only keeps track of the particles that are about to move in.
pub simd fn Gas.step(edit self, draw: Draw, vents: [Vent], edit traffic: Traffic) {
  left = sweep(edit @blocks, 0, @turn, @terrain, draw.coins, draw.inflow)
  traffic.let_out += left - draw.inflow_count
  @turn = 1 - @turn
  for vent in vents {
    var fresh = [u64(0); direction_count]
    for way in 0..direction_count {
      fresh[way] = draw.fresh[vent.fresh / lanes][way][vent.fresh % lanes]
    }

    gained = @blocks[@margin + vent.at / lanes].refill(@turn, vent.at % lanes, vent.sites, fresh)
    if vent.is_jet { traffic.blown_in += gained } else { traffic.let_out -= gained }
  }
}
