// The packed gas: a bit plane for each direction, cut into blocks.
import cpu/simd512
import ./collision { direction_count, moving_count }
import ./crew { Crew, Outcome, Setting }
import ./dice { Dice }
import ./dealer { Dealer, Deck }
import ./grid { Grid, Patch, Side, bit_is_in_a_block, bits_below, has_bit, word_of }
import ./ledger {
  Window, air_is_held_or_idle, idle_in_lane, idle_of_block, refill_is_counted, vacuum_is_empty,
  words_of_block,
}
import ./row { empty_row, lanes }
import ./sides { Sides }
import ./sweep { Block, Turn, in_lane, keeps_out, refill_keeps_out, window }
import ./terrain { Terrain }
import ./tiling { Tiling }

// A list of words for each Direction.
pub type Planes = [List<u64>; direction_count]

// `blocks` starts with `spare_blocks` empty ones.
pub type Gas {
  pub readonly grid: Grid,
  pub readonly terrain: Terrain,
  pub readonly spare_blocks: Size,
  blocks: List<Block>,
  turn: Turn = 0,
}
  claim @grid == @terrain.grid and @spare_blocks + @grid.block_count() <= @blocks.size
  claim keeps_out(@blocks, @terrain.walls, -@spare_blocks)

// No particle is ever in a wall, which is any site that isn't air.
pub proof fn walls_are_empty(gas: Gas, x: Int, y: Int, way: Int) {
  require 0 <= x < gas.grid.width, 0 <= y < gas.grid.height, 0 <= way < direction_count

  spec bit = gas.grid.bit(x, y)
  spec at = bit / 64
  claim if has_bit(gas.word(way, at), bit) { has_bit(word_of(gas.terrain.air, at), bit) }

  walls = word_of(gas.terrain.walls, at)
  prove gas.blocks[gas.spare_blocks + at / lanes].keeps_out(gas.terrain.walls, at / lanes)
  prove gas.word(way, at) & walls == 0
}

spec fn Gas.window(self) -> Window { window(@terrain, @blocks, -@spare_blocks) }

// The number of particles at the sites of air.
pub spec fn Gas.particles(self) -> Int { @window().in_air(@turn, @terrain.air.size) }

// Makes a vacuum.
pub fn Gas.new(take terrain: Terrain, tiling: Tiling) -> Gas {
  require tiling.blocks == terrain.grid.block_count()
  claim result.particles() == 0

  blocks = List.filled((tiling.tiles() + 1) * tiling.half, Block {})
  proof vacuum_is_empty(window(terrain, blocks, -tiling.half), 0, terrain.air.size)
  Gas { grid: terrain.grid, terrain, spare_blocks: tiling.half, blocks }
}

pub fn empty_planes(word_count: Size) -> Planes {
  plane = List.filled(word_count, u64(0))
  [plane, plane, plane, plane, plane, plane, plane]
}

inline fn Gas.word(self, way: Int, at: Int) -> u64 {
  @blocks[@spare_blocks + at / lanes].word(@turn, way, at % lanes)
}

pub simd fn Gas.particle_count(self) -> Int {
  claim result == @particles()

  var count = 0
  for at, air in @terrain.air { count += @count_within(at, air) }

  count
}

inline fn Gas.count_within(self, at: Size, sites: u64) -> Int {
  claim result == @window().within(@turn, at, sites)

  var count = 0
  for way in 0..direction_count { count += (@word(way, at) & sites).count_ones() }
  count
}

// Counts the particles that a step loses track of, since they're at the sides and aren't about to
// move in.
simd fn Gas.idle_count(self, sides: Sides) -> Int {
  proved require sides.layout == @terrain.layout
  claim @particles() == @window().count(@turn, 0, @terrain.layout.blocks) + result

  [east, northeast, northwest, west, southwest, southeast] =
    sides.inward else panic("there are six ways to move")
  var count = 0
  for k, word in sides.edges {
    invariant count == @window().idle(@turn, sides.edges, k)

    inward = [east[k], northeast[k], northwest[k], west[k], southwest[k], southeast[k]]
    count += @idle_in_word(word.at, sides.sites[k], inward)
  }

  proof air_is_held_or_idle(@window(), @turn, sides.edges, @terrain.air.size)
  count
}

inline fn Gas.idle_in_word(self, at: Size, sites: u64, inward: [u64; moving_count]) -> Int {
  proved require sites == @terrain.layout.sides_at(at)
  proved require every way in 0..moving_count { inward[way] == @terrain.layout.entries_at(way, at) }
  claim result == @window().idle_at(@turn, at)

  (block, lane) = (@blocks[@spare_blocks + at / lanes], at % lanes)
  var count = (block.rest[lane] & sites).count_ones()
  for way in 0..moving_count {
    count += (block.moving[@turn][way][lane] & sites & ~inward[way]).count_ones()
  }

  proof idle_of_block(@window(), @turn, at / lanes, lane, inward)
  count
}

// Counts a patch's particles in each Direction.
pub simd fn Gas.census(self, patch: Patch) -> [Int; direction_count] {
  var counts = [0; direction_count]
  for word in patch {
    for way in 0..direction_count {
      counts[way] += (@word(way, word.at) & word.sites).count_ones()
    }
  }

  counts
}

// Counts each Direction's particles in eight rectangles that stand side by side, one in each lane.
// Any part of one that's beyond the right of the grid is left out.
pub simd fn Gas.census_across(
  self,
  left: Size,
  top: Size,
  width: Side,
  height: Size,
) -> [[Int; lanes]; direction_count] {
  simd512.enable()
  var counts = [[0; lanes]; direction_count], bounds = [0; lanes + 1]
  for k, edit bound in bounds { bound = min(k * width, @grid.width - left) }
  for y in top..top + height {
    first = @grid.bit(left, y)
    for at in first / 64..(first + bounds[lanes]).ceil_div(64) {
      var masks = empty_row
      for k in 0..lanes {
        masks[k] =
          bits_below(first - 64 * at + bounds[k + 1]) & ~bits_below(first - 64 * at + bounds[k])
      }

      for way in 0..direction_count {
        word = @word(way, at)
        for k in 0..lanes { counts[way][k] += (word & masks[k]).count_ones() }
      }
    }
  }

  counts
}

// Replaces the particles at a patch's sites, apart from any that are wall. `fresh` has a word for
// each of the patch's. Returns how many particles the gas gained, which may be negative.
pub simd fn Gas.refill(edit self, patch: Patch, fresh: Planes) -> Int {
  claim @particles() == (old self).particles() + result

  var gained = 0
  for k, word in patch {
    invariant keeps_out(@blocks, @terrain.walls, -@spare_blocks)
    invariant window(@terrain, @blocks, -@spare_blocks).in_air(@turn, @terrain.air.size)
      == (old self).particles() + gained

    var sites = [u64(0); direction_count]
    for way in 0..direction_count { sites[way] = fresh[way][k] }
    spec unfilled = window(@terrain, @blocks, -@spare_blocks)
    edit block = @blocks[@spare_blocks + word.at / lanes]
    spec before = block
    open = word.sites & @terrain.air[word.at]
    prove open & word_of(@terrain.walls, word.at) == 0
    more = block.refill(@turn, word.at % lanes, open, sites)
    gained += more
    proof refill_is_counted(
      unfilled,
      window(@terrain, @blocks, -@spare_blocks),
      @turn,
      word.at,
      open,
      more,
    )
    proof refill_keeps_out(
      before,
      block,
      @turn,
      in_lane(word.at % lanes, open),
      @terrain.walls,
      word.at / lanes,
    )
  }

  gained
}

// At the sides, this only keeps track of the particles that are about to move in. It leaves junk in
// the sides' other places, which is tallied as air that has come in.
pub fn Gas.run(
  edit self,
  edit crew: Crew,
  dealer: Dealer,
  deck: Deck,
  edit dice: Dice,
  steps: Size,
) -> Outcome {
  proved require crew.tiling.half == @spare_blocks, crew.tiling.suits(@terrain)
  proved require dealer.suits(@terrain), crew.is_collected()
  claim crew.tiling == old crew.tiling and crew.is_collected()
  claim @particles() == (old self).particles() + result.traffic.blown_in - result.traffic.let_out

  setting = Setting { terrain: @terrain, dealer, deck }
  idle = @idle_count(dealer.sides)
  var outcome = crew.run(edit @blocks, @turn, setting, edit dice, steps)
  @turn = (@turn + steps) % 2
  outcome.traffic.let_out += idle - @idle_count(dealer.sides)
  outcome
}
