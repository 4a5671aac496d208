// The packed gas: a bit plane for each direction, cut into blocks.
import cpu/simd512
import ./collision { direction_count }
import ./crew { Crew, Outcome, Setting }
import ./dice { Dice }
import ./grid { Grid, Patch, Plane, Side, bits_below }
import ./row { empty_row, lanes }
import ./sweep { Block, Turn }
import ./tiling { Tiling }

// A list of words for each Direction.
pub type Planes = [List<u64>; direction_count]

// `air` has the sites that aren't wall. `blocks` starts with a `margin` of empty ones.
pub type Gas {
  pub readonly grid: Grid,
  air: Plane,
  margin: Size,
  blocks: List<Block>,
  turn: Turn = 0,
}
  // No particle is ever in a wall.
  tested claim every y in 0..@grid.height { @row_is_in_air(y) }

spec fn Gas.row_is_in_air(self, y: Int) -> Bool {
  (first, end) = (@grid.bit(0, y), @grid.bit(0, y) + @grid.width)
  every at in first / 64..end.ceil_div(64) {
    walls = ~@air[at] & bits_below(end - 64 * at) & ~bits_below(first - 64 * at)
    walls == 0 or every way in 0..direction_count { @word(way, at) & walls == 0 }
  }
}

spec fn total(blocks: [Block], turn: Turn) -> Int { blocks.sum(block => block.particles(turn)) }

// Makes a vacuum.
pub fn Gas.new(grid: Grid, take air: Plane, tiling: Tiling) -> Gas {
  require air.size == grid.word_count(), tiling.blocks == grid.block_count()

  blocks = List.filled((tiling.tiles() + 1) * tiling.half, Block {})
  Gas { grid, air, margin: tiling.half, blocks }
}

pub fn empty_planes(word_count: Size) -> Planes {
  plane = List.filled(word_count, u64(0))
  [plane, plane, plane, plane, plane, plane, plane]
}

inline fn Gas.word(self, way: Int, at: Int) -> u64 {
  @blocks[@margin + at / lanes].word(@turn, way, at % lanes)
}

pub simd fn Gas.particle_count(self) -> Int {
  var count = 0
  for at, air in @air {
    for way in 0..direction_count { count += (@word(way, at) & air).count_ones() }
  }

  count
}

// The particles in each of a patch's words.
pub fn Gas.words(self, patch: Patch) -> Planes {
  var planes = empty_planes(patch.size)
  for way, edit words in planes {
    for k, word in patch { words[k] = @word(way, word.at) }
  }

  planes
}

// Counts a patch's particles in each Direction.
pub simd fn Gas.census(self, patch: Patch) -> [Int; direction_count] {
  var counts = [0; direction_count]
  for word in patch {
    for way in 0..direction_count {
      counts[way] += (@word(way, word.at) & word.sites).count_ones()
    }
  }

  counts
}

// Counts each Direction's particles in eight rectangles that stand side by side, one in each lane.
// Any part of one that's beyond the right of the grid is left out.
pub simd fn Gas.census_across(
  self,
  left: Size,
  top: Size,
  width: Side,
  height: Size,
) -> [[Int; lanes]; direction_count] {
  simd512.enable()
  var counts = [[0; lanes]; direction_count], bounds = [0; lanes + 1]
  for k, edit bound in bounds { bound = min(k * width, @grid.width - left) }
  for y in top..top + height {
    first = @grid.bit(left, y)
    for at in first / 64..(first + bounds[lanes]).ceil_div(64) {
      var masks = empty_row
      for k in 0..lanes {
        masks[k] =
          bits_below(first - 64 * at + bounds[k + 1]) & ~bits_below(first - 64 * at + bounds[k])
      }

      for way in 0..direction_count {
        word = @word(way, at)
        for k in 0..lanes { counts[way][k] += (word & masks[k]).count_ones() }
      }
    }
  }

  counts
}

// Replaces the particles at a patch's sites, apart from any that are wall. `fresh` has a word for
// each of the patch's. Returns how many particles the gas gained, which may be negative.
pub simd fn Gas.refill(edit self, patch: Patch, fresh: Planes) -> Int {
  claim total(@blocks, @turn) == total(old @blocks, @turn) + result

  var gained = 0
  for k, word in patch {
    var sites = [u64(0); direction_count]
    for way in 0..direction_count { sites[way] = fresh[way][k] }
    edit block = @blocks[@margin + word.at / lanes]
    gained += block.refill(@turn, word.at % lanes, word.sites & @air[word.at], sites)
  }

  gained
}

// At the sides, this only keeps track of the particles that are about to move in.
pub fn Gas.run(
  edit self,
  edit crew: Crew,
  setting: Setting,
  edit dice: Dice,
  steps: Size,
) -> Outcome {
  outcome = crew.run(edit @blocks, @turn, setting, edit dice, steps)
  @turn = (@turn + steps) % 2
  outcome
}
