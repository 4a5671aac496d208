// How the work is cut up, so that cores can each take many steps without waiting for one another.
//
// Steps are taken in batches, and blocks are cut into tiles. A tile can be stepped alone, so long
// as it shrinks by the grid's reach at each end with every step. That leaves a growing gap between
// neighbors. The next round's tiles are centered on those gaps, so each first fills one in, and
// then shrinks through the next batch.
//
//      step  \  0  /\  2  /\  4  /     Tiles are numbered by their centers, in half tiles.
//        ^    \   /  \   /  \   /      Here the odd ones shrink through a batch,
//        |     \ /  1 \ /  3 \ /       and the even ones then grow through it.
//               ------ blocks --->
//
// No block is stepped twice, and a tile stays in its core's fastest cache.
import ./grid { Grid }
import ./terrain { Terrain }

// A tile of about this many blocks fits that cache.
const usual_half = 38

// Cores meet after each batch, which would cost too much if it were shorter than this. A longer one
// than the most would only need more room for its deals.
const fewest_steps = 32
const most_steps = 36

// A lattice of fewer blocks is quicker on one core.
const fewest_to_share = 48

// A round has `count` tiles of two halves, or one more if the first and last are cut in half by the
// ends of the lattice. `steps` is the most in a batch.
pub data Tiling { blocks: Size, reach: Size, count: Size, half: Size, steps: Size }
  where 0 < count, 0 < steps, reach * (steps + 1) <= half, blocks <= 2 * count * half

// The usual count is a multiple of four, to be shared evenly by two cores or four.
pub fn Tiling.new(grid: Grid, chosen_count: Size? = none) -> Tiling {
  (blocks, reach) = (grid.block_count(), grid.reach())
  fours = max((blocks / max(usual_half, reach * (fewest_steps + 1)) + 4) / 8, 1)
  count = chosen_count else (if blocks < fewest_to_share { 1 } else { 4 * fours })
  least_half = reach * (if count == 1 { most_steps + 1 } else { 2 })
  half = max(blocks.ceil_div(2 * count), least_half)
  Tiling { blocks, reach, count, half, steps: min(half / reach - 1, most_steps) }
}

// Shortens the batches if their deals would take too much memory, as they would for a drawing
// that's mostly jets. A batch may always have a small lattice's worth, and otherwise a sixth of the
// gas's.
pub fn Tiling.with_deals_of(self, rows: Size) -> Tiling {
  require rows > 0

  room = max(12_000, 2 * @blocks)
  Tiling { ..self, steps: min(@steps, max(room / rows, 2)) }
}

pub spec fn Tiling.suits(self, terrain: Terrain) -> Bool {
  @reach == terrain.reach() and @blocks == terrain.layout.blocks
}

// How many tiles have a share of each step.
pub fn Tiling.tiles(self) -> Size { 2 * @count + 1 }

// The first block that a tile sweeps in a step of a batch. It stops where the next tile starts.
pub inline fn Tiling.start(self, tile: Int, step: Int, is_shrinking: Bool) -> Size {
  slope = (step + 1) * @reach
  start = if is_shrinking { (tile - 1) * @half + slope } else { tile * @half - slope }
  start.clamp(0, @blocks)
}

// The blocks that a tile sweeps in a step of a batch, as their start and end.
pub inline fn Tiling.stretch(self, tile: Int, step: Int, is_shrinking: Bool) -> (Size, Size) {
  (@start(tile, step, is_shrinking), @start(tile + 1, step, not is_shrinking))
}
