// How to count the particles in a tile whose blocks have taken different numbers of steps.
//
// A tile that shrinks leaves a slope at each end, with a stair for each step. A stair's blocks are
// a step behind those above it, so some of their particles have been counted up there already, and
// others are still owed to them. Allowing for those gives a count that only the tally changes.
part of crew

// Half a tile. It's lowest at `foot`, which is its start if it's rising, and otherwise its end.
spec data Slope { batch: Batch, foot: Int, is_rising: Bool, reach: Int, half: Int }

spec fn Slope.suits(self, gas: Window) -> Bool {
  @reach == gas.layout.row_words / lanes + 1 and spread(@reach, @batch.steps) + @reach <= @half
}

// How many blocks a tile shrinks by at each end, in some steps.
spec fn spread(reach: Int, steps: Int) -> Int {
  opaque
  steps * reach
}

proof fn spread_grows(reach: Int, step: Int, steps: Int) {
  require reach > 0, 0 <= step <= steps
  claim spread(reach, 0) == 0 and 0 <= spread(reach, step) <= spread(reach, steps)
  claim spread(reach, step + 1) == spread(reach, step) + reach
  claim step == steps or spread(reach, step + 1) <= spread(reach, steps)
}

// The particles between two distances from the foot.
spec fn Slope.between(self, gas: Window, turn: Turn, near: Int, far: Int) -> Int {
  if @is_rising {
    gas.count(turn, @foot + near, @foot + far)
  } else {
    gas.count(turn, @foot - far, @foot - near)
  }
}

spec fn Slope.stair(self, gas: Window, step: Int) -> Int {
  opaque
  (turn, inflow, near) = (@batch.turn_at(step), @batch.inflow(step), spread(@reach, step))
  owed = if @is_rising {
    -gas.crossing(turn, inflow, @foot + near + @reach)
  } else {
    gas.crossing(turn, inflow, @foot - near - @reach)
  }

  @between(gas, turn, near, near + @reach) + owed
}

spec fn Slope.stairs(self, gas: Window, first: Int, end: Int) -> Int {
  decreases end - first

  if end <= first { 0 } else { @stairs(gas, first, end - 1) + @stair(gas, end - 1) }
}

// The particles from one stair to the top, where the blocks have taken the whole batch.
spec fn Slope.above(self, gas: Window, step: Int) -> Int {
  opaque
  @stairs(gas, step, @batch.steps)
    + @between(gas, @batch.last_turn(), spread(@reach, @batch.steps), @half)
}

spec fn same_blocks(a: Window, b: Window, start: Int, end: Int) -> Bool {
  a.layout == b.layout and every number in start..end { a.block(number) == b.block(number) }
}

spec fn Slope.is_same(self, a: Window, b: Window, near: Int, far: Int) -> Bool {
  if @is_rising {
    same_blocks(a, b, @foot + near, @foot + far)
  } else {
    same_blocks(a, b, @foot - far, @foot - near)
  }
}

proof fn same_stair(slope: Slope, a: Window, b: Window, step: Int) {
  spec far = spread(slope.reach, step) + slope.reach
  spec cut = if slope.is_rising { slope.foot + far } else { slope.foot - far }
  spec start = if slope.is_rising { cut - slope.reach } else { cut }

  require slope.suits(a), same_resting(a, b, start, start + slope.reach)
  require same_moving(a, b, slope.batch.turn_at(step), cut - slope.reach, cut + slope.reach)

  claim slope.stair(a, step) == slope.stair(b, step)

  same_flux(a, b, slope.batch.turn_at(step), cut)
  same_count(a, b, slope.batch.turn_at(step), start, start + slope.reach)
}

proof fn same_stairs(slope: Slope, a: Window, b: Window, first: Int, end: Int) {
  require slope.suits(a), 0 <= first
  require slope.is_same(a, b, spread(slope.reach, first), spread(slope.reach, end) + slope.reach)
  decreases end - first
  claim slope.stairs(a, first, end) == slope.stairs(b, first, end)

  if first < end {
    same_stairs(slope, a, b, first, end - 1)
    same_stair(slope, a, b, end - 1)
  }
}

proof fn same_above(slope: Slope, a: Window, b: Window, step: Int) {
  require slope.suits(a), 0 <= step <= slope.batch.steps
  require slope.is_same(a, b, spread(slope.reach, step), slope.half)
  claim slope.above(a, step) == slope.above(b, step)

  (turn, top) = (slope.batch.last_turn(), spread(slope.reach, slope.batch.steps))
  same_stairs(slope, a, b, step, slope.batch.steps)
  if slope.is_rising {
    same_count(a, b, turn, slope.foot + top, slope.foot + slope.half)
  } else {
    same_count(a, b, turn, slope.foot - slope.half, slope.foot - top)
  }
}

proof fn lowest_stair(slope: Slope, gas: Window, first: Int, end: Int) {
  require first < end
  decreases end - first
  claim slope.stairs(gas, first, end) == slope.stair(gas, first) + slope.stairs(gas, first + 1, end)

  if first + 1 < end { lowest_stair(slope, gas, first, end - 1) }
}

// A tile on its way through a batch.
spec data Tile { batch: Batch, center: Int, is_shrinking: Bool, reach: Int, half: Int }

spec fn Tile.slope(self, is_rising: Bool) -> Slope {
  foot = if not @is_shrinking {
    @center
  } else if is_rising {
    @center - @half
  } else {
    @center + @half
  }

  Slope { batch: @batch, foot, is_rising, reach: @reach, half: @half }
}

// How far from the center the blocks go that have just taken this many steps.
spec fn Tile.radius(self, steps: Int) -> Int {
  if @is_shrinking { @half - spread(@reach, steps) } else { spread(@reach, steps) }
}

spec fn Tile.stretch(self, step: Int) -> Stretch {
  Stretch {
    start: @center - @radius(step + 1),
    end: @center + @radius(step + 1),
    turn: @batch.turn_at(step),
    inflow: @batch.inflow(step),
  }
}

spec fn Tile.flank(self, gas: Window, is_rising: Bool, steps: Int) -> Int {
  if @is_shrinking {
    @slope(is_rising).stairs(gas, 0, steps)
  } else {
    @slope(is_rising).above(gas, steps)
  }
}

// The tile's particles, when it has taken some of the batch's steps.
spec fn Tile.count(self, gas: Window, steps: Int) -> Int {
  opaque
  gas.count(@batch.turn_at(steps), @center - @radius(steps), @center + @radius(steps))
    + @flank(gas, true, steps)
    + @flank(gas, false, steps)
}

proof fn flank_steps(
  tile: Tile,
  before: Window,
  after: Window,
  step: Int,
  gained: Int,
  is_rising: Bool,
) {
  spec slope = tile.slope(is_rising)

  require slope.suits(before),
    0 <= step < tile.batch.steps,
    is_step(before, after, tile.stretch(step), gained)

  claim tile.flank(after, is_rising, step + 1) - tile.flank(before, is_rising, step)
    == if tile.is_shrinking { slope.stair(before, step) } else { -slope.stair(before, step) }

  if tile.is_shrinking {
    same_stairs(slope, before, after, 0, step)
    same_stair(slope, before, after, step)
  } else {
    same_above(slope, before, after, step + 1)
    lowest_stair(slope, before, step, tile.batch.steps)
  }
}

proof fn tile_steps(tile: Tile, before: Window, after: Window, step: Int, gained: Int) {
  require tile.slope(true).suits(before), 0 <= step < tile.batch.steps
  require is_step(before, after, tile.stretch(step).clamped(before.layout.blocks), gained)
  claim tile.count(after, step + 1) == tile.count(before, step) + gained

  clamped_step(before, after, tile.stretch(step), gained)
  flank_steps(tile, before, after, step, gained, true)
  flank_steps(tile, before, after, step, gained, false)
  (near, far) =
    (min(tile.radius(step), tile.radius(step + 1)), max(tile.radius(step), tile.radius(step + 1)))
  count_splits_twice(
    before,
    tile.batch.turn_at(step),
    tile.center - far,
    tile.center - near,
    tile.center + near,
    tile.center + far,
  )
}

spec fn Batch.tile(self, tiling: Tiling, tile: Int, is_shrinking: Bool) -> Tile {
  Tile {
    batch: self,
    center: tile * tiling.half,
    is_shrinking,
    reach: tiling.reach,
    half: tiling.half,
  }
}

proof fn batch_fits(tiling: Tiling, steps: Int) {
  require 0 <= steps <= tiling.steps
  claim spread(tiling.reach, steps) + tiling.reach <= tiling.half
}

proof fn stretch_is_the_tiles(
  batch: Batch,
  tiling: Tiling,
  tile: Int,
  is_shrinking: Bool,
  step: Int,
  start: Int,
  end: Int,
) {
  spec inside = batch.tile(tiling, tile, is_shrinking).stretch(step).clamped(tiling.blocks)
  spec slope = (step + 1) * tiling.reach

  require start == min(
    max(
      if is_shrinking { (tile - 1) * tiling.half + slope } else { tile * tiling.half - slope },
      0,
    ),
    tiling.blocks,
  )
  require end == min(
    max(
      if is_shrinking { (tile + 1) * tiling.half - slope } else { tile * tiling.half + slope },
      0,
    ),
    tiling.blocks,
  )

  claim inside.start == start and inside.end == end
}
