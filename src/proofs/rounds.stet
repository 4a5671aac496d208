// How to count the particles between two rounds, when the whole lattice is slopes, and some inflow
// has been tallied that isn't in it yet.
part of crew

// A lattice whose tiles of one parity have shrunk through a batch.
spec data Ridge { batch: Batch, tiling: Tiling, parity: Int }

spec fn Crew.ridge_before(self, round: Int) -> Ridge {
  Ridge { batch: @shrinking, tiling: @tiling, parity: 1 - round % 2 }
}

spec fn Ridge.suits(self, gas: Window) -> Bool {
  0 <= @parity <= 1
    and @batch.steps <= @tiling.steps
    and @tiling.reach == gas.layout.row_words / lanes + 1
    and @tiling.blocks == gas.layout.blocks
}

// The slope between the centers of this tile and the next.
spec fn Ridge.slope(self, tile: Int) -> Slope {
  is_rising = tile.floor_mod(2) != @parity
  foot = tile * @tiling.half + if is_rising { 0 } else { @tiling.half }
  Slope { batch: @batch, foot, is_rising, reach: @tiling.reach, half: @tiling.half }
}

spec fn Ridge.on_slope(self, gas: Window, tile: Int) -> Int {
  opaque
  @slope(tile).above(gas, 0)
}

// The particles between the centers of two tiles.
spec fn Ridge.between(self, gas: Window, first: Int, last: Int) -> Int {
  decreases last - first

  if last <= first { 0 } else { @between(gas, first, last - 1) + @on_slope(gas, last - 1) }
}

// The particles in the inflows of some deals.
spec fn dealt(deals: [Deal], layout: Layout, first: Int, end: Int) -> Int {
  decreases end - first

  if end <= first { return 0 }
  dealt(deals, layout, first, end - 1)
    + entered(layout, inflow_of(deals, end - 1), layout.blocks * lanes)
}

spec fn Batch.dealt(self, layout: Layout) -> Int {
  dealt(@deals, layout, @first_deal, @first_deal + @steps)
}

// All of the lattice's particles. If its last tile has yet to grow, the batch's inflow isn't in the
// slopes' count until it does.
spec fn Ridge.count(self, gas: Window) -> Int {
  opaque
  @between(gas, 0, 2 * @tiling.count) + if @parity == 1 { @batch.dealt(gas.layout) } else { 0 }
}

spec fn uncollected(jobs: [Job]) -> Int { jobs.sum(job => job.traffic.net()) }

proof fn same_dealt(a: [Deal], b: [Deal], layout: Layout, first: Int, end: Int, offset: Int) {
  require every at in first..end { inflow_of(a, at) == inflow_of(b, at + offset) }
  decreases end - first
  claim dealt(a, layout, first, end) == dealt(b, layout, first + offset, end + offset)

  if first < end { same_dealt(a, b, layout, first, end - 1, offset) }
}

proof fn share_is_dealt(
  before: [Deal],
  after: [Deal],
  own: [Deal],
  layout: Layout,
  first: Int,
  start: Int,
) {
  require 0 <= first <= start, start + own.size <= after.size, before.size == after.size
  require after[..start] == before[..start], after[start..start + own.size] == own
  claim dealt(after, layout, first, start + own.size)
    == dealt(before, layout, first, start) + dealt(own, layout, 0, own.size)

  same_dealt(before, after, layout, first, start, 0)
}

proof fn same_between(ridge: Ridge, a: Window, b: Window, first: Int, last: Int) {
  require ridge.suits(a), same_blocks(a, b, first * ridge.tiling.half, last * ridge.tiling.half)
  decreases last - first
  claim ridge.between(a, first, last) == ridge.between(b, first, last)

  if first < last {
    same_between(ridge, a, b, first, last - 1)
    same_above(ridge.slope(last - 1), a, b, 0)
  }
}

proof fn between_splits(ridge: Ridge, gas: Window, first: Int, middle: Int, last: Int) {
  require first <= middle <= last
  decreases last - middle
  claim ridge.between(gas, first, last)
    == ridge.between(gas, first, middle) + ridge.between(gas, middle, last)

  if middle < last { between_splits(ridge, gas, first, middle, last - 1) }
}

// Whether a round leads from one ridge to this one.
spec fn Ridge.follows(self, last: Ridge, gas: Window) -> Bool {
  @suits(gas)
    and last.suits(gas)
    and @tiling == last.tiling
    and @parity == 1 - last.parity
    and @batch.turn == last.batch.last_turn()
}

// A tile grows out of two slopes of one ridge, and shrinks into two of the next.
proof fn tile_turns_over(
  last: Ridge,
  next: Ridge,
  tile: Int,
  before: Window,
  level: Window,
  after: Window,
) {
  require next.follows(last, before), tile.floor_mod(2) == next.parity

  spec growing = last.batch.tile(last.tiling, tile, false)
  spec shrinking = next.batch.tile(next.tiling, tile, true)
  claim growing.count(before, 0) == last.between(before, tile - 1, tile + 1)
  claim shrinking.count(level, 0) == growing.count(level, last.batch.steps)
  claim next.between(after, tile - 1, tile + 1) == shrinking.count(after, next.batch.steps)

  (center, half) = (growing.center, growing.half)
  batch_fits(last.tiling, last.batch.steps)
  batch_fits(next.tiling, next.batch.steps)
  spread_grows(growing.reach, 0, last.batch.steps)
  prove growing.count(before, 0) == last.between(before, tile - 1, tile + 1) by {
    prove last.slope(tile - 1) == growing.slope(false) and last.slope(tile) == growing.slope(true)
  }

  prove shrinking.count(level, 0) == growing.count(level, last.batch.steps) by {
    radius = growing.radius(last.batch.steps)
    count_splits_twice(
      level,
      next.batch.turn,
      center - half,
      center - radius,
      center + radius,
      center + half,
    )
  }

  prove next.between(after, tile - 1, tile + 1) == shrinking.count(after, next.batch.steps) by {
    radius = shrinking.radius(next.batch.steps)
    two_slopes(next, after, tile)
    count_splits(after, next.batch.last_turn(), center - radius, center, center + radius)
  }
}

proof fn two_slopes(ridge: Ridge, gas: Window, tile: Int) {
  claim ridge.between(gas, tile - 1, tile + 1)
    == ridge.slope(tile - 1).above(gas, 0) + ridge.slope(tile).above(gas, 0)
}

// Whether a round's first `done` tiles have turned over, and gained this many particles.
spec fn is_round(
  last: Ridge,
  next: Ridge,
  before: Window,
  now: Window,
  done: Int,
  gained: Int,
) -> Bool {
  opaque
  (first, end) = (next.parity - 1, 2 * done + next.parity - 1)
  same_outside(before, now, before.origin, end * next.tiling.half)
    and next.between(now, first, end) == last.between(before, first, end) + gained
}

proof fn round_starts(last: Ridge, next: Ridge, gas: Window) {
  claim is_round(last, next, gas, gas, 0, 0)
}

// Whether a tile has turned over, in windows on just its own blocks.
spec fn is_turn(
  last: Ridge,
  next: Ridge,
  tile: Int,
  before: Window,
  after: Window,
  gained: Int,
) -> Bool {
  next.between(after, tile - 1, tile + 1) == last.between(before, tile - 1, tile + 1) + gained
}

// Whether an edit of some blocks, from `start` on, was the only change to the whole.
spec fn is_edit(now: Window, after: Window, own: Window, own_after: Window, start: Int) -> Bool {
  end = start + own.blocks.size
  0 <= start
    and end <= now.blocks.size
    and same_outside(now, after, now.origin + start, now.origin + end)
    and own
      == Window { layout: now.layout, blocks: now.blocks[start..end], origin: now.origin + start }
    and own_after == Window { ..own, blocks: after.blocks[start..end] }
}

proof fn round_goes_on(
  last: Ridge,
  next: Ridge,
  before: Window,
  now: Window,
  after: Window,
  own: Window,
  own_after: Window,
  done: Int,
  so_far: Int,
  gained: Int,
) {
  spec tile = 2 * done + next.parity
  spec half = next.tiling.half

  require done >= 0, next.follows(last, before), is_round(last, next, before, now, done, so_far)
  require own.origin == (tile - 1) * half, own.blocks.size == 2 * half
  require is_edit(now, after, own, own_after, own.origin - now.origin),
    is_turn(last, next, tile, own, own_after, gained)

  claim is_round(last, next, before, after, done + 1, so_far + gained)

  same_between(next, now, after, next.parity - 1, tile - 1)
  same_between(next, after, own_after, tile - 1, tile + 1)
  same_between(last, before, own, tile - 1, tile + 1)
  between_splits(next, after, next.parity - 1, tile - 1, tile + 1)
}

// Beyond the ends of the lattice, a slope only has what it owes of the inflow.
proof fn stairs_outside(slope: Slope, gas: Window, steps: Int) {
  spec start = if slope.is_rising { slope.foot } else { slope.foot - slope.half }
  spec inflow =
    dealt(slope.batch.deals, gas.layout, slope.batch.first_deal, slope.batch.first_deal + steps)

  require slope.suits(gas),
    0 <= steps <= slope.batch.steps,
    start + slope.half <= 0 or start >= gas.layout.blocks
  decreases steps

  claim slope.stairs(gas, 0, steps)
    == if start < 0 { 0 } else if slope.is_rising { inflow } else { -inflow }

  if steps > 0 {
    (step, turn) = (steps - 1, slope.batch.turn_at(steps - 1))
    far = spread(slope.reach, step) + slope.reach
    cut = if slope.is_rising { slope.foot + far } else { slope.foot - far }
    stairs_outside(slope, gas, step)
    crossing_outside(gas, turn, slope.batch.inflow(step), cut)
    no_count_outside(gas, turn, cut - slope.reach, cut)
  }
}

proof fn slope_outside(ridge: Ridge, gas: Window, tile: Int) {
  require ridge.suits(gas), tile == -1 or tile == 2 * ridge.tiling.count

  spec inflow = ridge.batch.dealt(gas.layout)
  claim ridge.between(gas, tile, tile + 1)
    == if tile < 0 { 0 } else if ridge.parity == 1 { inflow } else { -inflow }

  (slope, top) = (ridge.slope(tile), spread(ridge.tiling.reach, ridge.batch.steps))
  stairs_outside(slope, gas, ridge.batch.steps)
  if slope.is_rising {} else {
    no_count_outside(gas, ridge.batch.last_turn(), slope.foot - slope.half, slope.foot - top)
  }
}

proof fn round_ends(last: Ridge, next: Ridge, before: Window, after: Window, gained: Int) {
  spec done = next.tiling.count + 1 - next.parity

  require next.follows(last, before), is_round(last, next, before, after, done, gained)

  claim next.count(after) == last.count(before) + gained + next.batch.dealt(before.layout)

  end = 2 * next.tiling.count
  if next.parity == 0 {
    // These tiles overhang the lattice by a slope at each end, and those slopes hold nothing.
    between_splits(last, before, -1, 0, end + 1)
    slope_outside(last, before, -1)
    slope_outside(last, before, end)

    // The same goes for the ridge that they leave.
    between_splits(next, after, -1, 0, end + 1)
    slope_outside(next, after, -1)
    slope_outside(next, after, end)
  }
}

// The spare blocks don't count.
proof fn spare_blocks_are_ignored(ridge: Ridge, whole: Window, skipped: Int) {
  require ridge.suits(whole), 0 <= skipped <= whole.blocks.size, whole.origin + skipped <= 0

  spec part = Window { ..whole, blocks: whole.blocks[skipped..], origin: whole.origin + skipped }
  claim ridge.count(part) == ridge.count(whole)

  same_between(ridge, whole, part, 0, 2 * ridge.tiling.count)
}

// After a batch of no steps, all the blocks are level.
proof fn level_ridge(ridge: Ridge, gas: Window) {
  require ridge.suits(gas), ridge.batch.steps == 0
  claim ridge.count(gas) == gas.count(ridge.batch.turn, 0, gas.layout.blocks)

  end = 2 * ridge.tiling.count * ridge.tiling.half
  level_slopes(ridge, gas, 2 * ridge.tiling.count)
  count_splits(gas, ridge.batch.turn, 0, gas.layout.blocks, end)
  no_count_outside(gas, ridge.batch.turn, gas.layout.blocks, end)
}

proof fn level_slopes(ridge: Ridge, gas: Window, last: Int) {
  require ridge.suits(gas), ridge.batch.steps == 0, last >= 0
  decreases last
  claim ridge.between(gas, 0, last) == gas.count(ridge.batch.turn, 0, last * ridge.tiling.half)

  if last > 0 {
    level_slopes(ridge, gas, last - 1)
    spread_grows(ridge.tiling.reach, 0, 0)
    count_splits(gas, ridge.batch.turn, 0, (last - 1) * ridge.tiling.half, last * ridge.tiling.half)
    unfold ridge.on_slope(gas, last - 1)
  }
}
