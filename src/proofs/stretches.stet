// How the step of a stretch is made up of its blocks' steps.
part of ledger

// A window on one block.
pub spec fn Window.only(self, block: Block, number: Int) -> Window {
  Window { layout: @layout, blocks: [block], origin: number }
}

// Whether one of the gas's blocks became `after` in a step, while `left` particles left it by the
// sides.
pub spec fn is_block_step(
  gas: Window,
  after: Block,
  number: Int,
  turn: Turn,
  inflow: [u64],
  left: Int,
) -> Bool {
  opaque
  gas.only(after, number).count(1 - turn, number, number + 1)
    == gas.count(turn, number, number + 1)
      + gas.crossing(turn, inflow, number)
      - gas.crossing(turn, inflow, number + 1)
      - left
}

pub proof fn block_count_is_lanes(gas: Window, turn: Turn, number: Int) {
  claim gas.count(turn, number, number + 1)
    == over_lanes(k => gas.held_at(turn, number * lanes + k))
}

pub proof fn same_count(a: Window, b: Window, turn: Turn, start: Int, end: Int) {
  require same_moving(a, b, turn, start, end), same_resting(a, b, start, end)
  claim a.count(turn, start, end) == b.count(turn, start, end)

  same_held(a, b, turn, start, end, end * lanes)
}

pub proof fn count_splits(gas: Window, turn: Turn, start: Int, middle: Int, end: Int) {
  require start <= middle <= end
  claim gas.count(turn, start, end) == gas.count(turn, start, middle) + gas.count(turn, middle, end)
}

pub proof fn count_splits_twice(gas: Window, turn: Turn, start: Int, a: Int, b: Int, end: Int) {
  require start <= a <= b <= end
  claim gas.count(turn, start, end)
    == gas.count(turn, start, a) + gas.count(turn, a, b) + gas.count(turn, b, end)
}

pub proof fn empty_step(gas: Window, start: Int, turn: Turn, inflow: [u64]) {
  claim is_step(gas, gas, Stretch { start, end: start, turn, inflow }, 0)
}

pub proof fn step_grows(
  before: Window,
  now: Window,
  after: Window,
  stretch: Stretch,
  gained: Int,
  left: Int,
) {
  spec end = stretch.end

  require stretch.start <= end,
    is_step(before, now, stretch, gained),
    same_outside(now, after, end, end + 1)
  require after.block(end).moving[stretch.turn] == now.block(end).moving[stretch.turn]
  require is_block_step(now, after.block(end), end, stretch.turn, stretch.inflow, left)

  claim is_step(before, after, Stretch { ..stretch, end: end + 1 }, gained - left)

  (start, turn) = (stretch.start, stretch.turn)
  same_flux(before, now, turn, end)
  same_flux(before, now, turn, end + 1)
  same_count(before, now, turn, end, end + 1)
  same_count(now, after, 1 - turn, start, end)
  same_count(now.only(after.block(end), end), after, 1 - turn, end, end + 1)
  count_splits(before, turn, start, end, end + 1)
}

// The blocks within reach of a stretch.
pub spec fn is_reach_of(part: Window, whole: Window, stretch: Stretch) -> Bool {
  reach = whole.layout.row_words / lanes + 1
  (first, end) = (stretch.start - whole.origin - reach, stretch.end - whole.origin + reach)
  part.layout == whole.layout
    and part.origin == stretch.start - reach
    and stretch.start <= stretch.end
    and 0 <= first
    and end <= whole.blocks.size
    and part.blocks == whole.blocks[first..end]
}

pub proof fn step_of_part(
  before: Window,
  after: Window,
  part_before: Window,
  part_after: Window,
  stretch: Stretch,
  gained: Int,
) {
  spec reach = before.layout.row_words / lanes + 1

  require is_reach_of(part_before, before, stretch), is_reach_of(part_after, after, stretch)
  require same_outside(before, after, stretch.start - reach, stretch.end + reach)
  require is_step(part_before, part_after, stretch, gained)

  claim is_step(before, after, stretch, gained)

  (start, end, turn) = (stretch.start, stretch.end, stretch.turn)

  same_flux(before, part_before, turn, start)
  same_flux(before, part_before, turn, end)
  same_count(before, part_before, turn, start, end)
  same_count(after, part_after, 1 - turn, start, end)
}

// Beyond the ends of the lattice there are no particles, and none cross.
pub proof fn no_count_outside(gas: Window, turn: Turn, start: Int, end: Int) {
  require end <= 0 or start >= gas.layout.blocks or end <= start
  claim gas.count(turn, start, end) == 0

  none_held(gas, turn, start * lanes, end * lanes)
}

proof fn none_held(gas: Window, turn: Turn, first: Int, end: Int) {
  require end <= 0 or first >= gas.layout.blocks * lanes or end <= first
  decreases end - first
  claim gas.held(turn, first, end) == 0

  if first < end {
    none_held(gas, turn, first, end - 1)
    nothing_outside(gas, turn, end - 1)
  }
}

pub proof fn crossing_outside(gas: Window, turn: Turn, inflow: [u64], cut: Int) {
  claim if cut <= 0 { gas.crossing(turn, inflow, cut) == 0 }
  claim if cut >= gas.layout.blocks {
    gas.crossing(turn, inflow, cut) == -entered(gas.layout, inflow, gas.layout.blocks * lanes)
  }

  entered_outside(gas.layout, inflow, cut * lanes)
  if cut <= 0 or cut >= gas.layout.blocks { no_flux_outside(gas, turn, cut * lanes) }
}

pub spec fn Stretch.clamped(self, blocks: Size) -> Stretch {
  Stretch { ..self, start: min(max(@start, 0), blocks), end: min(max(@end, 0), blocks) }
}

proof fn clamped_count(gas: Window, turn: Turn, stretch: Stretch) {
  require stretch.start <= stretch.end

  spec inside = stretch.clamped(gas.layout.blocks)
  claim gas.count(turn, stretch.start, stretch.end) == gas.count(turn, inside.start, inside.end)

  if stretch.end <= 0 or stretch.start >= gas.layout.blocks {
    no_count_outside(gas, turn, stretch.start, stretch.end)
  } else {
    count_splits_twice(gas, turn, stretch.start, inside.start, inside.end, stretch.end)
  }
}

// So stepping the part of a stretch that's in the lattice is as good as stepping all of it.
pub proof fn clamped_step(before: Window, after: Window, stretch: Stretch, gained: Int) {
  spec inside = stretch.clamped(before.layout.blocks)

  require stretch.start <= stretch.end, is_step(before, after, inside, gained)

  claim is_step(before, after, stretch, gained)

  clamped_count(before, stretch.turn, stretch)
  crossing_outside(before, stretch.turn, stretch.inflow, stretch.start)
  crossing_outside(before, stretch.turn, stretch.inflow, stretch.end)
  crossing_outside(before, stretch.turn, stretch.inflow, inside.start)
}
