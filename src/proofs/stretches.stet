// How the step of a stretch is made up of its blocks' steps.
part of ledger

// A window on one block.
pub spec fn Window.only(self, block: Block, number: Int) -> Window {
  Window { layout: @layout, blocks: [block], origin: number }
}

// Whether one of the gas's blocks became `after` in a step, while `left` particles left it by the
// sides.
pub spec fn is_block_step(
  gas: Window,
  after: Block,
  number: Int,
  turn: Turn,
  inflow: [u64],
  left: Int,
) -> Bool {
  opaque
  gas.only(after, number).count(1 - turn, number, number + 1)
    == gas.count(turn, number, number + 1)
      + gas.crossing(turn, inflow, number)
      - gas.crossing(turn, inflow, number + 1)
      - left
}

pub proof fn block_count_is_lanes(gas: Window, turn: Turn, number: Int) {
  claim gas.count(turn, number, number + 1)
    == over_lanes(k => gas.held_at(turn, number * lanes + k))

  unfold gas.held(turn, number * lanes, (number + 1) * lanes) 9
}

pub proof fn same_count(a: Window, b: Window, turn: Turn, start: Int, end: Int) {
  require same_moving(a, b, turn, start, end), same_resting(a, b, start, end)
  claim a.count(turn, start, end) == b.count(turn, start, end)

  same_held(a, b, turn, start, end, end * lanes)
}

pub proof fn count_splits(gas: Window, turn: Turn, start: Int, middle: Int, end: Int) {
  require start <= middle <= end
  claim gas.count(turn, start, end) == gas.count(turn, start, middle) + gas.count(turn, middle, end)

  held_splits(gas, turn, start * lanes, middle * lanes, end * lanes)
}

pub proof fn empty_step(gas: Window, start: Int, turn: Turn, inflow: [u64]) {
  claim is_step(gas, gas, Stretch { start, end: start, turn, inflow }, 0)

  unfold is_step(gas, gas, Stretch { start, end: start, turn, inflow }, 0)
}

pub proof fn step_grows(
  before: Window,
  now: Window,
  after: Window,
  stretch: Stretch,
  gained: Int,
  left: Int,
) {
  spec end = stretch.end

  require stretch.start <= end,
    is_step(before, now, stretch, gained),
    same_outside(now, after, end, end + 1)
  require after.block(end).moving[stretch.turn] == now.block(end).moving[stretch.turn]
  require is_block_step(now, after.block(end), end, stretch.turn, stretch.inflow, left)

  claim is_step(before, after, Stretch { ..stretch, end: end + 1 }, gained - left)

  (start, turn) = (stretch.start, stretch.turn)
  unfold is_step(before, now, stretch, gained)
  unfold is_block_step(now, after.block(end), end, turn, stretch.inflow, left)
  same_flux(before, now, turn, end)
  same_flux(before, now, turn, end + 1)
  same_count(before, now, turn, end, end + 1)
  same_count(now, after, 1 - turn, start, end)
  same_count(now.only(after.block(end), end), after, 1 - turn, end, end + 1)
  count_splits(before, turn, start, end, end + 1)
  count_splits(after, 1 - turn, start, end, end + 1)
  unfold is_step(before, after, Stretch { ..stretch, end: end + 1 }, gained - left)
}
