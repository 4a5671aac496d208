// A refill counts the change in all of a block's bits. That's the change in its particles, since it
// leaves the junk alone.
part of ledger

// Whether one block's air was replaced at these sites, and `gained` is the change in its ones.
pub spec fn is_refill(
  before: Window,
  after: Window,
  turn: Turn,
  number: Int,
  sites: Row,
  gained: Int,
) -> Bool {
  same_outside(before, after, number, number + 1)
    and differs_within(before.block(number), after.block(number), turn, sites)
    and after.block(number).particles(turn) == before.block(number).particles(turn) + gained
}

spec fn lane_gain(before: Window, after: Window, turn: Turn, number: Int, k: Int) -> Int {
  opaque
  after.block(number).lane_particles(turn, k) - before.block(number).lane_particles(turn, k)
}

proof fn gains_add_up(before: Window, after: Window, turn: Turn, number: Int) {
  claim over_lanes(k => lane_gain(before, after, turn, number, k))
    == after.block(number).particles(turn) - before.block(number).particles(turn)
}

proof fn change_is_within(before: u64, after: u64, sites: u64, mask: u64) {
  require (before ^ after) & ~sites == 0, sites & ~mask == 0
  claim (after & mask).count_ones() - (before & mask).count_ones()
    == after.count_ones() - before.count_ones()

  prove after & ~mask == before & ~mask by bits
}

proof fn words_differ_within(
  before: Window,
  after: Window,
  turn: Turn,
  number: Int,
  sites: Row,
  k: Int,
) {
  require 0 <= k < lanes, differs_within(before.block(number), after.block(number), turn, sites)

  spec at = number * lanes + k
  claim (before.resting(at) ^ after.resting(at)) & ~sites[k] == 0
  claim every way in 0..moving_count {
    (before.moving(turn, way, at) ^ after.moving(turn, way, at)) & ~sites[k] == 0
  }

  claim lane_gain(before, after, turn, number, k)
    == after.resting(at).count_ones()
      - before.resting(at).count_ones()
      + over_ways(
        way => after.moving(turn, way, at).count_ones() - before.moving(turn, way, at).count_ones()
      )

  words_of_block(before, turn, number, k)
  words_of_block(after, turn, number, k)
}

pub proof fn words_of_block(gas: Window, turn: Turn, number: Int, k: Int) {
  require 0 <= k < lanes
  claim gas.resting(number * lanes + k) == gas.block(number).rest[k]
  claim every way in 0..moving_count {
    gas.moving(turn, way, number * lanes + k) == gas.block(number).moving[turn][way][k]
  }
}

proof fn air_gains(
  before: Window,
  after: Window,
  turn: Turn,
  number: Int,
  sites: Row,
  k: Int,
  air: u64,
) {
  require 0 <= k < lanes, differs_within(before.block(number), after.block(number), turn, sites)
  require sites[k] & ~air == 0

  spec at = number * lanes + k
  claim after.within(turn, at, air)
    == before.within(turn, at, air) + lane_gain(before, after, turn, number, k)

  words_differ_within(before, after, turn, number, sites, k)
  change_is_within(before.resting(at), after.resting(at), sites[k], air)
  prove every way in 0..moving_count {
    (was, now) = (before.moving(turn, way, at), after.moving(turn, way, at))
    (now & air).count_ones() - (was & air).count_ones() == now.count_ones() - was.count_ones()
  } by {
    change_is_within(before.moving(turn, way, at), after.moving(turn, way, at), sites[k], air)
  }
}

spec fn gain_before(before: Window, after: Window, turn: Turn, number: Int, end: Int) -> Int {
  if end <= 0 {
    0
  } else {
    gain_before(before, after, turn, number, end - 1)
      + lane_gain(before, after, turn, number, end - 1)
  }
}

proof fn air_gains_before(
  before: Window,
  after: Window,
  turn: Turn,
  number: Int,
  sites: Row,
  end: Int,
) {
  require number >= 0, same_outside(before, after, number, number + 1)
  require differs_within(before.block(number), after.block(number), turn, sites)
  require every k in 0..lanes {
    sites[k] & ~word_of(before.layout.air, number * lanes + k) == 0
  }

  decreases end
  claim after.in_air(turn, end)
    == before.in_air(turn, end)
      + gain_before(before, after, turn, number, min(end - number * lanes, lanes))

  if end > 0 {
    (at, air) = (end - 1, word_of(before.layout.air, end - 1))
    air_gains_before(before, after, turn, number, sites, at)
    if at / lanes == number {
      air_gains(before, after, turn, number, sites, at % lanes, air)
    } else {
      prove after.block(at / lanes) == before.block(at / lanes)
      words_of_block(before, turn, at / lanes, at % lanes)
      words_of_block(after, turn, at / lanes, at % lanes)
    }
  }
}

pub proof fn refill_is_counted(
  before: Window,
  after: Window,
  turn: Turn,
  at: Int,
  sites: u64,
  gained: Int,
) {
  require 0 <= at < before.layout.air.size, sites & ~before.layout.air[at] == 0
  require is_refill(before, after, turn, at / lanes, in_lane(at % lanes, sites), gained)
  claim after.in_air(turn, before.layout.air.size)
    == before.in_air(turn, before.layout.air.size) + gained

  air_gains_before(
    before,
    after,
    turn,
    at / lanes,
    in_lane(at % lanes, sites),
    before.layout.air.size,
  )
  gains_add_up(before, after, turn, at / lanes)
  unfold gain_before(before, after, turn, at / lanes, lanes) 9
}

proof fn held_gains(before: Window, after: Window, turn: Turn, number: Int, sites: Row, k: Int) {
  require 0 <= k < lanes, differs_within(before.block(number), after.block(number), turn, sites)
  require after.layout == before.layout, is_inner(sites, before.layout, number)

  spec at = number * lanes + k
  claim after.held_at(turn, at)
    == before.held_at(turn, at) + lane_gain(before, after, turn, number, k)

  inner = before.layout.inner_at(at)
  words_differ_within(before, after, turn, number, sites, k)
  change_is_within(before.resting(at), after.resting(at), sites[k], inner)
  prove every way in 0..moving_count {
    after.held_going(turn, way, at) - before.held_going(turn, way, at)
      == after.moving(turn, way, at).count_ones() - before.moving(turn, way, at).count_ones()
  } by {
    change_is_within(
      before.moving(turn, way, at),
      after.moving(turn, way, at),
      sites[k],
      inner | before.layout.passages_at(way, at),
    )
  }
}

pub proof fn vent_is_counted(
  before: Window,
  now: Window,
  after: Window,
  stretch: Stretch,
  so_far: Int,
  number: Int,
  sites: Row,
  gained: Int,
) {
  require is_step(before, now, stretch, so_far), stretch.start <= number < stretch.end
  require is_refill(now, after, 1 - stretch.turn, number, sites, gained),
    is_inner(sites, now.layout, number)
  claim is_step(before, after, stretch, so_far + gained)

  (start, end, turn) = (stretch.start, stretch.end, 1 - stretch.turn)
  prove after.count(turn, number, number + 1) == now.count(turn, number, number + 1) + gained by {
    prove every k in 0..lanes {
      after.held_at(turn, number * lanes + k)
        == now.held_at(turn, number * lanes + k) + lane_gain(now, after, turn, number, k)
    } by {
      held_gains(now, after, turn, number, sites, k)
    }

    gains_add_up(now, after, turn, number)
    block_count_is_lanes(now, turn, number)
    block_count_is_lanes(after, turn, number)
  }

  same_count(now, after, turn, start, number)
  same_count(now, after, turn, number + 1, end)
  count_splits_twice(now, turn, start, number, number + 1, end)
  count_splits_twice(after, turn, start, number, number + 1, end)
}

pub proof fn vacuum_is_empty(gas: Window, turn: Turn, end: Int) {
  require every block in gas.blocks { block == Block {} }
  decreases end
  claim gas.in_air(turn, end) == 0

  if end > 0 {
    at = end - 1
    vacuum_is_empty(gas, turn, at)
    words_of_block(gas, turn, at / lanes, at % lanes)
  }
}
