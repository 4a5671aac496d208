// Why the sweep's shifts and splices bring each site its neighbor's particle.
part of sweep

spec fn lane_of(low: Row, high: Row, k: Int) -> u64 {
  if 0 <= k < lanes { low[k] } else if lanes <= k < 2 * lanes { high[k - lanes] } else { 0 }
}

spec fn is_pulled(row: Row, low: Row, high: Row, start: Int, bits: Int) -> Bool {
  every k in 0..lanes {
    row[k] == pulled(lane_of(low, high, start + k), lane_of(low, high, start + k + bits), bits)
  }
}

// Whether one direction's arrivals were spliced from block `low` and the next.
spec fn comes_from(
  arrived: Movers,
  way: Int,
  blocks: [Block],
  turn: Turn,
  low: Int,
  start: Int,
) -> Bool {
  opaque
  0 <= way < moving_count
    and 0 <= low < blocks.size - 1
    and is_pulled(
      arrived[way],
      blocks[low].moving[turn][way],
      blocks[low + 1].moving[turn][way],
      start,
      -bits_along(way),
    )
}

spec fn are_arrivals(
  arrived: Movers,
  blocks: [Block],
  at: Int,
  reach: Int,
  extra: Int,
  turn: Turn,
) -> Bool {
  comes_from(arrived, 0, blocks, turn, at - 1, lanes)
    and comes_from(arrived, 1, blocks, turn, at + reach - 1, extra)
    and comes_from(arrived, 2, blocks, turn, at + reach - 1, extra)
    and comes_from(arrived, 3, blocks, turn, at, 0)
    and comes_from(arrived, 4, blocks, turn, at - reach, lanes - extra)
    and comes_from(arrived, 5, blocks, turn, at - reach, lanes - extra)
}

spec fn is_due(gas: Window, turn: Turn, number: Int, way: Int, row: Row) -> Bool {
  opaque
  every k in 0..lanes { row[k] == gas.arriving(turn, way, number * lanes + k) }
}

spec fn are_due(gas: Window, turn: Turn, number: Int, arrived: Movers) -> Bool {
  opaque
  every way in 0..moving_count { is_due(gas, turn, number, way, arrived[way]) }
}

proof fn arrivals_are_due(gas: Window, at: Int, extra: Int, turn: Turn, arrived: Movers) {
  spec reach = gas.layout.row_words / lanes + 1

  require extra == gas.layout.row_words % lanes
  require are_arrivals(arrived, gas.blocks, at, reach, extra, turn)

  claim are_due(gas, turn, gas.origin + at, arrived)

  splice_is_due(gas, at, turn, arrived, 0, at - 1, lanes)
  splice_is_due(gas, at, turn, arrived, 1, at + reach - 1, extra)
  splice_is_due(gas, at, turn, arrived, 2, at + reach - 1, extra)
  splice_is_due(gas, at, turn, arrived, 3, at, 0)
  splice_is_due(gas, at, turn, arrived, 4, at - reach, lanes - extra)
  splice_is_due(gas, at, turn, arrived, 5, at - reach, lanes - extra)
}

proof fn splice_is_due(
  gas: Window,
  at: Int,
  turn: Turn,
  arrived: Movers,
  way: Int,
  low: Int,
  start: Int,
) {
  require 0 <= way < moving_count, comes_from(arrived, way, gas.blocks, turn, low, start)
  require 0 <= start <= lanes, 0 <= start - bits_along(way) <= lanes
  require low * lanes + start == at * lanes - words_along(way, gas.layout.row_words)
  claim is_due(gas, turn, gas.origin + at, way, arrived[way])
}
