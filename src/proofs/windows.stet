// A count only depends on some of the blocks, so it's the same in any window that has those.
part of ledger

// The flux between two blocks only depends on those that are within reach.
pub proof fn same_flux(a: Window, b: Window, turn: Turn, cut: Int) {
  spec reach = a.layout.row_words / lanes + 1

  require same_moving(a, b, turn, cut - reach, cut + reach)

  claim a.flux(turn, cut * lanes) == b.flux(turn, cut * lanes)

  (at, row) = (cut * lanes, a.layout.row_words)
  prove every near in at - row - 1..at + row + 1 {
    every way in 0..moving_count { a.passing(turn, way, near) == b.passing(turn, way, near) }
  }

  prove every way in 0..moving_count {
    a.flux_going(turn, way, at) == b.flux_going(turn, way, at)
  } by {
    same_passing(a, b, turn, way, at - words_along(way, row), at)
    same_passing(a, b, turn, way, at, at - words_along(way, row))
  }
}

proof fn same_passing(a: Window, b: Window, turn: Turn, way: Int, first: Int, end: Int) {
  require every at in first..end { a.passing(turn, way, at) == b.passing(turn, way, at) }
  decreases end - first
  claim a.passing_from(turn, way, first, end) == b.passing_from(turn, way, first, end)

  if first < end { same_passing(a, b, turn, way, first, end - 1) }
}

pub proof fn same_held_at(a: Window, b: Window, turn: Turn, start: Int, end: Int, at: Int) {
  require same_moving(a, b, turn, start, end), same_resting(a, b, start, end)
  require start * lanes <= at < end * lanes
  claim a.held_at(turn, at) == b.held_at(turn, at)

  prove every way in 0..moving_count { a.held_going(turn, way, at) == b.held_going(turn, way, at) }
}

pub proof fn same_held(a: Window, b: Window, turn: Turn, start: Int, end: Int, last: Int) {
  require same_moving(a, b, turn, start, end), same_resting(a, b, start, end), last <= end * lanes
  decreases last - start * lanes
  claim a.held(turn, start * lanes, last) == b.held(turn, start * lanes, last)

  if start * lanes < last {
    same_held(a, b, turn, start, end, last - 1)
    same_held_at(a, b, turn, start, end, last - 1)
  }
}

pub proof fn held_splits(gas: Window, turn: Turn, first: Int, middle: Int, end: Int) {
  require first <= middle <= end
  decreases end - middle
  claim gas.held(turn, first, end) == gas.held(turn, first, middle) + gas.held(turn, middle, end)

  if middle < end { held_splits(gas, turn, first, middle, end - 1) }
}
