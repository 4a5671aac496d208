// The steps of the proof that moving the particles keeps their count.
part of ledger

proof fn one_way_keeps_count(gas: Window, turn: Turn, way: Int, at: Int) {
  require 0 <= way < moving_count
  claim gas.due_going(turn, way, at)
    == gas.held_going(turn, way, at)
      + gas.flux_going(turn, way, at)
      - gas.flux_going(turn, way, at + 1)

  from = at - words_along(way, gas.layout.row_words)
  arrived = pulled(
    gas.passing(turn, way, from),
    gas.passing(turn, way, from - bits_along(way)),
    -bits_along(way),
  )
  gained = arrived.count_ones() - gas.passing(turn, way, at).count_ones()
  prove gas.due_going(turn, way, at) == gas.held_going(turn, way, at) + gained by {
    arrivals_have_passed(gas, turn, way, at)
  }

  prove gas.flux_going(turn, way, at) - gas.flux_going(turn, way, at + 1) == gained by {
    ones_shifted_up(gas.passing(turn, way, from), gas.passing(turn, way, from - 1))
    ones_shifted_down(gas.passing(turn, way, from), gas.passing(turn, way, from + 1))
    passing_slides(gas, turn, way, from, at)
    passing_slides(gas, turn, way, at, from)
    unfold gas.flux_going(turn, way, at + 1)
  }
}

proof fn passing_slides(gas: Window, turn: Turn, way: Int, first: Int, end: Int) {
  decreases end - first
  claim if first <= end {
    gas.passing_from(turn, way, first + 1, end + 1)
      == gas.passing_from(turn, way, first, end)
        + gas.passing(turn, way, end).count_ones()
        - gas.passing(turn, way, first).count_ones()
  }

  if first < end { passing_slides(gas, turn, way, first, end - 1) }
}

proof fn arrivals_have_passed(gas: Window, turn: Turn, way: Int, at: Int) {
  require 0 <= way < moving_count

  spec from = at - words_along(way, gas.layout.row_words)
  spec next = from - bits_along(way)
  claim gas.arriving(turn, way, at) & gas.layout.passages_at(back(way), at)
    == pulled(gas.passing(turn, way, from), gas.passing(turn, way, next), -bits_along(way))

  passages_go_both_ways(gas.layout, way, at)
  both_pulled(
    gas.moving(turn, way, from),
    gas.moving(turn, way, next),
    gas.layout.passages_at(way, from),
    gas.layout.passages_at(way, next),
    -bits_along(way),
  )
}

proof fn both_pulled(a: u64, next_a: u64, b: u64, next_b: u64, bits: Int) {
  claim pulled(a, next_a, bits) & pulled(b, next_b, bits) == pulled(a & b, next_a & next_b, bits)
}

proof fn passages_go_both_ways(layout: Layout, way: Int, at: Int) {
  require 0 <= way < moving_count

  spec from = at - words_along(way, layout.row_words)
  spec next = from - bits_along(way)
  claim layout.passages_at(back(way), at)
    == pulled(layout.passages_at(way, from), layout.passages_at(way, next), -bits_along(way))

  bits = bits_along(way)
  there_and_back(
    around(layout.inner, at, bits),
    around(layout.air, at, bits),
    around(layout.inner, from, bits),
    around(layout.air, from, bits),
    bits,
  )
}

// A word, between the one behind it and the one ahead.
type Around = (u64, u64, u64)

spec fn around(plane: [u64], at: Int, bits: Int) -> Around {
  (word_of(plane, at - bits), word_of(plane, at), word_of(plane, at + bits))
}

proof fn there_and_back(
  inner: Around,
  air: Around,
  from_inner: Around,
  from_air: Around,
  bits: Int,
) {
  claim (inner.1 & pulled(from_air.1, from_air.0, -bits))
      | (air.1 & pulled(from_inner.1, from_inner.0, -bits))
    == pulled(
      (from_inner.1 & pulled(air.1, air.2, bits)) | (from_air.1 & pulled(inner.1, inner.2, bits)),
      (from_inner.0 & pulled(air.0, air.1, bits)) | (from_air.0 & pulled(inner.0, inner.1, bits)),
      -bits,
    )
}

// No particle crosses either end of the lattice.
pub proof fn no_flux_outside(gas: Window, turn: Turn, at: Int) {
  require at <= 0 or at >= gas.layout.blocks * lanes
  decreases if at <= 0 {
    max(at + gas.layout.row_words + 2, 0)
  } else {
    max(gas.layout.blocks * lanes + gas.layout.row_words + 2 - at, 0)
  }

  claim gas.flux(turn, at) == 0

  row = gas.layout.row_words
  if at + row < 0 or at - row > gas.layout.blocks * lanes {
    prove every near in at - row - 1..at + row + 1 {
      every way in 0..moving_count { gas.passing(turn, way, near) == 0 }
    }

    prove every way in 0..moving_count { gas.flux_going(turn, way, at) == 0 } by {
      none_passing(gas, turn, way, at - words_along(way, row), at)
    }
  } else if at <= 0 {
    no_flux_outside(gas, turn, at - 1)
    nothing_outside(gas, turn, at - 1)
    moving_keeps_count(gas, turn, at - 1)
  } else {
    no_flux_outside(gas, turn, at + 1)
    nothing_outside(gas, turn, at)
  }
}

proof fn none_passing(gas: Window, turn: Turn, way: Int, first: Int, end: Int) {
  require every at in first..end { gas.passing(turn, way, at) == 0 }
  decreases end - first
  claim gas.passing_from(turn, way, first, end) == 0

  if first < end { none_passing(gas, turn, way, first, end - 1) }
}

pub proof fn nothing_outside(gas: Window, turn: Turn, at: Int) {
  require at < 0 or at >= gas.layout.blocks * lanes
  claim gas.held_at(turn, at) == 0 and gas.due_at(turn, at) == 0

  prove gas.layout.inner_at(at) == 0
  prove every way in 0..moving_count { gas.layout.passages_at(way, at) == 0 }

  prove every way in 0..moving_count {
    gas.held_going(turn, way, at) == 0 and gas.due_going(turn, way, at) == 0
  }
}
