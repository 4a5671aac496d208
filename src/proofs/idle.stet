// Every particle in the air is either one that a step keeps track of, or idle at the sides.
part of ledger

pub proof fn air_is_held_or_idle(gas: Window, turn: Turn, edges: [PatchWord], end: Int) {
  require lists(edges, gas.layout.edges, gas.layout.edges.size), 0 <= end <= gas.layout.edges.size
  decreases end
  claim gas.in_air(turn, end)
    == gas.held(turn, 0, end) + gas.idle(turn, edges, rank(gas.layout.edges, end))

  if end > 0 {
    air_is_held_or_idle(gas, turn, edges, end - 1)
    word_is_held_or_idle(gas, turn, end - 1)
    if not gas.layout.is_edge(end - 1) { none_idle_inside(gas, turn, end - 1) }
  }
}

proof fn none_idle_inside(gas: Window, turn: Turn, at: Int) {
  require not gas.layout.is_edge(at)
  claim gas.idle_at(turn, at) == 0

  passages_are_air(gas.layout, 0, at)
  prove every way in 0..moving_count { gas.layout.entries_at(way, at) == 0 } by {
    passages_are_air(gas.layout, way, at)
  }

  unfold gas.idle_at(turn, at)
  unfold gas.within(turn, at, 0)
}

proof fn word_is_held_or_idle(gas: Window, turn: Turn, at: Int) {
  claim gas.within(turn, at, word_of(gas.layout.air, at))
    == gas.held_at(turn, at) + gas.idle_at(turn, at)

  (air, inner, sides) =
    (word_of(gas.layout.air, at), gas.layout.inner_at(at), gas.layout.sides_at(at))
  passages_are_air(gas.layout, 0, at)
  ones_add_up(gas.resting(at) & air, gas.resting(at) & inner, gas.resting(at) & sides)
  prove every way in 0..moving_count {
    word = gas.moving(turn, way, at)
    (word & air).count_ones()
      == gas.held_going(turn, way, at)
        + (word & sides).count_ones()
        - (word & gas.layout.entries_at(way, at)).count_ones()
  } by {
    inner_or_side(gas.moving(turn, way, at), air, inner, gas.layout.passages_at(way, at))
  }
}

proof fn inner_or_side(word: u64, air: u64, inner: u64, passages: u64) {
  require inner & ~air == 0

  spec at_sides = word & (air & ~inner)
  spec entering = word & (passages & ~inner)
  claim (word & air).count_ones()
    == (word & (inner | passages)).count_ones() + at_sides.count_ones() - entering.count_ones()
}

pub spec fn idle_in_lane(
  block: Block,
  turn: Turn,
  lane: Int,
  sites: u64,
  inward: [u64; moving_count],
) -> Int {
  require 0 <= lane < lanes

  (block.rest[lane] & sites).count_ones() + over_ways(way => {
    if 0 <= way < moving_count {
      (block.moving[turn][way][lane] & sites & ~inward[way]).count_ones()
    } else {
      0
    }
  })
}

pub proof fn idle_of_block(
  gas: Window,
  turn: Turn,
  number: Int,
  lane: Int,
  inward: [u64; moving_count],
) {
  spec at = number * lanes + lane
  spec sites = gas.layout.sides_at(at)

  require 0 <= lane < lanes,
    every way in 0..moving_count { inward[way] == gas.layout.entries_at(way, at) }

  claim gas.idle_at(turn, at) == idle_in_lane(gas.block(number), turn, lane, sites, inward)

  words_of_block(gas, turn, number, lane)
  prove every way in 0..moving_count {
    word = gas.moving(turn, way, at)
    (word & sites).count_ones()
      == (word & sites & ~inward[way]).count_ones() + (word & inward[way]).count_ones()
  } by {
    idle_or_entering(gas.moving(turn, way, at), sites, inward[way])
  }
}

proof fn idle_or_entering(word: u64, sites: u64, inward: u64) {
  require inward & ~sites == 0
  claim (word & sites).count_ones()
    == (word & sites & ~inward).count_ones() + (word & inward).count_ones()
}
