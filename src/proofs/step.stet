// Why one block's step changes its count only by what crosses its ends, comes in and leaves.
part of sweep

// Whether the particles have moved as they should, wherever they'll be counted.
spec fn is_move(
  layout: Layout,
  number: Int,
  arrived: Movers,
  moved: Movers,
  before: Movers,
) -> Bool {
  opaque
  every way in 0..moving_count {
    every k in 0..lanes {
      is_moved_word(
        layout.inner_at(number * lanes + k),
        layout.passages_at(back(way), number * lanes + k),
        arrived[way][k],
        moved[way][k],
        before[back(way)][k],
      )
    }
  }
}

spec fn is_moved_word(inner: u64, links: u64, arrived: u64, moved: u64, oncoming: u64) -> Bool {
  moved == choose(links, arrived, oncoming) or (moved == arrived and inner & ~links == 0)
}

proof fn bounce_is_a_move(
  terrain: Terrain,
  number: Int,
  arrived: Movers,
  moved: Movers,
  before: Movers,
) {
  require 0 <= number < terrain.places.size
  require if terrain.places[number].links is some(at) {
    at < terrain.links.size and is_bounce(arrived, moved, terrain.links[at], before)
  } else {
    moved == arrived
  }

  claim is_move(terrain.layout, number, arrived, moved, before)
}

// A block's particles at each stage of a step, and the leavers before and after it.
spec data Served { moved: Movers, collided: Rows, after: Movers, fewer: Movers, leavers: Movers }

// Whether the particles at the sides have been gathered, and replaced by the inflow.
spec fn Served.is_right(self, layout: Layout, bits: SlotBits, number: Int, inflow: [u64]) -> Bool {
  opaque
  every way in 0..moving_count {
    every k in 0..lanes {
      sides = layout.sides_at(number * lanes + k)
      @leavers[way][k] == @fewer[way][k] | (@moved[way][k] & sides)
        and @after[way][k] == choose(
          sides,
          unpacked(layout, bits, inflow, way, number * lanes + k),
          @collided[way][k],
        )
    }
  }
}

spec fn is_unpacked(
  incoming: [Row; 3],
  inflow: [u64],
  first: Int,
  picks: Row,
  bits: SlotBits,
) -> Bool {
  every k in 0..lanes {
    word = word_of(inflow, first + Int(picks[k] & 7))
    incoming[0][k] == word
      and incoming[1][k] == word.rotate_right(bits)
      and incoming[2][k] == word.rotate_right(2 * bits)
  }
}

proof fn sides_are_served(
  terrain: Terrain,
  number: Int,
  inflow: [u64],
  served: Served,
  incoming: [Row; 3],
) {
  require 0 <= number < terrain.places.size

  spec opening = terrain.openings[number]

  require is_gathered(served.fewer, served.leavers, served.moved, opening.sites)
  require is_unpacked(
    incoming,
    inflow,
    terrain.places[number].inflow,
    opening.picks,
    terrain.slot_bits,
  )
  require is_let_in(served.after, opening.sites, incoming, served.collided)

  claim served.is_right(terrain.layout, terrain.slot_bits, number, inflow)

  // Each direction's slot holds just what the inflow has for that direction.
  prove every way in 0..moving_count {
    every k in 0..lanes {
      incoming[slots[way]][k]
        == unpacked(terrain.layout, terrain.slot_bits, inflow, way, number * lanes + k)
    }
  } by {
    cases way
  }
}

proof fn no_sides_to_serve(terrain: Terrain, number: Int, inflow: [u64], served: Served) {
  require 0 <= number < terrain.places.size, not terrain.places[number].has_sides
  require served.leavers == served.fewer,
    every way in 0..moving_count { served.after[way] == served.collided[way] }
  claim served.is_right(terrain.layout, terrain.slot_bits, number, inflow)
}

proof fn block_keeps_count(
  gas: Window,
  terrain: Terrain,
  number: Int,
  turn: Turn,
  inflow: [u64],
  arrived: Movers,
  served: Served,
  after: Block,
) {
  require 0 <= number < terrain.places.size, gas.layout == terrain.layout

  spec run = terrain.places[number].exits

  require is_inflow(gas.layout, terrain.slot_bits, inflow),
    has_room_ahead(served.fewer, terrain, number, run)
  require are_stages(gas, terrain.slot_bits, number, turn, inflow, arrived, served, after)

  claim only_gains_sides(served.fewer, served.leavers, gas.layout, number)
  claim is_block_step(
    gas,
    after,
    number,
    turn,
    inflow,
    counted(served.leavers, terrain.exits[run]) - counted(served.fewer, terrain.exits[run]),
  )

  exits = terrain.exits[run]
  prove only_gains_sides(served.fewer, served.leavers, gas.layout, number)

  prove every k in 0..lanes {
    is_word_step(gas, number, turn, inflow, served, after, exits, k)
  } by {
    word_keeps_count(gas, terrain.slot_bits, number, turn, inflow, arrived, served, after, exits, k)
  }
}

spec fn are_stages(
  gas: Window,
  bits: SlotBits,
  number: Int,
  turn: Turn,
  inflow: [u64],
  arrived: Movers,
  served: Served,
  after: Block,
) -> Bool {
  are_due(gas, turn, number, arrived)
    and is_move(gas.layout, number, arrived, served.moved, gas.block(number).moving[turn])
    and is_collided(served.moved, gas.block(number).rest, served.collided)
    and served.is_right(gas.layout, bits, number, inflow)
    and after.moving[1 - turn] == served.after
    and after.rest == served.collided[moving_count]
}

spec fn is_word_step(
  gas: Window,
  number: Int,
  turn: Turn,
  inflow: [u64],
  served: Served,
  after: Block,
  exits: Movers,
  k: Int,
) -> Bool {
  at = number * lanes + k
  left = counted_in_lane(served.leavers, exits, k) - counted_in_lane(served.fewer, exits, k)
  came = entered(gas.layout, inflow, at + 1) - entered(gas.layout, inflow, at)
  gas.only(after, number).held_at(1 - turn, at)
    == gas.held_at(turn, at) + gas.flux(turn, at) - gas.flux(turn, at + 1) + came - left
}

proof fn word_keeps_count(
  gas: Window,
  bits: SlotBits,
  number: Int,
  turn: Turn,
  inflow: [u64],
  arrived: Movers,
  served: Served,
  after: Block,
  exits: Movers,
  k: Int,
) {
  require 0 <= k < lanes, are_stages(gas, bits, number, turn, inflow, arrived, served, after)
  require has_room_for(served.fewer, gas.layout, number), are_exits(gas.layout, number, exits)
  require is_inflow_at(gas.layout, bits, inflow, number * lanes + k)
  claim is_word_step(gas, number, turn, inflow, served, after, exits, k)

  (at, stepped) = (number * lanes + k, gas.only(after, number))
  way_keeps_count(gas, bits, number, turn, inflow, arrived, served, after, exits, k, 0)
  way_keeps_count(gas, bits, number, turn, inflow, arrived, served, after, exits, k, 1)
  way_keeps_count(gas, bits, number, turn, inflow, arrived, served, after, exits, k, 2)
  way_keeps_count(gas, bits, number, turn, inflow, arrived, served, after, exits, k, 3)
  way_keeps_count(gas, bits, number, turn, inflow, arrived, served, after, exits, k, 4)
  way_keeps_count(gas, bits, number, turn, inflow, arrived, served, after, exits, k, 5)
  collision_keeps_count(
    sites_of(served.moved, gas.block(number).rest, k),
    sites_of(served.collided, served.collided[moving_count], k),
    gas.layout.inner_at(at),
  )
  moving_keeps_count(gas, turn, at)
  prove gas.resting(at) == gas.block(number).rest[k]
  unfold is_inflow_at(gas.layout, bits, inflow, at)
  unfold counted_in_lane(served.leavers, exits, k)
  unfold counted_in_lane(served.fewer, exits, k)
  unfold stepped.held_at(1 - turn, at)
  unfold gas.due_at(turn, at)
}

spec fn bouncing(gas: Window, turn: Turn, way: Int, at: Int) -> Int {
  opaque
  (gas.moving(turn, way, at)
    & gas.layout.inner_at(at)
    & ~gas.layout.passages_at(way, at)).count_ones()
}

proof fn way_keeps_count(
  gas: Window,
  bits: SlotBits,
  number: Int,
  turn: Turn,
  inflow: [u64],
  arrived: Movers,
  served: Served,
  after: Block,
  exits: Movers,
  k: Int,
  way: Int,
) {
  require 0 <= k < lanes, 0 <= way < moving_count
  require are_stages(gas, bits, number, turn, inflow, arrived, served, after)
  require has_room_for(served.fewer, gas.layout, number), are_exits(gas.layout, number, exits)

  spec at = number * lanes + k
  spec inner = gas.layout.inner_at(at)
  claim gas.only(after, number).held_going(1 - turn, way, at)
    == (served.collided[way][k] & inner).count_ones() + entering(gas.layout, bits, inflow, way, at)
  claim (served.moved[way][k] & inner).count_ones()
      + (served.leavers[way][k] & exits[way][k]).count_ones()
      - (served.fewer[way][k] & exits[way][k]).count_ones()
    == gas.due_going(turn, way, at)
      - bouncing(gas, turn, way, at)
      + bouncing(gas, turn, back(way), at)

  (layout, stepped, sides) = (gas.layout, gas.only(after, number), gas.layout.sides_at(at))
  (links, oncoming) =
    (layout.passages_at(back(way), at), gas.block(number).moving[turn][back(way)][k])
  prove stepped.held_going(1 - turn, way, at)
      == (served.collided[way][k] & inner).count_ones()
        + entering(layout, bits, inflow, way, at) by {
    passages_are_air(layout, way, at)
    prove stepped.moving(1 - turn, way, at) == served.after[way][k]

    stay_or_enter(
      word_of(layout.air, at),
      inner,
      layout.passages_at(way, at),
      served.collided[way][k],
      unpacked(layout, bits, inflow, way, at),
      served.after[way][k],
    )
    unfold entering(layout, bits, inflow, way, at)
  }

  prove (served.leavers[way][k] & exits[way][k]).count_ones()
      == (served.fewer[way][k] & exits[way][k]).count_ones()
        + (served.moved[way][k] & (links & ~inner)).count_ones() by {
    unfold has_room_for(served.fewer, layout, number)
    unfold are_exits(layout, number, exits)
    more_leavers(served.fewer[way][k], served.moved[way][k], sides, exits[way][k])
  }

  stay_or_leave(inner, links, arrived[way][k], served.moved[way][k], oncoming)
  prove arrived[way][k] == gas.arriving(turn, way, at) by {
    unfold are_due(gas, turn, number, arrived)
  }

  prove oncoming == gas.moving(turn, back(way), at)
}

proof fn stay_or_enter(
  air: u64,
  inner: u64,
  passages: u64,
  collided: u64,
  incoming: u64,
  after: u64,
) {
  require passages & ~air == 0, after == choose(air & ~inner, incoming, collided)
  claim (after & (inner | passages)).count_ones()
    == (collided & inner).count_ones() + (incoming & (passages & ~inner)).count_ones()
}

proof fn more_leavers(fewer: u64, moved: u64, sides: u64, exits: u64) {
  require fewer & sides == 0
  claim ((fewer | (moved & sides)) & exits).count_ones()
    == (fewer & exits).count_ones() + (moved & (exits & sides)).count_ones()
}

proof fn stay_or_leave(inner: u64, links: u64, arrived: u64, moved: u64, oncoming: u64) {
  require is_moved_word(inner, links, arrived, moved, oncoming)
  claim (moved & inner).count_ones() + (moved & (links & ~inner)).count_ones()
    == (arrived & links).count_ones() + (oncoming & inner & ~links).count_ones()

  ones_add_up(moved & (inner | links), arrived & links, oncoming & inner & ~links)
}
