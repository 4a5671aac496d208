// Why the particles that leave a run of blocks can be overlaid, and none is lost from the count.
part of sweep

spec fn counted_in_lane(particles: Movers, sites: Movers, k: Int) -> Int {
  opaque
  if not (0 <= k < lanes) { return 0 }
  (particles[0][k] & sites[0][k]).count_ones()
    + (particles[1][k] & sites[1][k]).count_ones()
    + (particles[2][k] & sites[2][k]).count_ones()
    + (particles[3][k] & sites[3][k]).count_ones()
    + (particles[4][k] & sites[4][k]).count_ones()
    + (particles[5][k] & sites[5][k]).count_ones()
}

spec fn counted(particles: Movers, sites: Movers) -> Int {
  opaque
  over_lanes(k => counted_in_lane(particles, sites, k))
}

proof fn none_counted(sites: Movers) { claim counted(no_movers, sites) == 0 }

spec fn is_gathered(fewer: Movers, leavers: Movers, moved: Movers, sides: Row) -> Bool {
  every way in 0..moving_count {
    every k in 0..lanes {
      leavers[way][k] == fewer[way][k] | (moved[way][k] & sides[k])
    }
  }
}

spec fn only_gains_sides(fewer: Movers, leavers: Movers, layout: Layout, number: Int) -> Bool {
  opaque
  every way in 0..moving_count {
    every k in 0..lanes {
      leavers[way][k] & ~(fewer[way][k] | layout.sides_at(number * lanes + k)) == 0
    }
  }
}

spec fn has_room_for(leavers: Movers, layout: Layout, number: Int) -> Bool {
  opaque
  every way in 0..moving_count { misses_sides(leavers[way], layout, number) }
}

// Whether the bits are free at which a run's blocks from `first` on have their sides.
spec fn has_room_ahead(leavers: Movers, terrain: Terrain, first: Int, run: Int) -> Bool {
  opaque
  every number in max(first, 0)..terrain.places.size {
    terrain.places[number].exits != run or has_room_for(leavers, terrain.layout, number)
  }
}

proof fn leavers_leave_room(fewer: Movers, leavers: Movers, terrain: Terrain, number: Int) {
  require 0 <= number < terrain.places.size
  require has_room_ahead(fewer, terrain, number, terrain.places[number].exits)
  require only_gains_sides(fewer, leavers, terrain.layout, number)
  claim has_room_ahead(leavers, terrain, number + 1, terrain.places[number].exits)

  run = terrain.places[number].exits
  prove every later in number + 1..terrain.places.size {
    if terrain.places[later].exits == run { has_room_for(leavers, terrain.layout, later) }
  } by {
    room_is_left(fewer, leavers, terrain.layout, number, later)
  }
}

proof fn room_is_left(fewer: Movers, leavers: Movers, layout: Layout, number: Int, later: Int) {
  require has_room_for(fewer, layout, later), sides_are_apart(layout, number, later)
  require only_gains_sides(fewer, leavers, layout, number)
  claim has_room_for(leavers, layout, later)

  prove every way in 0..moving_count {
    every k in 0..lanes { leavers[way][k] & layout.sides_at(later * lanes + k) == 0 }
  } by {
    union_misses(
      leavers[way][k],
      fewer[way][k],
      layout.sides_at(number * lanes + k),
      layout.sides_at(later * lanes + k),
    )
  }
}

proof fn union_misses(part: u64, a: u64, b: u64, other: u64) {
  require part & ~(a | b) == 0, a & other == 0, b & other == 0
  claim part & other == 0 by bits
}
