// What each stage of a step does to a block, and why none of them puts a particle in a wall.
part of sweep

spec fn is_bounce(arrived: Movers, moved: Movers, links: Movers, before: Movers) -> Bool {
  every way in 0..moving_count {
    every k in 0..lanes {
      moved[way][k] == choose(links[way][k], arrived[way][k], before[(way + 3) % moving_count][k])
    }
  }
}

spec fn sites_of(rows: [Row], rest: Row, k: Int) -> Sites {
  require rows.size >= moving_count, 0 <= k < lanes

  [rows[0][k], rows[1][k], rows[2][k], rows[3][k], rows[4][k], rows[5][k], rest[k]]
}

spec fn is_collided(moving: Movers, rest: Row, collided: Rows) -> Bool {
  every k in 0..lanes {
    is_collision(sites_of(moving, rest, k), sites_of(collided, collided[moving_count], k))
  }
}

spec fn is_let_in(moving: Movers, sides: Row, incoming: [Row; 3], collided: Rows) -> Bool {
  every way in 0..moving_count {
    every k in 0..lanes {
      moving[way][k] == choose(sides[k], incoming[slots[way]][k], collided[way][k])
    }
  }
}

proof fn bounce_misses(
  arrived: Movers,
  moved: Movers,
  links: Movers,
  before: Movers,
  walls: [u64],
  number: Int,
) {
  require is_bounce(arrived, moved, links, before)
  require all_miss(links, walls, number), all_miss(before, walls, number)
  claim all_miss(moved, walls, number)
}

proof fn collision_misses(moved: Movers, rest: Row, collided: Rows, walls: [u64], number: Int) {
  require is_collided(moved, rest, collided)
  require all_miss(moved, walls, number), misses(rest, walls, number)
  claim every way in 0..direction_count { misses(collided[way], walls, number) }

  prove every way in 0..direction_count {
    every k in 0..lanes { collided[way][k] & word_of(walls, number * lanes + k) == 0 }
  }
}

proof fn inflow_misses(
  moving: Movers,
  sides: Row,
  incoming: [Row; 3],
  collided: Rows,
  walls: [u64],
  number: Int,
) {
  require is_let_in(moving, sides, incoming, collided), misses(sides, walls, number)
  require every way in 0..direction_count { misses(collided[way], walls, number) }
  claim all_miss(moving, walls, number)
}

pub spec fn row_differs_within(before: Row, after: Row, sites: Row) -> Bool {
  opaque
  every k in 0..lanes { (before[k] ^ after[k]) & ~sites[k] == 0 }
}

// Whether a block has only changed at these sites, and in this turn's places.
pub spec fn differs_within(before: Block, after: Block, turn: Turn, sites: Row) -> Bool {
  after.moving[1 - turn] == before.moving[1 - turn]
    and row_differs_within(before.rest, after.rest, sites)
    and every way in 0..moving_count {
      row_differs_within(before.moving[turn][way], after.moving[turn][way], sites)
    }
}

// A row that has these sites in one lane, and none in the others.
pub spec fn in_lane(lane: Int, sites: u64) -> Row {
  opaque

  claim every k in 0..lanes {
    result[k] == if k == lane { sites } else { 0 }
  }

  var row = empty_row
  if 0 <= lane < lanes { row[lane] = sites }
  row
}

proof fn row_still_misses(before: Row, after: Row, sites: Row, walls: [u64], number: Int) {
  require row_differs_within(before, after, sites)
  require misses(before, walls, number), misses(sites, walls, number)
  claim misses(after, walls, number)
}

pub proof fn refill_keeps_out(
  before: Block,
  after: Block,
  turn: Turn,
  sites: Row,
  walls: [u64],
  number: Int,
) {
  require differs_within(before, after, turn, sites)
  require before.keeps_out(walls, number), misses(sites, walls, number)
  claim after.keeps_out(walls, number)

  row_still_misses(before.rest, after.rest, sites, walls, number)
  prove every way in 0..moving_count { misses(after.moving[turn][way], walls, number) }
}
