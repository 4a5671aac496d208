// The inner loop, which moves and collides a stretch of blocks.
part proofs/arrivals, proofs/leavers, proofs/step, proofs/walls

import cpu/simd512
import ./collision {
  Sites, back, choose, collide, collision_keeps_count, direction_count, is_collision, occupied,
  moving_count,
}
import ./dice { Dice }
import ./dealer { Fresh, Vent }
import ./grid { bits_along, pulled, word_of, words_along }
import ./layout { Layout, passages_are_air }
import ./ledger {
  Stretch, Window, empty_step, is_block_step, is_step, moving_keeps_count, over_lanes, over_ways,
  step_grows,
}
import ./ones { ones_add_up }
import ./row { Row, empty_row, lanes, picked, row_at, spliced }
import ./sides { SlotBits, entered, entering, is_inflow, is_inflow_at, slots, unpacked }
import ./terrain {
  Movers, Opening, Place, Terrain, all_miss, are_exits, has_links, has_opening, misses,
  misses_sides, runs_are_apart, sides_are_apart, no_movers, place_misses_walls,
}

// A step reads the moving particles from one of two places, and writes them to the other.
pub type Turn = Int where 0 <= it <= 1

type Rows = [Row; direction_count]

// A row of words from each plane. Particles at rest have no neighbor to be kept for.
pub data Block { moving: [Movers; 2] = [no_movers; 2], rest: Row = empty_row }

// Whether a block has no particle in a wall, in either turn's places. `number` says where it is.
pub spec fn Block.keeps_out(self, walls: [u64], number: Int) -> Bool {
  opaque
  all_miss(@moving[0], walls, number)
    and all_miss(@moving[1], walls, number)
    and misses(@rest, walls, number)
}

// The same for some blocks, of which the first is number `origin`.
pub spec fn keeps_out(blocks: [Block], walls: [u64], origin: Int) -> Bool {
  every at in 0..blocks.size { blocks[at].keeps_out(walls, origin + at) }
}

// A stretch's random choices. Another core probably dealt them, so the sweep asks ahead for the
// next step's inflow.
pub data Luck { coins: read Dice, inflow: [u64], next_inflow: [u64] }

// Moves each particle to the next site, or turns it around if that's a wall. Then collides them,
// with a roll of the coins for each block, and puts the inflow at the sides. Returns how many
// particles left by the sides.
//
// `blocks` has the terrain's blocks from `start` on, and the grid's reach more at each end, which
// are only read.
pub fn sweep(edit blocks: [Block], start: Size, turn: Turn, terrain: Terrain, luck: Luck) -> Int {
  proved require keeps_out(blocks, terrain.walls, start - terrain.reach())
  proved require is_inflow(terrain.layout, terrain.slot_bits, luck.inflow)
  claim keeps_out(blocks, terrain.walls, start - terrain.reach())
  claim is_sweep(old blocks, blocks, start, turn, terrain, luck.inflow, result)

  match terrain.row_words % lanes {
    0 => sweep_with<0>(edit blocks, start, turn, terrain, luck)
    1 => sweep_with<1>(edit blocks, start, turn, terrain, luck)
    2 => sweep_with<2>(edit blocks, start, turn, terrain, luck)
    3 => sweep_with<3>(edit blocks, start, turn, terrain, luck)
    4 => sweep_with<4>(edit blocks, start, turn, terrain, luck)
    5 => sweep_with<5>(edit blocks, start, turn, terrain, luck)
    6 => sweep_with<6>(edit blocks, start, turn, terrain, luck)
    else => sweep_with<7>(edit blocks, start, turn, terrain, luck)
  }
}

// Whether just `left` particles were lost, apart from the inflow and those that crossed the ends.
pub spec fn is_sweep(
  before: [Block],
  after: [Block],
  start: Int,
  turn: Turn,
  terrain: Terrain,
  inflow: [u64],
  left: Int,
) -> Bool {
  origin = start - terrain.reach()
  stretch = Stretch { start, end: origin + before.size - terrain.reach(), turn, inflow }
  is_step(window(terrain, before, origin), window(terrain, after, origin), stretch, -left)
}

pub spec fn window(terrain: Terrain, blocks: [Block], origin: Int) -> Window {
  Window { layout: terrain.layout, blocks, origin }
}

// A row of the lattice is some whole blocks and `extra` words long.
simd fn sweep_with<extra>(
  edit blocks: [Block],
  start: Size,
  turn: Turn,
  terrain: Terrain,
  luck: Luck,
) -> Int {
  proved require terrain.row_words % lanes == extra
  proved require keeps_out(blocks, terrain.walls, start - terrain.reach())
  proved require is_inflow(terrain.layout, terrain.slot_bits, luck.inflow)
  claim keeps_out(blocks, terrain.walls, start - terrain.reach())
  claim is_sweep(old blocks, blocks, start, turn, terrain, luck.inflow, result)

  simd512.enable()
  reach = terrain.row_words / lanes + 1
  places = terrain.places[start..][..blocks.size - 2 * reach]
  openings = terrain.openings[start..][..places.size]
  (inflow, next_inflow) = (luck.inflow, luck.next_inflow)
  var dice = luck.coins.copied(), leavers = no_movers, exits = places[0].exits, left = 0
  spec before = window(terrain, blocks, start - reach)
  for index, place in places {
    invariant exits < terrain.exits.size and has_room_ahead(leavers, terrain, start + index, exits)
    invariant is_step(
      before,
      window(terrain, blocks, start - reach),
      Stretch { start, end: start + index, turn, inflow },
      -left - counted(leavers, terrain.exits[exits]),
    )

    (at, opening) = (reach + index, openings[index])
    if place.exits != exits {
      left += count_at(leavers, terrain.exits[exits])
      (leavers, exits) = (no_movers, place.exits)
      proof none_counted(terrain.exits[exits])
    }

    arrived = arrivals<extra>(blocks, at, reach, turn)
    spec now = window(terrain, blocks, start - reach)
    spec stretch = Stretch { start, end: start + index, turn, inflow }
    spec fewer = leavers
    proof arrivals_are_due(now, at, extra, turn, arrived)
    spot = Spot {
      number: proof_only(start + index),
      gas: proof_only(now),
      place,
      opening,
      inflow,
      next_inflow,
    }

    blocks[at].step(arrived, turn, terrain, spot, dice.roll(), edit leavers)
    proof leavers_leave_room(fewer, leavers, terrain, start + index)
    proof step_grows(
      before,
      now,
      window(terrain, blocks, start - reach),
      stretch,
      -left - counted(fewer, terrain.exits[exits]),
      counted(leavers, terrain.exits[exits]) - counted(fewer, terrain.exits[exits]),
    )
  }

  left + count_at(leavers, terrain.exits[exits])
}

// Where a block is in the terrain, and the inflows that it takes its share of.
data Spot {
  number: ProofOnly<Int>,
  gas: ProofOnly<Window>,
  place: read Place,
  opening: read Opening,
  inflow: [u64],
  next_inflow: [u64],
}

// Bounces and collides the particles that have arrived, and adds those at the sides to `leavers`.
inline fn Block.step(
  edit self,
  arrived: Movers,
  turn: Turn,
  terrain: Terrain,
  spot: Spot,
  coins: Row,
  edit leavers: Movers,
) {
  proved require 0 <= spot.number < terrain.places.size
  proved require spot.place == terrain.places[spot.number]
  proved require spot.opening == terrain.openings[spot.number]
  proved require @keeps_out(terrain.walls, spot.number)
  proved require spot.gas.layout == terrain.layout, spot.gas.block(spot.number) == self
  proved require are_due(spot.gas, turn, spot.number, arrived)
  proved require is_inflow(terrain.layout, terrain.slot_bits, spot.inflow)
  proved require has_room_ahead(leavers, terrain, spot.number, spot.place.exits)
  claim @keeps_out(terrain.walls, spot.number)
  claim @moving[turn] == (old @moving)[turn]
  claim only_gains_sides(old leavers, leavers, terrain.layout, spot.number)
  claim is_block_step(
    spot.gas,
    self,
    spot.number,
    turn,
    spot.inflow,
    counted(leavers, terrain.exits[spot.place.exits])
      - counted(old leavers, terrain.exits[spot.place.exits]),
  )

  Spot { place, opening, inflow, next_inflow, .. } = spot
  proof place_misses_walls(terrain, spot.number)
  var moved = arrived
  if place.links is some(links) {
    bounce(edit moved, terrain.links[links], @moving[turn])
    proof bounce_misses(
      arrived,
      moved,
      terrain.links[links],
      @moving[turn],
      terrain.walls,
      spot.number,
    )
  }

  proof bounce_is_a_move(terrain, spot.number, arrived, moved, @moving[turn])
  collided = collide_rows(moved, @rest, coins)
  proof collision_misses(moved, @rest, collided, terrain.walls, spot.number)
  if place.has_sides {
    gather(edit leavers, moved, opening.sites)
    next_inflow.prefetch(Int(place.inflow) + lanes)
    incoming =
      unpack(inflow[place.inflow..Int(place.inflow) + lanes], opening.picks, terrain.slot_bits)
    let_in(edit @moving[1 - turn], opening.sites, incoming, collided)
    proof inflow_misses(
      @moving[1 - turn],
      opening.sites,
      incoming,
      collided,
      terrain.walls,
      spot.number,
    )
    proof sides_are_served(
      terrain,
      spot.number,
      inflow,
      Served { moved, collided, after: @moving[1 - turn], fewer: old leavers, leavers },
      incoming,
    )
  } else {
    for way in 0..moving_count { @moving[1 - turn][way] = collided[way] }
    proof no_sides_to_serve(terrain, spot.number, inflow, Served {
      moved,
      collided,
      after: @moving[1 - turn],
      fewer: old leavers,
      leavers,
    })
  }

  @rest = collided[moving_count]
  proof block_keeps_count(
    spot.gas,
    terrain,
    spot.number,
    turn,
    inflow,
    arrived,
    Served { moved, collided, after: @moving[1 - turn], fewer: old leavers, leavers },
    self,
  )
}

inline fn gather(edit leavers: Movers, moved: Movers, sides: Row) {
  claim is_gathered(old leavers, leavers, moved, sides)

  for way in 0..moving_count {
    for k in 0..lanes { leavers[way][k] |= moved[way][k] & sides[k] }
  }
}

inline fn let_in(edit moving: Movers, sides: Row, incoming: [Row; 3], collided: Rows) {
  claim is_let_in(moving, sides, incoming, collided)

  for way in 0..moving_count {
    moving[way] = blend(sides, incoming[slots[way]], collided[way])
  }
}

// Gives each lane its word of the inflow, with each slot in turn rotated to the sides' own bits.
inline fn unpack(inflow: [u64], picks: Row, slot_bits: SlotBits) -> [Row; 3] {
  claim is_unpacked(result, inflow, 0, picks, slot_bits)

  first = picked(row_at(inflow, 0), picks)
  var second = empty_row, third = empty_row
  for k in 0..lanes {
    second[k] = first[k].rotate_right(slot_bits)
    third[k] = first[k].rotate_right(2 * slot_bits)
  }

  [first, second, third]
}

inline fn count_at(particles: Movers, sites: Movers) -> Int {
  claim result == counted(particles, sites)

  var counts = [0; lanes]
  for way in 0..moving_count {
    (row, mask) = (particles[way], sites[way])
    for k in 0..lanes { counts[k] += (row[k] & mask[k]).count_ones() }
  }

  prove every k in 0..lanes { counts[k] == counted_in_lane(particles, sites, k) }

  counts.sum()
}

inline fn blend(mask: Row, if_set: Row, if_clear: Row) -> Row {
  claim every k in 0..lanes { result[k] == choose(mask[k], if_set[k], if_clear[k]) }

  var row = empty_row
  for k in 0..lanes { row[k] = choose(mask[k], if_set[k], if_clear[k]) }
  row
}

// The particles that would end a move in a block, if there were no walls.
inline fn arrivals<extra>(blocks: [Block], at: Int, reach: Int, turn: Turn) -> Movers {
  claim are_arrivals(result, blocks, at, reach, extra, turn)

  (before, here, after) =
    (blocks[at - 1].moving[turn], blocks[at].moving[turn], blocks[at + 1].moving[turn])

  // The row of the lattice that's above these sites lies across two blocks, as does the one below.
  (above, above_next) = (blocks[at - reach].moving[turn], blocks[at - reach + 1].moving[turn])
  (below, below_next) = (blocks[at + reach - 1].moving[turn], blocks[at + reach].moving[turn])
  [
    from_left(before[0], here[0], lanes),
    spliced(below[1], below_next[1], extra),
    from_right(below[2], below_next[2], extra),
    from_right(here[3], after[3], 0),
    spliced(above[4], above_next[4], lanes - extra),
    from_left(above[5], above_next[5], lanes - extra),
  ]
}

// Splices two rows, and gives each site the bit before its own.
inline fn from_left(low: Row, high: Row, start: Int) -> Row {
  claim is_pulled(result, low, high, start, -1)

  (own, before) = (spliced(low, high, start), spliced(low, high, start - 1))
  var row = empty_row
  for k in 0..lanes { row[k] = (own[k] <<% 1) | (before[k] >> 63) }
  row
}

// Splices two rows, and gives each site the bit after its own.
inline fn from_right(low: Row, high: Row, start: Int) -> Row {
  claim is_pulled(result, low, high, start, 1)

  (own, after) = (spliced(low, high, start), spliced(low, high, start + 1))
  var row = empty_row
  for k in 0..lanes { row[k] = (own[k] >> 1) | (after[k] <<% 63) }
  row
}

// Where the site behind is a wall, the particle that arrives is the one that ran into it. A wall
// has no links and no particles, so it gets none.
inline fn bounce(edit moved: Movers, links: Movers, before: Movers) {
  claim is_bounce(old moved, moved, links, before)

  for way in 0..moving_count {
    (linked, oncoming) = (links[way], before[(way + 3) % moving_count])
    for k in 0..lanes {
      moved[way][k] = choose(linked[k], moved[way][k], oncoming[k])
    }
  }
}

inline fn collide_rows(moving: Movers, rest: Row, coins: Row) -> Rows {
  claim is_collided(moving, rest, result)

  var rows = [empty_row; direction_count]
  for k in 0..lanes {
    sites = collide(
      [moving[0][k], moving[1][k], moving[2][k], moving[3][k], moving[4][k], moving[5][k], rest[k]],
      coins[k],
    )

    // A loop over the directions here would stop the outer one from being vectorized.
    rows[0][k] = sites[0]
    rows[1][k] = sites[1]
    rows[2][k] = sites[2]
    rows[3][k] = sites[3]
    rows[4][k] = sites[4]
    rows[5][k] = sites[5]
    rows[6][k] = sites[6]
  }

  rows
}

pub spec fn Block.particles(self, turn: Turn) -> Int {
  @moving[turn].sum(row => particles_in(row)) + particles_in(@rest)
}

pub spec fn Block.lane_particles(self, turn: Turn, k: Int) -> Int {
  if 0 <= k < lanes {
    @rest[k].count_ones() + over_ways(way => @moving[turn][way.clamp(0, 5)][k].count_ones())
  } else {
    0
  }
}

pub proof fn particles_by_lanes(block: Block, turn: Turn) {
  claim block.particles(turn) == over_lanes(k => block.lane_particles(turn, k))
}

spec fn particles_in(row: Row) -> Int { row.sum(word => word.count_ones()) }

// One of the block's words, as a step of this turn would read it.
pub inline fn Block.word(self, turn: Turn, way: Int, lane: Int) -> u64 {
  if way < moving_count { @moving[turn][way][lane] } else { @rest[lane] }
}

// Replaces the particles at some sites of a word, and returns how many that gained.
pub inline fn Block.refill(edit self, turn: Turn, lane: Int, sites: u64, fresh: Sites) -> Int {
  claim @particles(turn) == (old self).particles(turn) + result
  claim differs_within(old self, self, turn, in_lane(lane, sites))

  var gained = refill_word(edit @rest, lane, sites, fresh[moving_count])
  for way in 0..moving_count {
    gained += refill_word(edit @moving[turn][way], lane, sites, fresh[way])
  }

  gained
}

inline fn refill_word(edit row: Row, lane: Int, sites: u64, fresh: u64) -> Int {
  claim particles_in(row) == particles_in(old row) + result
  claim row_differs_within(old row, row, in_lane(lane, sites))

  before = row[lane]
  row[lane] = choose(sites, fresh, before)
  prove (before ^ row[lane]) & ~sites == 0 by bits

  row[lane].count_ones() - before.count_ones()
}

// Replaces the particles at a vent's sites, and returns how many each lane gained.
pub inline fn Block.vent(edit self, turn: Turn, vent: Vent, fresh: Fresh) -> [Int; lanes] {
  claim @particles(turn) == (old self).particles(turn) + result.sum()
  claim differs_within(old self, self, turn, vent.sites)

  var gained = [0; lanes]
  for way in 0..moving_count {
    refill_row(edit @moving[turn][way], vent.sites, picked(fresh[way], vent.picks), edit gained)
  }

  refill_row(edit @rest, vent.sites, picked(fresh[moving_count], vent.picks), edit gained)
  gained
}

inline fn refill_row(edit row: Row, sites: Row, fresh: Row, edit gained: [Int; lanes]) {
  claim particles_in(row) - gained.sum() == particles_in(old row) - (old gained).sum()
  claim row_differs_within(old row, row, sites)

  after = blend(sites, fresh, row)
  for k in 0..lanes { gained[k] += after[k].count_ones() - row[k].count_ones() }
  row = after
}
