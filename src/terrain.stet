// What a step needs to know about each block, worked out once: its walls, sides, vents and
// doorways.
part runs, proofs/terrain

import ./collision { Direction, back, moving_count }
import ./doorway { Doorway }
import ./dealer { Vent }
import ./grid { Grid, Plane, has_bit, without, word_of }
import ./layout { Layout, passages_are_air }
import ./row { Row, empty_row, lanes, row_at }
import ./sides { SlotBits }

// A row for each moving Direction.
pub type Movers = [Row; moving_count]

pub const no_movers: Movers = [empty_row; moving_count]

// About one block. It has `links` if there's a wall in it or beside it. `inflow` is where its
// words of the inflow start, and `exits` is shared by a run of blocks.
pub data Place { links: u32?, has_sides: Bool, inflow: u32, exits: u32 }

// A block's sites that are on a side, and which of its words of the inflow each lane takes.
pub data Opening { sites: Row, picks: Row }

// Items in the order of their blocks, and where each block's start.
pub type ByBlock<T> { pub readonly items: List<T>, starts: List<u32> }

fn by_block<T: Plain>(grid: Grid, take items: List<T>, block_of: fn(T) -> Size) -> ByBlock<T> {
  claim every item in result.items { (old items).has(item) }
  claim every block, start in result.starts {
    every at, item in result.items { (at < start) == (block_of(item) < block) }
  }

  items.sort_by(item => block_of(item))
  starts = List.filled_by(
    grid.block_count() + 1,
    block => u32(items.partition_point(item => block_of(item) < block)),
  )
  ByBlock { items, starts }
}

pub inline fn ByBlock.within<T>(self, start: Size, end: Size) -> [T] {
  @items[@starts[start]..@starts[end]]
}

// Links are the sites that a particle can reach by moving each way, since there's a passage behind
// them.
//
// Exits are the sites at which a particle that's moving each way has come from inside. A run of
// blocks has its sides in different bits, so their leavers can be overlaid and counted at once.
pub type Terrain {
  pub readonly layout: ProofOnly<Layout>,
  pub readonly walls: ProofOnly<Plane>,
  pub readonly grid: Grid,
  pub readonly air: Plane,
  pub readonly row_words: Size,
  pub readonly slot_bits: SlotBits,
  pub readonly vents: ByBlock<Vent>,
  pub readonly doorways: ByBlock<Doorway>,
  pub readonly places: List<Place>,
  pub readonly openings: List<Opening>,
  pub readonly links: List<Movers>,
  pub readonly exits: List<Movers>,
}
  claim @grid == @layout.grid and @air == @layout.air and @row_words == @layout.row_words
  claim @places.size == @layout.blocks and @openings.size == @layout.blocks
  // Every site that isn't air is one of the walls.
  claim every y in 0..@grid.height {
    every bit in @grid.row_start(y)..@grid.row_start(y) + @grid.width {
      has_bit(word_of(@air, bit / 64), bit) or has_bit(word_of(@walls, bit / 64), bit)
    }
  }
  claim every at, sites in @air { sites & word_of(@walls, at) == 0 }
  // The tables all agree with the layout.
  claim every block, place in @places { has_links(@layout, @walls, block, place.links, @links) }
  claim every block, place in @places { has_opening(@layout, block, place, @openings[block]) }
  claim every block, place in @places { has_exits(@layout, block, place.exits, @exits) }
  claim runs_are_apart(@layout, @places)
  claim are_by_block(@vents)
  claim every vent in @vents.items { is_inner(vent.sites, @layout, vent.block) }

spec fn are_by_block(vents: ByBlock<Vent>) -> Bool {
  opaque
  every block, start in vents.starts {
    every at, vent in vents.items { (at < start) == (vent.block < block) }
  }
}

pub inline fn Terrain.vents_within(self, start: Size, end: Size) -> [Vent] {
  claim every vent in result {
    start <= vent.block < end and is_inner(vent.sites, @layout, vent.block)
  }

  @vents.within(start, end)
}

pub spec fn Terrain.reach(self) -> Int { @row_words / lanes + 1 }

// Whether a block's row has none of a plane's sites.
pub spec fn misses(row: Row, plane: [u64], block: Int) -> Bool {
  every k in 0..lanes { row[k] & word_of(plane, block * lanes + k) == 0 }
}

pub spec fn all_miss(rows: Movers, plane: [u64], block: Int) -> Bool {
  every way in 0..moving_count { misses(rows[way], plane, block) }
}

pub spec fn is_inner(row: Row, layout: Layout, block: Int) -> Bool {
  opaque
  every k in 0..lanes { row[k] & ~layout.inner_at(block * lanes + k) == 0 }
}

pub spec fn are_links(layout: Layout, block: Int, links: Movers) -> Bool {
  every way in 0..moving_count {
    every k in 0..lanes {
      links[way][k] == layout.passages_at(back(way), block * lanes + k)
    }
  }
}

// Whether a block has no wall, and nowhere for a particle to bounce.
pub spec fn is_open_air(layout: Layout, walls: [u64], block: Int) -> Bool {
  (every k in 0..lanes { word_of(walls, block * lanes + k) == 0 })
    and every way in 0..moving_count {
      every k in 0..lanes {
        layout.inner_at(block * lanes + k) & ~layout.passages_at(back(way), block * lanes + k) == 0
      }
    }
}

pub spec fn has_links(
  layout: Layout,
  walls: [u64],
  block: Int,
  own: u32?,
  links: [Movers],
) -> Bool {
  opaque
  if own is some(at) {
    at < links.size and are_links(layout, block, links[at])
  } else {
    is_open_air(layout, walls, block)
  }
}

pub spec fn is_opening(layout: Layout, block: Int, opening: Opening, k: Int) -> Bool {
  require 0 <= k < lanes

  at = block * lanes + k
  opening.sites[k] == layout.sides_at(at)
    and opening.picks[k] < lanes
    and layout.edges_before(block * lanes) + opening.picks[k] == layout.edges_before(at)
}

pub spec fn has_opening(layout: Layout, block: Int, place: Place, opening: Opening) -> Bool {
  opaque
  place.inflow == layout.edges_before(block * lanes)
    and (place.has_sides or opening.sites == empty_row)
    and every k in 0..lanes { is_opening(layout, block, opening, k) }
}

pub spec fn are_exits(layout: Layout, block: Int, exits: Movers) -> Bool {
  opaque
  every way in 0..moving_count {
    every k in 0..lanes {
      exits[way][k] & layout.sides_at(block * lanes + k)
        == layout.entries_at(back(way), block * lanes + k)
    }
  }
}

pub spec fn has_exits(layout: Layout, block: Int, run: Int, exits: [Movers]) -> Bool {
  0 <= run < exits.size and are_exits(layout, block, exits[run])
}

// Whether a row has none of the bits at which a block has its sides.
pub spec fn misses_sides(row: Row, layout: Layout, block: Int) -> Bool {
  every k in 0..lanes { row[k] & layout.sides_at(block * lanes + k) == 0 }
}

pub spec fn sides_are_apart(layout: Layout, a: Int, b: Int) -> Bool {
  opaque
  every k in 0..lanes {
    layout.sides_at(a * lanes + k) & layout.sides_at(b * lanes + k) == 0
  }
}

pub spec fn runs_are_apart(layout: Layout, places: [Place]) -> Bool {
  opaque
  every b in 0..places.size {
    every a in 0..b {
      places[a].exits != places[b].exits or sides_are_apart(layout, a, b)
    }
  }
}

pub fn Terrain.new(
  take layout: Layout,
  slot_bits: SlotBits,
  vents: [Vent],
  take doorways: List<Doorway>,
) -> Terrain {
  claim result.layout == layout and result.slot_bits == slot_bits

  grid = layout.grid
  walls = without(grid.full_plane(), layout.air)
  (runs, exits) = runs_of(layout)
  var places = List<Place>(), openings = List<Opening>(), links = List<Movers>(), inflow = 0
  for block in 0..layout.blocks {
    invariant places.size == block and openings.size == block
    invariant inflow == layout.edges_before(block * lanes)
    invariant every done, place in places { has_links(layout, walls, done, place.links, links) }
    invariant every done, place in places { has_opening(layout, done, place, openings[done]) }
    invariant every done, place in places { place.exits == runs[done] }

    (opening, count) = opening_of(layout, block)
    var place = Place {
      links: none,
      has_sides: opening.sites != empty_row,
      inflow: u32(inflow),
      exits: runs[block],
    }

    spec fewer = links
    if links_of(layout, walls, block) is some(own_links) {
      place.links = u32(links.size)
      links.push(own_links)
    }

    prove every done, other in places { has_links(layout, walls, done, other.links, links) } by {
      unfold has_links(layout, walls, done, other.links, fewer)
      unfold has_links(layout, walls, done, other.links, links)
    }

    prove has_links(layout, walls, block, place.links, links) by {
      unfold has_links(layout, walls, block, place.links, links)
    }

    prove has_opening(layout, block, place, opening) by {
      unfold has_opening(layout, block, place, opening)
    }

    places.push(place)
    openings.push(opening)
    inflow += count
  }

  prove runs_are_apart(layout, places) by { unfold runs_are_apart(layout, places) }
  inner_vents = vents.map(vent => Vent { ..vent, sites: inner_of(vent.sites, layout, vent.block) })
  Terrain {
    layout: proof_only(layout),
    walls: proof_only(walls),
    grid,
    air: layout.air,
    row_words: layout.row_words,
    slot_bits,
    vents: by_block(grid, inner_vents, vent => vent.block),
    doorways: by_block(grid, doorways, doorway => doorway.at / lanes),
    places,
    openings,
    links,
    exits,
  }
}

fn inner_of(row: Row, layout: Layout, block: Size) -> Row {
  claim is_inner(result, layout, block)

  var kept = empty_row
  for k in 0..lanes { kept[k] = row[k] & layout.inner[block * lanes + k] }
  kept
}

// Also returns how many words of the edges the block has.
fn opening_of(layout: Layout, block: Size) -> (Opening, Size) {
  claim every k in 0..lanes { is_opening(layout, block, result.0, k) }
  claim layout.edges_before(block * lanes) + result.1 == layout.edges_before((block + 1) * lanes)

  var opening = Opening { sites: empty_row, picks: empty_row }, count: Size = 0
  for k in 0..lanes {
    invariant count <= k
      and layout.edges_before(block * lanes) + count == layout.edges_before(block * lanes + k)
    invariant every done in 0..k { is_opening(layout, block, opening, done) }

    at = block * lanes + k
    opening.sites[k] = layout.air[at] & ~layout.inner[at]
    opening.picks[k] = u64(count)
    if layout.edges[at] != 0 { count += 1 }
  }

  (opening, count)
}

// Returns none if there's no wall in the block or beside it.
fn links_of(layout: Layout, walls: Plane, block: Size) -> Movers? {
  claim if result is some(links) {
    are_links(layout, block, links)
  } else {
    is_open_air(layout, walls, block)
  }

  var links = no_movers, has_walls = row_at(walls, block) != empty_row
  for way in 0..moving_count {
    (row, is_blocked) = passages_of(layout, backward(way), block)
    links[way] = row
    if is_blocked { has_walls = true }
  }

  if has_walls { links } else { none }
}

// Also returns whether one is missing that would lead from an inner site, or to one.
fn passages_of(layout: Layout, way: Int, block: Size) -> (Row, Bool) {
  claim every k in 0..lanes { result.0[k] == layout.passages_at(way, block * lanes + k) }
  claim result.1 or every k in 0..lanes { layout.inner_at(block * lanes + k) & ~result.0[k] == 0 }

  var row = empty_row, is_blocked = false
  for k in 0..lanes {
    invariant is_blocked
      or every done in 0..k { layout.inner_at(block * lanes + done) & ~row[done] == 0 }

    at = block * lanes + k
    row[k] = layout.passages(way, at)
    if layout.inner[at] & ~row[k] != 0
        or layout.grid.facing(layout.inner, Direction.all[way], at) & ~row[k] != 0 {
      is_blocked = true
    }
  }

  (row, is_blocked)
}

fn backward(way: Int) -> Int {
  require 0 <= way < moving_count
  claim result == back(way)

  Int(Direction.all[way].opposite())
}
