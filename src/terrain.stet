// What a step needs to know about each block, worked out once: its walls, sides, vents and
// doorways.
import ./collision { Direction, moving_count }
import ./doorway { Doorway }
import ./draw { Vent }
import ./grid { Grid, Plane }
import ./row { Row, empty_row, lanes }
import ./sides { Sides, SlotBits }

// A row for each moving Direction.
pub type Movers = [Row; moving_count]

pub const no_movers: Movers = [empty_row; moving_count]

// About one block. It has `links` if there's a wall in it or beside it. `inflow` is where its
// words of the inflow start, and `exits` is shared by a run of blocks.
pub data Place { links: u32?, has_sides: Bool, inflow: u32, exits: u32 }

// A block's sites that are on a side, and which of its words of the inflow each lane takes.
pub data Opening { sites: Row, picks: Row }

// Items in the order of their blocks, and where each block's start.
pub type ByBlock<T> { items: List<T>, starts: List<u32> }

fn by_block<T: Plain>(grid: Grid, take items: List<T>, block_of: fn(T) -> Size) -> ByBlock<T> {
  items.sort_by(item => block_of(item))
  starts = List.filled_by(
    grid.block_count() + 1,
    block => u32(items.partition_point(item => block_of(item) < block)),
  )
  ByBlock { items, starts }
}

pub inline fn ByBlock.within<T>(self, start: Size, end: Size) -> [T] {
  @items[@starts[start]..@starts[end]]
}

// Links are the sites that a particle can reach by moving each way, since both they and the sites
// behind them are air.
//
// Exits are the sites at which a particle that's moving each way has come from inside. A run of
// blocks has its sides in different bits, so their leavers can be overlaid and counted at once.
pub data Terrain {
  row_words: Size,
  slot_bits: SlotBits,
  vents: ByBlock<Vent>,
  doorways: ByBlock<Doorway>,
  places: List<Place> = [],
  openings: List<Opening> = [],
  links: List<Movers> = [],
  exits: List<Movers> = [no_movers],
}

pub fn Terrain.new(
  grid: Grid,
  air: Plane,
  sides: Sides,
  take vents: List<Vent>,
  take doorways: List<Doorway>,
) -> Terrain {
  var terrain = Terrain {
    row_words: grid.row_words(),
    slot_bits: sides.slot_bits,
    vents: by_block(grid, vents, vent => vent.block),
    doorways: by_block(grid, doorways, doorway => doorway.at / lanes),
  }

  var inner = copy air
  for k, word in sides.edges { inner[word.at] &= ~sides.sites[k] }

  var inflow = 0, overlaid = empty_row
  for block in 0..grid.block_count() {
    count = sides.edges[inflow..].find_where(word => word.at / lanes > block)
      else (sides.edges.size - inflow)
    (opening, exits) = opening_of(sides, inflow, count)
    if overlap(overlaid, opening.sites) {
      terrain.exits.push(no_movers)
      overlaid = empty_row
    }

    run = terrain.exits.size - 1
    overlay(edit overlaid, opening.sites)
    for way, sites in exits { overlay(edit terrain.exits[run][way], sites) }

    var place = Place {
      links: none,
      has_sides: opening.sites != empty_row,
      inflow: u32(inflow),
      exits: u32(run),
    }

    if links_of(grid, air, inner, block) is some(links) {
      place.links = u32(terrain.links.size)
      terrain.links.push(links)
    }

    terrain.places.push(place)
    terrain.openings.push(opening)
    inflow += count
  }

  terrain
}

// Returns the opening and the exits of the block that has these words of the edges.
fn opening_of(sides: Sides, first: Size, count: Size) -> (Opening, Movers) {
  var opening = Opening { sites: empty_row, picks: empty_row }, exits = no_movers
  for pick, word in sides.edges[first..][..count] {
    lane = word.at % lanes
    opening.sites[lane] = sides.sites[first + pick]
    opening.picks[lane] = u64(pick)
    for way, edit sites in exits { sites[lane] = sides.inward[Int(backward(way))][first + pick] }
  }

  (opening, exits)
}

// Returns none if no particle can bounce in the block. `inner` is the air that isn't on a side.
fn links_of(grid: Grid, air: Plane, inner: Plane, block: Size) -> Movers? {
  var links = no_movers, has_walls = false
  for way, edit row in links {
    for lane, edit linked in row {
      at = block * lanes + lane
      linked = air[at] & grid.facing(air, backward(way), at)
      if (inner[at] | grid.facing(inner, backward(way), at)) & ~linked != 0 { has_walls = true }
    }
  }

  if has_walls { links } else { none }
}

fn backward(way: Int) -> Direction { Direction.all[way].opposite() }

fn overlap(a: Row, b: Row) -> Bool {
  for k in 0..lanes {
    if a[k] & b[k] != 0 { return true }
  }

  false
}

fn overlay(edit row: Row, other: Row) {
  for k in 0..lanes { row[k] |= other[k] }
}
