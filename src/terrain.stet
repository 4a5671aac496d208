// What a step needs to know about each block, worked out once: its walls, sides, vents and
// doorways.
import ./collision { Direction, moving_count }
import ./doorway { Doorway }
import ./draw { Vent }
import ./grid { Grid, Plane, has_bit, word_of }
import ./row { Row, empty_row, lanes, row_at }
import ./sides { Sides, SlotBits }

// A row for each moving Direction.
pub type Movers = [Row; moving_count]

pub const no_movers: Movers = [empty_row; moving_count]

// About one block. It has `links` if there's a wall in it or beside it. `inflow` is where its
// words of the inflow start, and `exits` is shared by a run of blocks.
pub data Place { links: u32?, has_sides: Bool, inflow: u32, exits: u32 }

// A block's sites that are on a side, and which of its words of the inflow each lane takes.
pub data Opening { sites: Row, picks: Row }

// Items in the order of their blocks, and where each block's start.
pub type ByBlock<T> { pub readonly items: List<T>, starts: List<u32> }

fn by_block<T: Plain>(grid: Grid, take items: List<T>, block_of: fn(T) -> Size) -> ByBlock<T> {
  items.sort_by(item => block_of(item))
  starts = List.filled_by(
    grid.block_count() + 1,
    block => u32(items.partition_point(item => block_of(item) < block)),
  )
  ByBlock { items, starts }
}

pub inline fn ByBlock.within<T>(self, start: Size, end: Size) -> [T] {
  @items[@starts[start]..@starts[end]]
}

// Links are the sites that a particle can reach by moving each way, since both they and the sites
// behind them are air.
//
// Exits are the sites at which a particle that's moving each way has come from inside. A run of
// blocks has its sides in different bits, so their leavers can be overlaid and counted at once.
pub type Terrain {
  pub readonly grid: Grid,
  pub readonly air: Plane,
  pub readonly walls: ProofOnly<Plane>,
  pub readonly row_words: Size,
  pub readonly slot_bits: SlotBits,
  pub readonly vents: ByBlock<Vent>,
  pub readonly doorways: ByBlock<Doorway>,
  pub readonly places: List<Place>,
  pub readonly openings: List<Opening>,
  pub readonly links: List<Movers>,
  pub readonly exits: List<Movers>,
}
  // Every site that isn't air is one of the walls.
  claim every y in 0..@grid.height {
    every bit in @grid.row_start(y)..@grid.row_start(y) + @grid.width {
      has_bit(word_of(@air, bit / 64), bit) or has_bit(word_of(@walls, bit / 64), bit)
    }
  }
  claim every at, sites in @air { sites & word_of(@walls, at) == 0 }
  // No link, opening or vent leads into a wall.
  claim every block, place in @places { is_walled(place, @links, @walls, block) }
  claim every block, opening in @openings { misses(opening.sites, @walls, block) }
  claim every vent in @vents.items { misses(vent.sites, @walls, vent.block) }

// Whether a block's row has none of a plane's sites.
pub spec fn misses(row: Row, plane: [u64], block: Int) -> Bool {
  every k in 0..lanes { row[k] & word_of(plane, block * lanes + k) == 0 }
}

pub spec fn all_miss(rows: Movers, plane: [u64], block: Int) -> Bool {
  every way in 0..moving_count { misses(rows[way], plane, block) }
}

spec fn is_walled(place: Place, links: [Movers], walls: [u64], block: Int) -> Bool {
  if place.links is some(at) {
    at < links.size and all_miss(links[at], walls, block)
  } else {
    every k in 0..lanes { word_of(walls, block * lanes + k) == 0 }
  }
}

pub fn Terrain.new(
  grid: Grid,
  air: Plane,
  sides: Sides,
  vents: [Vent],
  take doorways: List<Doorway>,
) -> Terrain {
  walls = without(grid.full_plane(), air)
  var places = List<Place>(), openings = List<Opening>(), links = List<Movers>()
  var exits: List<Movers> = [no_movers]

  var inner = copy air
  for k, word in sides.edges { inner[word.at] &= ~sides.sites[k] }

  var inflow = 0, overlaid = empty_row
  for block in 0..grid.block_count() {
    invariant places.size == block and openings.size == block
    invariant every done, place in places { is_walled(place, links, walls, done) }
    invariant every done, opening in openings { misses(opening.sites, walls, done) }

    count = sides.edges[inflow..].find_where(word => word.at / lanes > block)
      else (sides.edges.size - inflow)
    (opening, own_exits) = opening_of(sides, inflow, count)
    if overlap(overlaid, opening.sites) {
      exits.push(no_movers)
      overlaid = empty_row
    }

    run = exits.size - 1
    overlay(edit overlaid, opening.sites)
    for way, sites in own_exits { overlay(edit exits[run][way], sites) }

    var place = Place {
      links: none,
      has_sides: opening.sites != empty_row,
      inflow: u32(inflow),
      exits: u32(run),
    }

    if links_of(grid, air, inner, walls, block) is some(own_links) {
      place.links = u32(links.size)
      links.push(own_links)
    }

    places.push(place)
    openings.push(Opening { ..opening, sites: outside(opening.sites, walls, block) })
    inflow += count
  }

  open_vents = vents.map(vent => Vent { ..vent, sites: outside(vent.sites, walls, vent.block) })
  Terrain {
    grid,
    air,
    walls: proof_only(walls),
    row_words: grid.row_words(),
    slot_bits: sides.slot_bits,
    vents: by_block(grid, open_vents, vent => vent.block),
    doorways: by_block(grid, doorways, doorway => doorway.at / lanes),
    places,
    openings,
    links,
    exits,
  }
}

fn without(plane: Plane, other: Plane) -> Plane {
  require plane.size == other.size
  claim result.size == plane.size
  claim every at in 0..plane.size { result[at] == plane[at] & ~other[at] }

  List.filled_by(plane.size, at => plane[at] & ~other[at])
}

// The sites of a block's row that aren't a plane's.
fn outside(row: Row, plane: Plane, block: Size) -> Row {
  claim misses(result, plane, block)

  var kept = empty_row
  for k in 0..lanes { kept[k] = row[k] & ~plane[block * lanes + k] }
  kept
}

// Returns the opening and the exits of the block that has these words of the edges.
fn opening_of(sides: Sides, first: Size, count: Size) -> (Opening, Movers) {
  var opening = Opening { sites: empty_row, picks: empty_row }, exits = no_movers
  for pick, word in sides.edges[first..][..count] {
    lane = word.at % lanes
    opening.sites[lane] = sides.sites[first + pick]
    opening.picks[lane] = u64(pick)
    for way, edit sites in exits { sites[lane] = sides.inward[Int(backward(way))][first + pick] }
  }

  (opening, exits)
}

// Returns none if there's no wall in the block or beside it. `inner` is the air that isn't on a
// side.
fn links_of(grid: Grid, air: Plane, inner: Plane, walls: Plane, block: Size) -> Movers? {
  proved require every at, sites in air { sites & word_of(walls, at) == 0 }
  claim if result is some(links) {
    all_miss(links, walls, block)
  } else {
    every k in 0..lanes { word_of(walls, block * lanes + k) == 0 }
  }

  var links = no_movers, has_walls = row_at(walls, block) != empty_row
  for way in 0..moving_count {
    invariant all_miss(links, walls, block)

    for lane in 0..lanes {
      invariant all_miss(links, walls, block)

      at = block * lanes + lane
      linked = air[at] & grid.facing(air, backward(way), at)
      prove linked & word_of(walls, at) == 0
      links[way][lane] = linked
      if (inner[at] | grid.facing(inner, backward(way), at)) & ~linked != 0 { has_walls = true }
    }
  }

  if has_walls { links } else { none }
}

fn backward(way: Int) -> Direction { Direction.all[way].opposite() }

fn overlap(a: Row, b: Row) -> Bool {
  for k in 0..lanes {
    if a[k] & b[k] != 0 { return true }
  }

  false
}

fn overlay(edit row: Row, other: Row) {
  for k in 0..lanes { row[k] |= other[k] }
}
