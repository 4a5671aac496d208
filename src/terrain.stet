// What a step needs to know about each block, worked out once: its walls, sides, vents and
// doorways.
import ./collision { Direction, moving_count }
import ./doorway { Doorway }
import ./draw { Vent }
import ./grid { Grid, Plane }
import ./row { Row, empty_row, lanes, row_at }
import ./sides { Sides, SlotBits }

// A row for each moving Direction.
pub type Movers = [Row; moving_count]

pub const no_movers: Movers = [empty_row; moving_count]

// About one block. It has `links` if there's a wall in it or beside it. `inflow` is where its
// words of the inflow start, and `exits` is shared by a run of blocks.
pub data Place { links: u32?, has_sides: Bool, inflow: u32, exits: u32 }

// A block's sites that are on a side, and which of its words of the inflow each lane takes.
pub data Opening { sites: Row, picks: Row }

// Items in the order of their blocks, and where each block's start.
pub type ByBlock<T> { items: List<T>, starts: List<u32> }

fn by_block<T: Plain>(grid: Grid, take items: List<T>, block_of: fn(T) -> Size) -> ByBlock<T> {
  items.sort_by(item => block_of(item))
  starts = List.filled_by(
    grid.block_count() + 1,
    block => u32(items.partition_point(item => block_of(item) < block)),
  )
  ByBlock { items, starts }
}

pub inline fn ByBlock.within<T>(self, start: Size, end: Size) -> [T] {
  @items[@starts[start]..@starts[end]]
}

// Links are the sites that a particle can reach by moving each way, since both they and the sites
// behind them are air.
//
// Exits are the sites at which a particle that's moving each way has come from inside. A run of
// blocks has its sides in different bits, so their leavers can be overlaid and counted at once.
pub data Terrain {
  row_words: Size,
  slot_bits: SlotBits,
  vents: ByBlock<Vent>,
  doorways: ByBlock<Doorway>,
  places: List<Place> = [],
  openings: List<Opening> = [],
  links: List<Movers> = [],
  exits: List<Movers> = [no_movers],
}

pub fn Terrain.new(
  grid: Grid,
  air: Plane,
  sides: Sides,
  take vents: List<Vent>,
  take doorways: List<Doorway>,
) -> Terrain {
  var terrain = Terrain {
    row_words: grid.row_words(),
    slot_bits: sides.slot_bits,
    vents: by_block(grid, vents, vent => vent.block),
    doorways: by_block(grid, doorways, doorway => doorway.at / lanes),
  }

  inner = List.filled_by(air.size, at => air[at] & ~sides.sites[at])
  air_behind = List.filled_by(moving_count, way => grid.facing(air, backward(way)))
  inner_behind = List.filled_by(moving_count, way => grid.facing(inner, backward(way)))
  var inflow = 0, overlaid = empty_row
  for block in 0..grid.block_count() {
    var links = no_movers, has_walls = false, first_inflow = inflow
    var opening = Opening { sites: row_at(sides.sites, block), picks: empty_row }
    if lanes_overlap(overlaid, opening.sites) {
      terrain.exits.push(no_movers)
      overlaid = empty_row
    }

    edit exits = terrain.exits[terrain.exits.size - 1]
    for k in 0..lanes {
      at = block * lanes + k
      overlaid[k] |= opening.sites[k]
      if sides.edges.get(inflow)?.at == at {
        opening.picks[k] = u64(inflow - first_inflow)
        inflow += 1
      }

      for way in 0..moving_count {
        links[way][k] = air[at] & air_behind[way][at]
        exits[way][k] |= sides.inward[Int(backward(way))][at]
        if (inner[at] | inner_behind[way][at]) & ~links[way][k] != 0 { has_walls = true }
      }
    }

    terrain.places.push(Place {
      links: if has_walls { u32(terrain.links.size) } else { none },
      has_sides: opening.sites != empty_row,
      inflow: u32(first_inflow),
      exits: u32(terrain.exits.size - 1),
    })

    terrain.openings.push(opening)
    if has_walls { terrain.links.push(links) }
  }

  terrain
}

fn backward(way: Int) -> Direction { Direction.all[way].opposite() }

fn lanes_overlap(a: Row, b: Row) -> Bool {
  for k in 0..lanes {
    if a[k] & b[k] != 0 { return true }
  }

  false
}
