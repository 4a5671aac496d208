// What the sweep needs to know about each block's walls, worked out once.
import ./collision { Direction, moving_count }
import ./grid { Grid, Plane }
import ./row { Row, empty_row, lanes, row_at }

// A row for each moving Direction.
pub type Movers = [Row; moving_count]

// `links` is an index into the terrain's, if the block has a wall in it or beside it.
pub data Place { links: u32? }

// Links are the sites that a particle can reach by moving each way, since both they and the sites
// behind them are air.
pub data Terrain { row_words: Size, places: List<Place>, links: List<Movers> }

pub fn Terrain.new(grid: Grid, air: Plane) -> Terrain {
  behind = List.filled_by(moving_count, way => grid.facing(air, Direction.all[way].opposite()))
  var places = List<Place>(), links = List<Movers>()
  for at in 0..grid.block_count() {
    here = row_at(air, at)
    if behind.all(plane => row_at(plane, at) == here) {
      places.push(Place { links: none })
      continue
    }

    var linked = [empty_row; moving_count]
    for way, plane in behind {
      for k in 0..lanes { linked[way][k] = here[k] & plane[at * lanes + k] }
    }

    places.push(Place { links: u32(links.size) })
    links.push(linked)
  }

  Terrain { row_words: grid.row_words(), places, links }
}
