// Why a terrain's runs can share their exits, and why its tables never lead into a wall.
part of terrain

proof fn joined_run_has(a: Run, b: Run, both: Run, layout: Layout, block: Int) {
  require both.joins(a, b), are_apart(a.sides, b.sides), a.has(layout, block)
  require covers_all(a.sides, a.exits), covers_all(b.sides, b.exits)
  claim both.has(layout, block) and covers_all(both.sides, both.exits)

  unfold covers_sides(a.sides, layout, block)
  prove covers_sides(both.sides, layout, block) by {
    unfold covers_sides(both.sides, layout, block)
  }

  prove every way in 0..moving_count {
    every k in 0..lanes {
      both.exits[way][k] & layout.sides_at(block * lanes + k)
          == a.exits[way][k] & layout.sides_at(block * lanes + k)
        and both.exits[way][k] & ~both.sides[k] == 0
    }
  } by {
    joined_words(
      a.sides[k],
      a.exits[way][k],
      b.sides[k],
      b.exits[way][k],
      layout.sides_at(block * lanes + k),
    )
  }
}

proof fn joined_words(a_sides: u64, a_exits: u64, b_sides: u64, b_exits: u64, own: u64) {
  require a_sides & b_sides == 0,
    a_exits & ~a_sides == 0,
    b_exits & ~b_sides == 0,
    own & ~a_sides == 0
  claim (a_exits | b_exits) & own == a_exits & own by bits
  claim (a_exits | b_exits) & ~(a_sides | b_sides) == 0 by bits
}

proof fn covered_sides_are_apart(a_sides: Row, b_sides: Row, layout: Layout, a: Int, b: Int) {
  require are_apart(a_sides, b_sides),
    covers_sides(a_sides, layout, a),
    covers_sides(b_sides, layout, b)
  claim sides_are_apart(layout, a, b)
}

// No link or opening of a block leads into a wall.
pub proof fn place_misses_walls(terrain: Terrain, block: Int) {
  require 0 <= block < terrain.places.size
  claim misses(terrain.openings[block].sites, terrain.walls, block)
  claim if terrain.places[block].links is some(at) {
    at < terrain.links.size and all_miss(terrain.links[at], terrain.walls, block)
  } else {
    every k in 0..lanes { word_of(terrain.walls, block * lanes + k) == 0 }
  }

  layout = terrain.layout
  unfold has_links(layout, terrain.walls, block, terrain.places[block].links, terrain.links)
  prove every k in 0..lanes {
    layout.sides_at(block * lanes + k) & word_of(terrain.walls, block * lanes + k) == 0
  } by {
    air_misses_walls(terrain, layout.sides_at(block * lanes + k), block * lanes + k)
  }

  prove every way in 0..moving_count {
    every k in 0..lanes {
      layout.passages_at(back(way), block * lanes + k) & word_of(terrain.walls, block * lanes + k)
        == 0
    }
  } by {
    passages_are_air(layout, back(way), block * lanes + k)
    air_misses_walls(terrain, layout.passages_at(back(way), block * lanes + k), block * lanes + k)
  }
}

pub proof fn inner_misses_walls(terrain: Terrain, sites: Row, block: Int) {
  require is_inner(sites, terrain.layout, block)
  claim misses(sites, terrain.walls, block)

  prove every k in 0..lanes { sites[k] & word_of(terrain.walls, block * lanes + k) == 0 } by {
    passages_are_air(terrain.layout, 0, block * lanes + k)
    air_misses_walls(terrain, sites[k], block * lanes + k)
  }
}

proof fn air_misses_walls(terrain: Terrain, sites: u64, at: Int) {
  require sites & ~word_of(terrain.air, at) == 0
  claim sites & word_of(terrain.walls, at) == 0

  prove word_of(terrain.air, at) & word_of(terrain.walls, at) == 0
}
