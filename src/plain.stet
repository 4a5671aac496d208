// The gas a site at a time, which the packed one is tested against. It calls none of that code.
// Only the tests and the scripts use it.

// A site's particles, with a bit for each direction.
pub type Site = u8 where it < 128

const e = 1
const ne = 2
const nw = 4
const w = 8
const sw = 16
const se = 32
const still = 64

// Heads moves a site to the next state of its cycle, and tails to the one before. Each cycle also
// holds when it's turned by any multiple of 60 degrees.
const cycles: List<List<Site>> = [
  [e | w, ne | sw, nw | se],
  [e | w | still, ne | sw | still, nw | se | still],
  [e | w | ne | sw, ne | sw | nw | se, nw | se | e | w],
  [e | w | ne | sw | still, ne | sw | nw | se | still, nw | se | e | w | still],
  [e | nw | sw, w | ne | se],
  [e | nw | sw | still, w | ne | se | still],
  [e | still, ne | se],
  [e | ne | sw, ne | se | still, e | nw | se],
  [e | ne | sw | still, e | w | ne | se, e | nw | se | still],
  [e | ne | sw | nw | se, e | w | ne | se | still],
]

const after_heads = outcomes(1)
const after_tails = outcomes(-1)

fn outcomes(places: Int) -> List<Site> {
  var after = List.filled_by(128, site => Site(site))
  for cycle in cycles {
    for turns in 0..6 {
      for at, site in cycle {
        after[turned(site, turns)] = turned(cycle[(at + places).floor_mod(cycle.size)], turns)
      }
    }
  }

  after
}

fn turned(site: Site, turns: Int) -> Site {
  var result = site & still
  for direction in 0..6 {
    if has(site, direction) { result |= u8(1) << ((direction + turns) % 6) }
  }

  result
}

pub fn has(site: Site, direction: Int) -> Bool { (site >> direction) & 1 == 1 }

pub fn collided(site: Site, heads: Bool) -> Site {
  if heads { after_heads[site] } else { after_tails[site] }
}

// Sites are listed row by row, and a wall is none.
pub data Gas { width: Int, height: Int, sites: List<Site?> }

// Returns the site next to (x, y), or none if there's a wall or the edge that way.
fn Gas.neighbor(self, x: Int, y: Int, direction: Int) -> Int? {
  moves = if y % 2 == 0 {
    [(1, 0), (0, -1), (-1, -1), (-1, 0), (-1, 1), (0, 1)]
  } else {
    [(1, 0), (1, -1), (0, -1), (-1, 0), (0, 1), (1, 1)]
  }

  (to_x, to_y) = (x + moves[direction].0, y + moves[direction].1)
  if not (0 <= to_x < @width and 0 <= to_y < @height) { return none }
  to = to_y * @width + to_x
  if @sites[to] is none { none } else { to }
}

pub fn Gas.step(edit self, is_heads: fn(Int, Int) -> Bool) {
  var moved = List.filled(@sites.size, u8(0))
  for at, place in @sites {
    site = place else continue
    moved[at] |= site & still
    for direction in 0..6 {
      if not has(site, direction) { continue }
      if @neighbor(at % @width, at / @width, direction) is some(to) {
        moved[to] |= u8(1) << direction
      } else {
        moved[at] |= u8(1) << ((direction + 3) % 6)
      }
    }
  }

  for at, site in moved {
    if @sites[at] is not none {
      @sites[at] = collided(site, is_heads(at % @width, at / @width))
    }
  }
}

pub fn Gas.particle_count(self) -> Int { @sites.sum(site => (site else 0).count_ones()) }
