// The packed gas: a bit plane for each direction, and the step that moves and collides them.
import cpu/simd512
import ./collision { Sites, choose, collide, direction_count, occupied }
import ./grid { Grid, Patch, Plane }

// A list of words for each Direction.
pub type Planes = [List<u64>; direction_count]

// `air` has the sites that aren't wall. A step writes to `spare`, and then swaps it with `planes`.
pub type Gas { pub readonly grid: Grid, air: Plane, planes: Planes, spare: Planes }
  // No particle is ever in a wall.
  claim all_in_air(@planes, @air)
  claim all_in_air(@spare, @air)

spec fn in_air(plane: [u64], air: [u64]) -> Bool {
  plane.size == air.size and every at in 0..air.size { plane[at] & ~air[at] == 0 }
}

spec fn all_in_air(planes: Planes, air: [u64]) -> Bool {
  every direction in 0..direction_count { in_air(planes[direction], air) }
}

spec fn total(planes: Planes) -> Int { planes.sum(plane => particles(plane)) }

spec fn particles(plane: [u64]) -> Int { plane.sum(word => word.count_ones()) }

// Makes a vacuum. Beyond the grid, there's wall.
pub fn Gas.new(grid: Grid, is_air: fn(Int, Int) -> Bool) -> Gas {
  air = grid.plane_where(is_air)
  Gas { grid, air, planes: empty_planes(air.size), spare: empty_planes(air.size) }
}

pub fn empty_planes(word_count: Size) -> Planes {
  plane = List.filled(word_count, u64(0))
  [plane, plane, plane, plane, plane, plane, plane]
}

pub simd fn Gas.particle_count(self) -> Int {
  @planes.sum(plane => plane.sum(word => word.count_ones()))
}

// The particles at one site, with a bit for each Direction.
pub fn Gas.site(self, x: Int, y: Int) -> u8 {
  bit = @grid.bit(x, y)
  var site: u8 = 0
  for direction, plane in @planes { site |= u8((plane[bit / 64] >> (bit % 64)) & 1) << direction }
  site
}

// Counts a patch's particles in each Direction.
pub simd fn Gas.census(self, patch: Patch) -> [Int; direction_count] {
  var counts = [0; direction_count]
  for direction, plane in @planes {
    for word in patch {
      counts[direction] += (plane[word.at] & word.sites).count_ones()
    }
  }

  counts
}

// Replaces the particles at a patch's sites, apart from any that are wall. `fresh` has a word for
// each of the patch's. Returns how many particles the gas gained, which may be negative.
pub fn Gas.refill(edit self, patch: Patch, fresh: Planes) -> Int {
  claim total(@planes) == total(old @planes) + result

  var gained = 0
  for direction in 0..direction_count {
    gained += refill_plane(edit @planes[direction], @air, patch, fresh[direction])
  }

  gained
}

simd fn refill_plane(edit plane: [u64], air: [u64], patch: Patch, fresh: [u64]) -> Int {
  require plane.size == air.size, fresh.size == patch.size
  claim if in_air(old plane, air) { in_air(plane, air) }
  claim particles(plane) == particles(old plane) + result

  var gained = 0
  for k, word in patch {
    before = plane[word.at]
    after = choose(word.sites & air[word.at], fresh[k], before)
    plane[word.at] = after
    gained += after.count_ones() - before.count_ones()
  }

  gained
}

// Moves each particle to the next site, or turns it around if that's a wall. Then collides them.
pub fn Gas.step(edit self, coins: [u64]) {
  require coins.size == @air.size

  sweep(@planes, @air, coins, @grid.row_words(), edit @spare)
  swap(edit @planes, edit @spare)
}

simd fn sweep(from: Planes, air: [u64], coins: [u64], row: Size, edit to: Planes) {
  // The sizes are spelled out so that the loop has no guards, and can be vectorized.
  require coins.size == air.size
  require from[0].size == air.size, from[1].size == air.size, from[2].size == air.size
  require from[3].size == air.size, from[4].size == air.size, from[5].size == air.size
  require from[6].size == air.size
  require to[0].size == air.size, to[1].size == air.size, to[2].size == air.size
  require to[3].size == air.size, to[4].size == air.size, to[5].size == air.size
  require to[6].size == air.size
  proved require all_in_air(from, air), all_in_air(to, air)
  claim all_in_air(to, air)

  simd512.enable()
  for at in row + 1..air.size - row - 1 {
    (above, below) = (at - row, at + row)
    here = air[at]
    sites = collide(
      [
        arriving(here, from_left(air, at), from_left(from[0], at), from[3][at]),
        arriving(here, air[below], from[1][below], from[4][at]),
        arriving(here, from_right(air, below), from_right(from[2], below), from[5][at]),
        arriving(here, from_right(air, at), from_right(from[3], at), from[0][at]),
        arriving(here, air[above], from[4][above], from[1][at]),
        arriving(here, from_left(air, above), from_left(from[5], above), from[2][at]),
        from[6][at],
      ],
      coins[at],
    )
    prove in_air(from[6], air)
    prove occupied(sites) & ~here == 0
    prove every direction in 0..direction_count { sites[direction] & ~here == 0 }

    // A loop over the directions here would stop the outer one from being vectorized.
    to[0][at] = sites[0]
    to[1][at] = sites[1]
    to[2][at] = sites[2]
    to[3][at] = sites[3]
    to[4][at] = sites[4]
    to[5][at] = sites[5]
    to[6][at] = sites[6]
  }
}

// The particles that end a move heading one way. They come from the site behind, unless that's a
// wall, and then they're the ones that ran into it.
inline fn arriving(air: u64, air_behind: u64, behind: u64, oncoming: u64) -> u64 {
  air & choose(air_behind, behind, oncoming)
}

// Gives each site of a word the bit before its own.
inline fn from_left(plane: [u64], at: Int) -> u64 { (plane[at] <<% 1) | (plane[at - 1] >> 63) }

// Gives each site of a word the bit after its own.
inline fn from_right(plane: [u64], at: Int) -> u64 { (plane[at] >> 1) | (plane[at + 1] <<% 63) }
