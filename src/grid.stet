// Where each site of the hexagonal lattice is kept in a bit plane.
//
// Row 0 is at the top, and odd rows lie half a spacing to the right. In a plane, rows follow one
// another, and each odd row starts one bit late. That skew gives every site its neighbors at the
// same distances, whichever kind of row it's in: 1 bit away, a row's words away, and both. So one
// loop over the words moves the whole gas. The bits between and around the rows are never sites.
import ./collision { Direction }
import ./row { lanes }

// A lattice with two sides this long wouldn't fit in any machine's memory.
pub type Side = Int where 1 <= it <= 1 << 24

pub data Grid { width: Side, height: Side }

pub data Rectangle { left: Size, top: Size, width: Side, height: Side }

// A bit for each site.
pub type Plane = List<u64>

// There are no sites beyond the ends of a plane.
pub spec fn word_of(plane: [u64], at: Int) -> u64 {
  if 0 <= at < plane.size { plane[at] } else { 0 }
}

// Whether a site's bit is set, given the word of a plane that it's in.
pub spec fn has_bit(word: u64, bit: Int) -> Bool { (word >> bit.floor_mod(64)) & 1 == 1 }

// A set of sites, as only those words of a plane that have some of them.
pub type Patch = List<PatchWord>
pub data PatchWord { at: Size, sites: u64 }

// There's always a spare bit, so that the end of one row doesn't touch the start of the next.
pub fn Grid.row_words(self) -> Size { @width / 64 + 1 }

// The empty words at each end of a plane, which give every word that has sites its neighbors.
pub fn Grid.padding(self) -> Size { @row_words() + 1 }

// The gas is worked on in blocks, each of which is a vector of words from every plane.
pub fn Grid.block_count(self) -> Size {
  (@bit(@width - 1, @height - 1) / 64 + 1 + @padding()).ceil_div(lanes)
}

pub fn Grid.word_count(self) -> Size { lanes * @block_count() }

// The most blocks that a particle can cross in a step.
pub fn Grid.reach(self) -> Size { @row_words() / lanes + 1 }

pub fn Grid.site_count(self) -> Size { @width * @height }

pub spec fn Grid.row_start(self, y: Int) -> Int {
  opaque
  64 * (@width / 64 + 2 + y * (@width / 64 + 1)) + (y + 1) / 2
}

// Whether a plane has all of the bits in a range.
pub spec fn covers(plane: [u64], first: Int, end: Int) -> Bool {
  every bit in first..end { has_bit(word_of(plane, bit / 64), bit) }
}

pub fn Grid.bit(self, x: Int, y: Int) -> Size {
  require 0 <= x < @width, 0 <= y < @height
  claim result == @row_start(y) + x

  64 * (@padding() + y * @row_words()) + (y + 1) / 2 + x
}

pub proof fn bit_is_in_a_block(grid: Grid, x: Int, y: Int) {
  require 0 <= x < grid.width, 0 <= y < grid.height
  claim grid.bit(x, y) / 64 / lanes < grid.block_count()
}

pub fn Grid.empty_plane(self) -> Plane { List.filled(@word_count(), u64(0)) }

// Sets or clears the sites of a rectangle.
pub fn Grid.paint(self, edit plane: Plane, area: Rectangle, is_set: Bool = true) {
  for y in area.top..area.top + area.height {
    paint_bits(edit plane, @bit(area.left, y), @bit(area.left + area.width - 1, y) + 1, is_set)
  }
}

inline fn paint_bits(edit plane: Plane, first: Size, end: Size, is_set: Bool) {
  claim if is_set { covers(plane, first, end) and has_all_of(plane, old plane) }

  for at in first / 64..end.ceil_div(64) {
    invariant if is_set {
      covers(plane, first, min(64 * at, end)) and has_all_of(plane, old plane)
    }

    sites = bits_below(end - 64 * at) & ~bits_below(first - 64 * at)
    prove every bit in max(first, 64 * at)..min(end, 64 * at + 64) { has_bit(sites, bit) }
    plane[at] = if is_set { plane[at] | sites } else { plane[at] & ~sites }
  }
}

spec fn has_all_of(plane: [u64], other: [u64]) -> Bool {
  plane.size == other.size and every at in 0..plane.size { other[at] & ~plane[at] == 0 }
}

pub fn Grid.full_plane(self) -> Plane {
  claim every y in 0..@height { covers(result, @row_start(y), @row_start(y) + @width) }

  var plane = @empty_plane()
  for y in 0..@height {
    paint_bits(edit plane, @bit(0, y), @bit(0, y) + @width, true)
  }

  plane
}

pub fn Grid.plane_of(self, areas: [Rectangle]) -> Plane {
  var plane = @empty_plane()
  for area in areas { @paint(edit plane, area) }
  plane
}

pub fn Grid.all(self) -> Rectangle {
  Rectangle { left: 0, top: 0, width: @width, height: @height }
}

pub fn without(plane: Plane, other: Plane) -> Plane {
  require plane.size == other.size
  claim result.size == plane.size
  claim every at in 0..plane.size { result[at] == plane[at] & ~other[at] }

  List.filled_by(plane.size, at => plane[at] & ~other[at])
}

// A step in a moving Direction goes this many words, and then this many bits.
pub spec fn words_along(way: Int, row_words: Int) -> Int {
  if way == 1 or way == 2 { -row_words } else if way == 4 or way == 5 { row_words } else { 0 }
}

pub spec fn bits_along(way: Int) -> Int {
  if way == 0 or way == 5 { 1 } else if way == 2 or way == 3 { -1 } else { 0 }
}

// Gives each bit the one that's `bits` further on. `next` is the word on that side.
pub spec fn pulled(word: u64, next: u64, bits: Int) -> u64 {
  if bits > 0 {
    (word >> 1) | (next <<% 63)
  } else if bits < 0 {
    (word <<% 1) | (next >> 63)
  } else {
    word
  }
}

// Gives each site of a word its neighbor's bit of a plane.
pub spec fn ahead(plane: [u64], row_words: Int, way: Int, at: Int) -> u64 {
  near = at + words_along(way, row_words)
  pulled(word_of(plane, near), word_of(plane, near + bits_along(way)), bits_along(way))
}

// Returns the bits of a word whose neighbor in that direction is one of `plane`'s.
pub inline fn Grid.facing(self, plane: Plane, way: Direction, at: Size) -> u64 {
  claim if way is not :rest { result == ahead(plane, @row_words(), Int(way), at) }

  bit = 64 * (at - @row_words() * way.up) + (way.right - way.up) / 2
  (first, shift) = (bit.floor_div(64), bit.floor_mod(64))

  // There are no sites beyond the ends of a plane.
  (low, high) = (plane.get(first) else 0, plane.get(first + 1) else 0)
  (low >> shift) | ((high <<% 1) <<% (63 - shift))
}

// How many of a plane's words before this one have sites, which is its place in the plane's patch.
pub spec fn rank(plane: [u64], at: Int) -> Int {
  claim result >= 0

  if at <= 0 { 0 } else { rank(plane, at - 1) + Int(word_of(plane, at - 1) != 0) }
}

// Whether a patch lists the words of a plane that have sites, as far as `end`.
pub spec fn lists(patch: [PatchWord], plane: [u64], end: Int) -> Bool {
  patch.size == rank(plane, end) and every at in 0..end {
    word_of(plane, at) == 0 or (rank(plane, at) < patch.size and patch[rank(plane, at)].at == at)
  }
}

pub fn patch_of(plane: Plane) -> Patch {
  claim lists(result, plane, plane.size)

  var patch = List<PatchWord>()
  for at, sites in plane {
    if sites != 0 { patch.push(PatchWord { at, sites }) }
  }

  patch
}

// The bits of a word whose places are less than `end`, which may be outside it.
pub inline fn bits_below(end: Int) -> u64 {
  claim every place in 0..64 { has_bit(result, place) == (place < end) } by bits

  if end >= 64 { ~u64(0) } else { ~(~u64(0) <<% end.clamp(0, 63)) }
}
