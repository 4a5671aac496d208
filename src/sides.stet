// The open sides of the lattice, which are its first and last columns.
//
// Their air is replaced after every step, so all that matters there is which particles arrive and
// which are about to move in. The sweep counts the first and writes the second, and leaves junk in
// the sides' other places and in the bits beyond them. None of that can reach the rest of the gas.
import ./collision { moving_count }
import ./grid { Patch, patch_of }
import ./layout { Layout }
import ./row { lanes }

// A side's word has at most two of its sites, so one word of *inflow* can hold the particles of
// every direction, each rotated by its own number of slots. Two directions can share a slot, as one
// only leads in from the left and the other from the right.
pub const slots: [Int; moving_count] = [0, 1, 1, 0, 2, 2]

// `edges` also takes in the top and bottom rows, and the inflow has a word for each of its words.
// So do `sites`, which are those on the sides, and `inward`, which are those of them from which
// each direction leads in. Those two are padded to whole rows. `slot_bits` is how far apart slots
// are.
pub data Sides { edges: Patch, sites: List<u64>, inward: List<List<u64>>, slot_bits: SlotBits }

pub type SlotBits = Int where 1 <= it < 32

pub fn Sides.new(layout: Layout) -> Sides {
  edges = patch_of(layout.edges)
  size = edges.size.round_up(lanes)
  var sites = edges.map(word => layout.air[word.at] & ~layout.inner[word.at])
  sites.grow_to(size, 0)
  inward = List.filled_by(moving_count, way => {
    List.filled_by(size, k => if k < edges.size { layout.entries(way, edges[k].at) } else { 0 })
  })

  Sides { edges, slot_bits: slot_bits(sites), sites, inward }
}

pub fn Sides.rows(self) -> Size { @sites.size / lanes }

// Counts the particles that a step loses track of, since they're at the sides and aren't about to
// move in. `particles` has each Direction's words of `edges`.
pub simd fn Sides.idle(self, particles: [List<u64>]) -> Int {
  var count = 0
  for way, words in particles {
    count += count_within(words, @sites)
    if way < moving_count { count -= count_within(words, @inward[way]) }
  }

  count
}

inline fn count_within(words: [u64], masks: [u64]) -> Int {
  var count = 0
  for k, mask in masks[..words.size] { count += (words[k] & mask).count_ones() }
  count
}

// Finds a spacing at which the slots of two sites in a word never overlap.
fn slot_bits(sites: [u64]) -> SlotBits {
  for bits in 1..32 {
    if sites.all(word => word & (word.rotate_left(bits) | word.rotate_left(2 * bits)) == 0) {
      return bits
    }
  }

  panic("the two sides are one of only two distances apart")
}
