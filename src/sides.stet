// The open sides of the lattice, which are its first and last columns.
//
// Their air is replaced after every step, so all that matters there is which particles arrive and
// which are about to move in. The sweep counts the first and writes the second, and leaves junk in
// the sides' other places and in the bits beyond them. None of that can reach the rest of the gas.
part proofs/inflow

import ./collision { moving_count }
import ./grid { Patch, PatchWord, lists, patch_of, rank, word_of }
import ./layout { Layout, passages_are_air }
import ./ledger { over_ways }
import ./ones { ones_add_up, ones_rotated }
import ./row { lanes }

// A side's word has at most two of its sites, so one word of *inflow* can hold the particles of
// every direction, each rotated by its own number of slots. Two directions can share a slot, as one
// only leads in from the left and the other from the right.
pub const slots: [Int; moving_count] = [0, 1, 1, 0, 2, 2]

// `edges` also takes in the top and bottom rows, and the inflow has a word for each of its words.
// So do `sites`, which are those on the sides, and `inward`, which are those of them from which
// each direction leads in. Those two are padded to whole rows. `slot_bits` is how far apart slots
// are.
pub type Sides {
  pub readonly layout: ProofOnly<Layout>,
  pub readonly edges: Patch,
  pub readonly sites: List<u64>,
  pub readonly inward: List<List<u64>>,
  pub readonly slot_bits: SlotBits,
}
  claim @inward.size == moving_count and lists(@edges, @layout.edges, @layout.edges.size)
  claim every way in 0..moving_count { are_entries(@inward[way], @layout, @edges, way) }
  claim every k, word in @edges { word_of(@sites, k) == @layout.sides_at(word.at) }
  claim every k in 0..@edges.size { slots_are_apart(@inward, @slot_bits, k) }

pub type SlotBits = Int where 1 <= it < 32

pub fn Sides.new(layout: Layout) -> Sides {
  claim result.layout == layout

  edges = patch_of(layout.edges)
  var sites = edges.map(word => layout.air[word.at] & ~layout.inner[word.at])
  sites.grow_to(edges.size.round_up(lanes), 0)
  inward = List.filled_by(moving_count, way => entries_of(layout, edges, way))
  Sides {
    layout: proof_only(layout),
    slot_bits: slot_bits(inward, edges.size),
    edges,
    sites,
    inward,
  }
}

fn entries_of(layout: Layout, edges: Patch, way: Int) -> List<u64> {
  claim are_entries(result, layout, edges, way)

  List.filled_by(edges.size.round_up(lanes), k => if k < edges.size {
    layout.entries(way, edges[k].at)
  } else {
    0
  })
}

pub spec fn are_entries(words: [u64], layout: Layout, edges: [PatchWord], way: Int) -> Bool {
  edges.size <= words.size and every k in 0..words.size {
    words[k] == if k < edges.size { layout.entries_at(way, edges[k].at) } else { 0 }
  }
}

pub fn Sides.rows(self) -> Size { @sites.size / lanes }

// Finds a spacing at which no two of a word's particles would share a bit.
fn slot_bits(inward: [List<u64>], words: Size) -> SlotBits {
  require inward.size == moving_count
  claim every k in 0..words { slots_are_apart(inward, result, k) }

  for bits in 1..32 {
    if every k in 0..words { has_room(inward, bits, k) } { return bits }
  }

  panic("the two sides are one of only two distances apart")
}

fn has_room(inward: [List<u64>], bits: SlotBits, k: Size) -> Bool {
  require inward.size == moving_count
  claim if result { slots_are_apart(inward, bits, k) }

  var taken: u64 = 0
  for way in 0..moving_count {
    invariant taken == slots_before(inward, bits, k, way)
    invariant every done in 0..way {
      slots_before(inward, bits, k, done) & slot(inward, bits, k, done) == 0
    }

    own = inward[way][k].rotate_left(slots[way] * bits)
    prove own == slot(inward, bits, k, way)
    if taken & own != 0 { return false }
    taken |= own
  }

  true
}

pub spec fn rotation_for(way: Int, bits: SlotBits) -> Int {
  claim 0 <= result < 64

  if 0 <= way < moving_count { slots[way] * bits } else { 0 }
}

// The bits of a word of the inflow that one direction's particles can take.
spec fn slot(inward: [List<u64>], bits: SlotBits, k: Int, way: Int) -> u64 {
  opaque
  if 0 <= way < inward.size {
    word_of(inward[way], k).rotate_left(rotation_for(way, bits))
  } else {
    0
  }
}

spec fn slots_before(inward: [List<u64>], bits: SlotBits, k: Int, way: Int) -> u64 {
  if way <= 0 {
    0
  } else {
    slots_before(inward, bits, k, way - 1) | slot(inward, bits, k, way - 1)
  }
}

spec fn slots_are_apart(inward: [List<u64>], bits: SlotBits, k: Int) -> Bool {
  opaque
  every way in 0..moving_count {
    slots_before(inward, bits, k, way) & slot(inward, bits, k, way) == 0
  }
}

// The bits of a word of the inflow that any particle can take.
pub spec fn Sides.room(self, k: Int) -> u64 {
  opaque
  slots_before(@inward, @slot_bits, k, moving_count)
}

// Whether some words of an inflow, from `first` on, have no other bits set.
pub spec fn Sides.fits(self, inflow: [u64], first: Int) -> Bool {
  every k in 0..inflow.size { inflow[k] & ~@room(first + k) == 0 }
}

// What the sweep unpacks for one direction at a word of the lattice.
pub spec fn unpacked(layout: Layout, bits: SlotBits, inflow: [u64], way: Int, at: Int) -> u64 {
  word_of(inflow, layout.edges_before(at)).rotate_right(rotation_for(way, bits))
}

// The particles of an inflow that are for the lattice's words before `at`.
pub spec fn entered(layout: Layout, inflow: [u64], at: Int) -> Int {
  opaque
  ones_before(inflow, layout.edges_before(at))
}

spec fn ones_before(words: [u64], end: Int) -> Int {
  if end <= 0 {
    0
  } else {
    ones_before(words, end - 1) + word_of(words, end - 1).count_ones()
  }
}

// Whether each of an inflow's ones is unpacked as just one particle that's about to move in.
pub spec fn is_inflow(layout: Layout, bits: SlotBits, inflow: [u64]) -> Bool {
  opaque
  every at in 0..layout.blocks * lanes { is_inflow_at(layout, bits, inflow, at) }
}

pub spec fn is_inflow_at(layout: Layout, bits: SlotBits, inflow: [u64], at: Int) -> Bool {
  opaque
  over_ways(way => entering(layout, bits, inflow, way, at))
    == entered(layout, inflow, at + 1) - entered(layout, inflow, at)
}

pub spec fn entering(layout: Layout, bits: SlotBits, inflow: [u64], way: Int, at: Int) -> Int {
  opaque
  (unpacked(layout, bits, inflow, way, at) & layout.entries_at(way, at)).count_ones()
}
