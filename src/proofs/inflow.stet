// Why the ones in a packed inflow are the particles that the sweep puts at the sides.
part of sides

pub proof fn inflow_is_exact(sides: Sides, inflow: [u64]) {
  require sides.fits(inflow, 0)
  claim is_inflow(sides.layout, sides.slot_bits, inflow)
  claim inflow.sum(word => word.count_ones())
    == entered(sides.layout, inflow, sides.layout.blocks * lanes)

  prove every at in 0..sides.layout.blocks * lanes {
    is_inflow_at(sides.layout, sides.slot_bits, inflow, at)
  } by {
    word_is_exact(sides, inflow, at)
  }

  prove every k in sides.edges.size..inflow.size { inflow[k] == 0 } by {
    no_room_in_padding(sides, k, moving_count)
  }

  ones_before_is_a_sum(inflow, inflow.size)
  no_more_ones(inflow, min(sides.edges.size, inflow.size), max(sides.edges.size, inflow.size))
}

proof fn no_room_in_padding(sides: Sides, k: Int, way: Int) {
  require k >= sides.edges.size, 0 <= way <= moving_count
  decreases way
  claim slots_before(sides.inward, sides.slot_bits, k, way) == 0

  if way > 0 { no_room_in_padding(sides, k, way - 1) }
}

proof fn ones_before_is_a_sum(words: [u64], end: Int) {
  require 0 <= end <= words.size
  decreases end
  claim ones_before(words, end) == words[..end].sum(word => word.count_ones())

  if end > 0 { ones_before_is_a_sum(words, end - 1) }
}

proof fn no_more_ones(words: [u64], first: Int, end: Int) {
  require first <= end, every k in first..end { word_of(words, k) == 0 }
  decreases end - first
  claim ones_before(words, end) == ones_before(words, first)

  if first < end { no_more_ones(words, first, end - 1) }
}

proof fn word_is_exact(sides: Sides, inflow: [u64], at: Int) {
  require sides.fits(inflow, 0), 0 <= at < sides.layout.blocks * lanes
  claim is_inflow_at(sides.layout, sides.slot_bits, inflow, at)

  (layout, bits, k) = (sides.layout, sides.slot_bits, sides.layout.edges_before(at))
  word = word_of(inflow, k)
  if layout.is_edge(at) {
    prove layout.edges_before(at + 1) == k + 1 and k < sides.edges.size and sides.edges[k].at == at
    prove every way in 0..moving_count {
      entering(layout, bits, inflow, way, at)
        == (word & slot(sides.inward, bits, k, way)).count_ones()
    } by {
      either_may_rotate(word, layout.entries_at(way, at), rotation_for(way, bits))
    }

    unfold sides.room(k)
    slots_add_up(sides.inward, bits, k, word)
  } else {
    // A word that's off the edges has no word of the inflow.
    prove layout.edges_before(at + 1) == k
    prove every way in 0..moving_count { entering(layout, bits, inflow, way, at) == 0 } by {
      passages_are_air(layout, way, at)
      prove layout.entries_at(way, at) == 0
    }
  }
}

proof fn either_may_rotate(word: u64, sites: u64, places: Int) {
  require 0 <= places < 64
  claim (word.rotate_right(places) & sites).count_ones()
    == (word & sites.rotate_left(places)).count_ones()

  prove (word.rotate_right(places) & sites).rotate_left(places)
    == word & sites.rotate_left(places) by bits

  ones_rotated(word.rotate_right(places) & sites, places)
}

proof fn slots_add_up(inward: [List<u64>], bits: SlotBits, k: Int, word: u64) {
  require slots_are_apart(inward, bits, k), word & ~slots_before(inward, bits, k, moving_count) == 0
  claim over_ways(way => (word & slot(inward, bits, k, way)).count_ones()) == word.count_ones()

  one_more_slot(inward, bits, k, word, 0)
  one_more_slot(inward, bits, k, word, 1)
  one_more_slot(inward, bits, k, word, 2)
  one_more_slot(inward, bits, k, word, 3)
  one_more_slot(inward, bits, k, word, 4)
  one_more_slot(inward, bits, k, word, 5)
  prove word & slots_before(inward, bits, k, moving_count) == word
}

proof fn one_more_slot(inward: [List<u64>], bits: SlotBits, k: Int, word: u64, way: Int) {
  require slots_are_apart(inward, bits, k), 0 <= way < moving_count

  spec before = word & slots_before(inward, bits, k, way)
  spec own = word & slot(inward, bits, k, way)
  spec both = word & slots_before(inward, bits, k, way + 1)
  claim both.count_ones() == before.count_ones() + own.count_ones()

  prove slots_before(inward, bits, k, way) & slot(inward, bits, k, way) == 0
}

// Whether some words of `inward`, from `first` on, are rotated into an inflow's room.
pub spec fn Sides.has_room_for(self, inward: [u64], rotation: Int, first: Int) -> Bool {
  0 <= rotation < 64
    and every k in 0..inward.size { inward[k].rotate_left(rotation) & ~@room(first + k) == 0 }
}

pub proof fn every_way_has_room(sides: Sides, way: Int) {
  require 0 <= way < moving_count
  claim sides.has_room_for(sides.inward[way], rotation_for(way, sides.slot_bits), 0)

  prove every k in 0..sides.inward[way].size {
    sides.inward[way][k].rotate_left(rotation_for(way, sides.slot_bits)) & ~sides.room(k) == 0
  } by {
    slot_is_taken(sides.inward, sides.slot_bits, k, way, moving_count)
  }
}

proof fn slot_is_taken(inward: [List<u64>], bits: SlotBits, k: Int, way: Int, end: Int) {
  require 0 <= way < end
  decreases end
  claim slot(inward, bits, k, way) & ~slots_before(inward, bits, k, end) == 0

  if way + 1 < end { slot_is_taken(inward, bits, k, way, end - 1) }
}

pub proof fn still_fits(word: u64, air: u64, sites: u64, rotation: Int, room: u64) {
  require 0 <= rotation < 64, word & ~room == 0, sites.rotate_left(rotation) & ~room == 0
  claim (word | (air & sites).rotate_left(rotation)) & ~room == 0

  prove (air & sites).rotate_left(rotation) & ~sites.rotate_left(rotation) == 0 by bits
}

// Beyond the ends of the lattice, none of an inflow has entered, or all of it has.
pub proof fn entered_outside(layout: Layout, inflow: [u64], at: Int) {
  claim if at <= 0 { entered(layout, inflow, at) == 0 }
  claim if at >= layout.blocks * lanes {
    entered(layout, inflow, at) == entered(layout, inflow, layout.blocks * lanes)
  }
}
