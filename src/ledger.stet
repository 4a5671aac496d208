// How the proofs count particles, and why moving them keeps their count. None of this is compiled.
//
// Particles are counted at the inner sites, and at the sides if they're about to move in. The rest
// of a block's bits may be junk.
part proofs/idle, proofs/moving, proofs/refills, proofs/stretches, proofs/windows

import ./collision { back, moving_count }
import ./grid { PatchWord, lists, rank, ahead, bits_along, pulled, word_of, words_along }
import ./layout { Layout, passages_are_air }
import ./ones { bit, ones_add_up, ones_shifted_down, ones_shifted_up }
import ./row { Row, lanes }
import ./sides { entered, entered_outside }
import ./sweep { Block, Turn, differs_within, in_lane, particles_by_lanes, row_differs_within }
import ./terrain { is_inner }

// Some of a gas's blocks, of which the first is number `origin`.
pub spec data Window { layout: Layout, blocks: List<Block>, origin: Int }

pub spec fn Window.block(self, number: Int) -> Block {
  if 0 <= number - @origin < @blocks.size { @blocks[number - @origin] } else { Block {} }
}

pub spec fn Window.moving(self, turn: Turn, way: Int, at: Int) -> u64 {
  opaque
  if 0 <= way < moving_count {
    @block(at.floor_div(lanes)).moving[turn][way][at.floor_mod(lanes)]
  } else {
    0
  }
}

pub spec fn Window.resting(self, at: Int) -> u64 {
  opaque
  @block(at.floor_div(lanes)).rest[at.floor_mod(lanes)]
}

// Adds up a number for each moving Direction.
pub spec fn over_ways(f: fn(Int) -> Int) -> Int { f(0) + f(1) + f(2) + f(3) + f(4) + f(5) }

pub spec fn over_lanes(f: fn(Int) -> Int) -> Int {
  f(0) + f(1) + f(2) + f(3) + f(4) + f(5) + f(6) + f(7)
}

pub spec fn Window.held_going(self, turn: Turn, way: Int, at: Int) -> Int {
  opaque
  (@moving(turn, way, at) & (@layout.inner_at(at) | @layout.passages_at(way, at))).count_ones()
}

// The particles in one word.
pub spec fn Window.held_at(self, turn: Turn, at: Int) -> Int {
  opaque
  (@resting(at) & @layout.inner_at(at)).count_ones() + over_ways(way => @held_going(turn, way, at))
}

// The particles that would end a move in a word, if there were no walls.
pub spec fn Window.arriving(self, turn: Turn, way: Int, at: Int) -> u64 {
  opaque
  from = at - words_along(way, @layout.row_words)
  pulled(@moving(turn, way, from), @moving(turn, way, from - bits_along(way)), -bits_along(way))
}

// Those that come to a word by a passage, and those of its own that have none and so bounce.
pub spec fn Window.due_going(self, turn: Turn, way: Int, at: Int) -> Int {
  opaque
  (@arriving(turn, way, at) & @layout.passages_at(back(way), at)).count_ones()
    + (@moving(turn, way, at) & @layout.inner_at(at) & ~@layout.passages_at(way, at)).count_ones()
}

// The particles that will be in a word after they've moved, including those that reach a side.
pub spec fn Window.due_at(self, turn: Turn, at: Int) -> Int {
  opaque
  (@resting(at) & @layout.inner_at(at)).count_ones() + over_ways(way => @due_going(turn, way, at))
}

// A word's particles that are about to take a passage.
spec fn Window.passing(self, turn: Turn, way: Int, at: Int) -> u64 {
  opaque
  @moving(turn, way, at) & @layout.passages_at(way, at)
}

spec fn Window.passing_from(self, turn: Turn, way: Int, first: Int, end: Int) -> Int {
  decreases end - first

  if end <= first {
    0
  } else {
    @passing_from(turn, way, first, end - 1) + @passing(turn, way, end - 1).count_ones()
  }
}

spec fn Window.flux_going(self, turn: Turn, way: Int, at: Int) -> Int {
  opaque
  from = at - words_along(way, @layout.row_words)
  carried = if bits_along(way) > 0 {
    bit(@passing(turn, way, from - 1), 63)
  } else if bits_along(way) < 0 {
    -bit(@passing(turn, way, from), 0)
  } else {
    0
  }

  @passing_from(turn, way, from, at) - @passing_from(turn, way, at, from) + carried
}

// The net number of particles that are about to cross from the words before `at` to the others.
pub spec fn Window.flux(self, turn: Turn, at: Int) -> Int {
  opaque
  over_ways(way => @flux_going(turn, way, at))
}

// Moving the particles changes a word's count only by what crosses its two ends.
pub proof fn moving_keeps_count(gas: Window, turn: Turn, at: Int) {
  claim gas.due_at(turn, at) == gas.held_at(turn, at) + gas.flux(turn, at) - gas.flux(turn, at + 1)

  prove every way in 0..moving_count {
    gas.due_going(turn, way, at)
      == gas.held_going(turn, way, at)
        + gas.flux_going(turn, way, at)
        - gas.flux_going(turn, way, at + 1)
  } by {
    one_way_keeps_count(gas, turn, way, at)
  }
}

// Whether two windows have the same moving particles in some blocks.
pub spec fn same_moving(a: Window, b: Window, turn: Turn, start: Int, end: Int) -> Bool {
  a.layout == b.layout
    and every number in start..end { a.block(number).moving[turn] == b.block(number).moving[turn] }
}

pub spec fn same_resting(a: Window, b: Window, start: Int, end: Int) -> Bool {
  every number in start..end { a.block(number).rest == b.block(number).rest }
}

// The particles in some words.
pub spec fn Window.held(self, turn: Turn, first: Int, end: Int) -> Int {
  decreases end - first

  if end <= first { 0 } else { @held(turn, first, end - 1) + @held_at(turn, end - 1) }
}

// The particles in some blocks.
pub spec fn Window.count(self, turn: Turn, start: Int, end: Int) -> Int {
  @held(turn, start * lanes, end * lanes)
}

// What the blocks before `cut` lose to the others in a step, less what they gain from its inflow.
pub spec fn Window.crossing(self, turn: Turn, inflow: [u64], cut: Int) -> Int {
  @flux(turn, cut * lanes) - entered(@layout, inflow, cut * lanes)
}

// Whether an edit left all but a stretch of the blocks alone.
pub spec fn same_outside(before: Window, after: Window, start: Int, end: Int) -> Bool {
  before.layout == after.layout
    and before.origin == after.origin
    and before.blocks.size == after.blocks.size
    and every at in 0..before.blocks.size {
      start <= before.origin + at < end or after.blocks[at] == before.blocks[at]
    }
}

// A stretch of blocks, and the step that it's to take.
pub spec data Stretch { start: Int, end: Int, turn: Turn, inflow: List<u64> }

// Whether a stretch has taken its step, and `gained` is the only change in its count that
// `crossing` doesn't explain.
pub spec fn is_step(before: Window, after: Window, stretch: Stretch, gained: Int) -> Bool {
  opaque
  (start, end, turn, inflow) = (stretch.start, stretch.end, stretch.turn, stretch.inflow)
  same_outside(before, after, start, end)
    and (every at in 0..before.blocks.size {
      after.blocks[at].moving[turn] == before.blocks[at].moving[turn]
    })
    and after.count(1 - turn, start, end)
      == before.count(turn, start, end)
        + before.crossing(turn, inflow, start)
        - before.crossing(turn, inflow, end)
        + gained
}

// A word's particles at some of its sites, whichever way they're going.
pub spec fn Window.within(self, turn: Turn, at: Int, sites: u64) -> Int {
  opaque
  (@resting(at) & sites).count_ones()
    + over_ways(way => (@moving(turn, way, at) & sites).count_ones())
}

// The particles at every site of air in the words before `end`, including the sides.
pub spec fn Window.in_air(self, turn: Turn, end: Int) -> Int {
  if end <= 0 {
    0
  } else {
    @in_air(turn, end - 1) + @within(turn, end - 1, word_of(@layout.air, end - 1))
  }
}

// The particles that a step loses track of, since they're at the sides and aren't about to move in.
pub spec fn Window.idle_at(self, turn: Turn, at: Int) -> Int {
  opaque
  @within(turn, at, @layout.sides_at(at))
    - over_ways(way => (@moving(turn, way, at) & @layout.entries_at(way, at)).count_ones())
}

// The same for a patch's first words.
pub spec fn Window.idle(self, turn: Turn, patch: [PatchWord], words: Int) -> Int {
  if 0 < words <= patch.size {
    @idle(turn, patch, words - 1) + @idle_at(turn, patch[words - 1].at)
  } else {
    0
  }
}
