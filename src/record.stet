// The cavity's particles through a run, kept as each step's change, which nearly always fits a
// byte.
import math
import cpu/simd512
import ./dealer { density_of, still_chance }

// The shortest period that's listened for, in steps.
pub const shortest_period = 16

// The steps in a puff, and in the pause after it. A shorter one would leave no octave to search,
// and a longer one wouldn't fit in any machine's memory.
pub type Hold = Int where 2 * shortest_period <= it <= 1_000_000_000_000

// A puff or a pause. A change that doesn't fit in `small` is 0 there, and is listed in `large`.
pub type Spell { start_count: Int, small: List<i8>, large: List<LargeChange> }

data LargeChange { step: Size, change: Int }

pub fn Spell.new(start_count: Int, changes: [Int]) -> Spell {
  var spell = Spell { start_count, small: List.filled(changes.size, 0), large: [] }
  for step, change in changes {
    if i8.of(change) is some(small) {
      spell.small[step] = small
    } else {
      spell.large.push(LargeChange { step, change })
    }
  }

  spell
}

fn Spell.large_from(self, step: Size) -> [LargeChange] {
  @large[@large.partition_point(large => large.step < step)..]
}

fn Spell.change(self, step: Size) -> Int {
  if @large_from(step).first() is some(large) and large.step == step {
    large.change
  } else {
    @small[step]
  }
}

// Weighs the changes from `first` on by each of two waves, and returns the two sums.
pub simd fn Spell.weighed(self, first: Size, cosines: [F64], sines: [F64]) -> (F64, F64) {
  require sines.size == cosines.size

  simd512.enable()
  changes = @small[first..][..cosines.size]
  var along = [0.0; 16], across = [0.0; 16], at: Size = 0
  while at + 16 <= changes.size {
    for k in 0..16 {
      along[k] += F64(changes[at + k]) * cosines[at + k]
      across[k] += F64(changes[at + k]) * sines[at + k]
    }

    at += 16
  }

  var sums = (math.sum(along), math.sum(across))
  for step in at..changes.size {
    sums = (sums.0 + F64(changes[step]) * cosines[step], sums.1 + F64(changes[step]) * sines[step])
  }

  for large in @large_from(first) {
    step = large.step - first
    if step >= changes.size { break }
    sums = (sums.0 + F64(large.change) * cosines[step], sums.1 + F64(large.change) * sines[step])
  }

  sums
}

// Puffs and pauses in turn, in a cavity of this many sites. It takes two puffs to measure any
// scatter. A cavity that's wholly on the lattice's edges has no sites, and its air is always still.
pub data Record { hold: Hold, sites: Size, spells: List<Spell> }
  where spells.size % 2 == 0, spells.size >= 4, spells.all(spell => spell.small.size == hold)

pub fn Record.puffs(self) -> Int { @spells.size / 2 }

pub fn Record.steps(self) -> Int { @spells.size * @hold }

// The density before each step of a puff and its pause, averaged over all the puffs.
pub fn Record.mean_cycle(self) -> List<F64> {
  if @sites == 0 { return List.filled(2 * @hold, density_of(still_chance)) }

  var means = List<F64>(), densities = List.filled(@puffs(), 0.0)
  for half in 0..2 {
    var counts = List.filled_by(@puffs(), puff => @spells[2 * puff + half].start_count)
    for step in 0..@hold {
      for puff, edit count in counts {
        densities[puff] = F64(count) / F64(@sites)
        count += @spells[2 * puff + half].change(step)
      }

      means.push(math.sum(densities) / F64(@puffs()))
    }
  }

  means
}
