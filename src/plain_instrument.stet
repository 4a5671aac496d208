// An instrument a site at a time, with its random words rolled one by one. It fixes which random
// bit goes to which site, and so what a seed means. Of the packed gas, it only uses `Grid.bit`.
// Only the tests and the scripts use it.
import random
import ./drawing { Drawing, Heading }
import ./grid { Grid }
import ./painting { cell_at_site }
import ./plain { Site }

// Eight xoshiro256++ generators, written as they were published, which take turns.
pub data Dice { states: [[u64; 4]; 8] }

pub fn Dice.new(seed: u64) -> Dice {
  var rng = random.new(seed), states = [[u64(0); 4]; 8]
  for part in 0..4 {
    for edit state in states { state[part] = rng.next() }
  }

  Dice { states }
}

fn next_word(edit s: [u64; 4]) -> u64 {
  (word, shifted) = ((s[0] +% s[3]).rotate_left(23) +% s[0], s[1] <<% 17)
  s[2] ^= s[0]
  s[3] ^= s[1]
  s[1] ^= s[2]
  s[0] ^= s[3]
  s[2] ^= shifted
  s[3] = s[3].rotate_left(45)
  word
}

// Sets each bit with a chance that's in 256ths, and rounds the count of words up to an eight.
pub fn Dice.words(edit self, count: Size, chance: u8) -> List<u64> {
  var words = List.filled(count.round_up(8), u64(0))
  for at, edit word in words {
    for digit in chance.trailing_zeros()..8 {
      fair = next_word(edit @states[at % 8])
      word = if (chance >> digit) & 1 == 1 { word | fair } else { word & fair }
    }
  }

  words
}

// `bits` has each site's place in a plane. `edges`, `cavity` and each of `jets` list some sites.
pub data Instrument {
  grid: Grid,
  gas: plain.Gas,
  bits: List<Int>,
  edges: List<Int>,
  cavity: List<Int>,
  jets: List<List<Int>>,
  dice: Dice,
  at_start: Int = 0,
  blown_in: Int = 0,
  let_out: Int = 0,
}

pub fn Instrument.new(drawing: Drawing, scale: Int, seed: u64) -> Instrument {
  (width, height) = (drawing.columns * scale, drawing.rows * 2 * scale)
  grid = Grid { width, height }
  all = List.filled_by(width * height, at => at)
  cells = all.map(at => cell_at_site(drawing, at % width, at / width, scale))
  sites: List<Site?> = cells.map(cell => if cell is :wall { none } else { Site(0) })
  outermost = all.map(at => not (0 < at % width < width - 1 and 0 < at / width < height - 1))
  var instrument = Instrument {
    grid,
    gas: plain.Gas { width, height, sites },
    bits: all.map(at => grid.bit(at % width, at / width)),
    edges: all.filter(at => outermost[at] and cells[at] is not :wall),
    cavity: all.filter(at => not outermost[at] and cells[at] is :cavity),
    jets: Heading.all.map(
      heading => all.filter(at => not outermost[at] and cells[at] == :jet(heading))
    ),
    dice: Dice.new(seed),
  }

  instrument.at_start = instrument.refill(all, [64; 7])
  instrument
}

pub fn Instrument.step(edit self, breath: Int) {
  coins = @dice.words(@grid.word_count(), 128)
  (bits, width) = (@bits, @grid.width)
  @gas.step((x, y) => (coins[bits[y * width + x] / 64] >> (bits[y * width + x] % 64)) & 1 == 1)
  @let_out -= @refill(@edges, [64; 7])
  for at, heading in Heading.all {
    @blown_in += @refill(@jets[at], jet_chances(heading, breath))
  }
}

pub fn Instrument.cavity_count(self) -> Int {
  @cavity.sum(at => (@gas.sites[at] else 0).count_ones())
}

fn jet_chances(heading: Heading, breath: Int) -> List<u8> {
  sine = F64(0.75).sqrt()
  ways = [
    (1.0, 0.0),
    (0.5, sine),
    (-0.5, sine),
    (-1.0, 0.0),
    (-0.5, -sine),
    (0.5, -sine),
    (0.0, 0.0),
  ]
  ways.map(((right, up)) => {
    extra = (right * heading.right + up * heading.up) * F64(64 * breath) / 100.0
    u8(64 + (extra.round().to_int() else panic("a cosine is finite")))
  })
}

// Each direction in turn rolls a word for each word of a plane that has some of these sites.
fn Instrument.refill(edit self, sites: [Int], chances: [u8]) -> Int {
  var words = sites.map(at => @bits[at] / 64)
  words.dedup()
  fresh = chances.map(chance => @dice.words(words.size, chance))
  var gained = 0, word = 0
  for at in sites {
    if words[word] != @bits[at] / 64 { word += 1 }
    before = @gas.sites[at] else continue
    var after: u8 = 0
    for way in 0..7 {
      after |= u8((fresh[way][word] >> (@bits[at] % 64)) & 1) << way
    }

    @gas.sites[at] = after
    gained += after.count_ones() - before.count_ones()
  }

  gained
}
