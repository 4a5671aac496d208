// Random bits by the thousand words. A step uses so many that one generator would cost more than
// the gas does, so eight xoshiro256++ generators run side by side in a vector.
import random
import cpu/simd512
import ./row { Row, empty_row, lanes }

// The published generator's state is a, b, c and d. It only needs c to make the next b, so keeping
// that instead saves one of its six instructions.
pub type Dice { a: Row, b: Row, next_b: Row, d: Row }

// A probability, in 256ths.
pub type Chance = u8

pub fn Dice.new(seed: u64) -> Dice {
  var rng = random.new(seed), state = [empty_row; 4]
  for edit row in state {
    for edit word in row { word = rng.next() }
  }

  Dice.of_state(state)
}

fn Dice.of_state(state: [Row; 4]) -> Dice {
  var next_b = empty_row
  for k in 0..lanes { next_b[k] = state[0][k] ^ state[1][k] ^ state[2][k] }
  Dice { a: state[0], b: state[1], next_b, d: state[3] }
}

// Dice that are copied in and out by this stay in registers. Others are stored after every roll.
pub inline fn Dice.copied(self) -> Dice { Dice { a: @a, b: @b, next_b: @next_b, d: @d } }

pub inline fn Dice.prefetch(self) {
  @a.prefetch(0)
  @b.prefetch(0)
  @next_b.prefetch(0)
  @d.prefetch(0)
}

// Returns a row of fair bits.
pub inline fn Dice.roll(edit self) -> Row {
  var fair = empty_row
  for k in 0..lanes { fair[k] = (@a[k] +% @d[k]).rotate_left(23) +% @a[k] }
  @advance()
  fair
}

pub inline fn Dice.skip(edit self, rolls: Size) {
  for _ in 0..rolls { @advance() }
}

inline fn Dice.advance(edit self) {
  for k in 0..lanes {
    (b, mixed) = (@b[k], @b[k] ^ @d[k])
    @a[k] ^= mixed
    @b[k] = @next_b[k]
    @next_b[k] = b ^ (b <<% 17) ^ @a[k]
    @d[k] = mixed.rotate_left(45)
  }
}

// How many rolls `roll_with` takes.
pub fn rolls_for(chance: Chance) -> Size { 8 - chance.trailing_zeros() }

// Returns a row whose bits are each set with the given chance, independently of the others.
pub inline fn Dice.roll_with(edit self, chance: Chance) -> Row {
  // The chance is built up from its lowest binary digit. Anding in fair bits halves it, and oring
  // them in halves it and adds a half.
  if chance == 0 { return empty_row }
  var row = @roll()
  for digit in chance.trailing_zeros() + 1..8 {
    fair = @roll()
    if (chance >> digit) & 1 == 1 {
      for k in 0..lanes { row[k] |= fair[k] }
    } else {
      for k in 0..lanes { row[k] &= fair[k] }
    }
  }

  row
}

// Sets each bit of `words` with the given chance, independently of the others.
pub simd fn Dice.fill(edit self, edit words: [u64], chance: Chance) {
  simd512.enable()
  var dice = @copied()
  for at in 0..words.size by lanes {
    row = dice.roll_with(chance)
    if at + lanes <= words.size {
      for k in 0..lanes { words[at + k] = row[k] }
    } else {
      last = row
      words[at..].copy_from(last[..words.size - at])
    }
  }

  self = dice.copied()
}

// A number of rolls to pass over all at once, so that each core can roll its own steps' words.
//
// A roll is a linear map on the state's bits. So n rolls are a sum of the first 256 powers of that
// map, and `terms` says which: it's x^n modulo the map's characteristic polynomial.
pub type Jump { terms: Polynomial }

// A bit for each coefficient, from the lowest up.
type Polynomial = [u64; 4]

const degree = 256

// xoshiro256's, without its leading term.
const characteristic: Polynomial = [
  0x9d11_6f2b_b0f0_f001, 0x0280_002b_cefd_1a5e, 0x04b4_edcf_2625_9f85, 0x0003_c03c_3f3e_cb19,
]

pub fn Jump.over(rolls: Size) -> Jump {
  var jump = Jump { terms: [1, 0, 0, 0] }
  for digit in reverse 0..rolls.bit_width() {
    jump = jump.plus(jump)
    if (rolls >> digit) & 1 == 1 { jump = Jump { terms: times_x(jump.terms) } }
  }

  jump
}

// Passes over both jumps' rolls.
pub fn Jump.plus(self, other: Jump) -> Jump {
  var terms: Polynomial = [0; 4]
  for power in reverse 0..degree {
    terms = times_x(terms)
    for at, edit word in terms { word ^= @terms[at] & other.mask(power) }
  }

  Jump { terms }
}

// All ones if the jump has this term, and otherwise all zeros.
inline fn Jump.mask(self, power: Int) -> u64 { 0 -% ((@terms[power / 64] >> (power % 64)) & 1) }

inline fn times_x(terms: Polynomial) -> Polynomial {
  overflow = 0 -% (terms[3] >> 63)
  var product = terms, carry: u64 = 0
  for at in 0..4 {
    product[at] = ((terms[at] <<% 1) | carry) ^ (characteristic[at] & overflow)
    carry = terms[at] >> 63
  }

  product
}

pub simd fn Dice.after(self, jump: Jump) -> Dice {
  simd512.enable()
  var dice = @copied(), a = empty_row, b = empty_row, next_b = empty_row, d = empty_row
  for power in 0..degree {
    mask = jump.mask(power)
    for k in 0..lanes {
      a[k] ^= dice.a[k] & mask
      b[k] ^= dice.b[k] & mask
      next_b[k] ^= dice.next_b[k] & mask
      d[k] ^= dice.d[k] & mask
    }

    dice.advance()
  }

  Dice { a, b, next_b, d }
}
