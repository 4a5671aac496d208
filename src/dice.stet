// Random bits by the thousand words. A step uses so many that one generator would cost more than
// the gas does, so eight xoshiro256++ generators run side by side in a vector.
import random
import cpu/simd512

const lanes = 8

type Row = [u64; lanes]

pub type Dice { a: Row, b: Row, c: Row, d: Row }

// A probability, in 256ths.
pub type Chance = u8

pub const even_chance: Chance = 128

pub fn Dice.new(seed: u64) -> Dice {
  var rng = random.new(seed)
  Dice {
    a: seed_row(edit rng),
    b: seed_row(edit rng),
    c: seed_row(edit rng),
    d: seed_row(edit rng),
  }
}

fn seed_row(edit rng: random.Rng) -> Row {
  var row = [u64(0); lanes]
  for edit word in row { word = rng.next() }
  row
}

// Sets each bit of `words` with the given chance, independently of the others.
pub simd fn Dice.fill(edit self, edit words: [u64], chance: Chance) {
  simd512.enable()
  var a = @a, b = @b, c = @c, d = @d
  for at in 0..words.size by lanes {
    // The chance is built up from its lowest binary digit. Anding in fair bits halves it, and oring
    // them in halves it and adds a half.
    var row = [u64(0); lanes]
    for digit in chance.trailing_zeros()..8 {
      ones = if (chance >> digit) & 1 == 1 { ~u64(0) } else { 0 }
      for k in 0..lanes {
        fair = (a[k] +% d[k]).rotate_left(23) +% a[k]
        row[k] = (row[k] & fair) | (ones & (row[k] | fair))

        (mixed_c, mixed_d) = (c[k] ^ a[k], d[k] ^ b[k])
        c[k] = mixed_c ^ (b[k] <<% 17)
        b[k] ^= mixed_c
        a[k] ^= mixed_d
        d[k] = mixed_d.rotate_left(45)
      }
    }

    if at + lanes <= words.size {
      for k in 0..lanes { words[at + k] = row[k] }
    } else {
      last = row
      words[at..].copy_from(last[..words.size - at])
    }
  }

  self = Dice { a, b, c, d }
}
