// Lemmas about counting the ones in a word.

pub spec fn bit(word: u64, i: Int) -> Int {
  if 0 <= i < 64 and (word >> i) & 1 == 1 { 1 } else { 0 }
}

pub proof fn bit_of_both(a: u64, b: u64, i: Int) {
  claim bit(a & b, i) == if bit(b, i) == 1 { bit(a, i) } else { 0 }
}

pub spec fn ones_below(word: u64, end: Int) -> Int {
  if end <= 0 { 0 } else { ones_below(word, end - 1) + bit(word, end - 1) }
}

pub proof fn ones_are_bits(word: u64) { claim word.count_ones() == ones_below(word, 64) }

pub proof fn ones_add_up(whole: u64, a: u64, b: u64) {
  require a & b == 0, whole == a | b
  claim whole.count_ones() == a.count_ones() + b.count_ones()
}

pub proof fn ones_shifted_up(word: u64, before: u64) {
  claim ((word <<% 1) | (before >> 63)).count_ones()
    == word.count_ones() - bit(word, 63) + bit(before, 63)
}

pub proof fn ones_shifted_down(word: u64, after: u64) {
  claim ((word >> 1) | (after <<% 63)).count_ones()
    == word.count_ones() - bit(word, 0) + bit(after, 0)
}

pub proof fn ones_rotated(word: u64, places: Int) {
  require 0 <= places < 64
  claim word.rotate_left(places).count_ones() == word.count_ones()
}
