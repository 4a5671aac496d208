// Eight words, which a processor with AVX-512 works on as one vector.

pub const lanes = 8

pub type Row = [u64; lanes]

pub const empty_row: Row = [0; lanes]

// The lanes of two rows, laid end to end, from `start` on. With a constant, it's one instruction.
pub inline fn spliced(low: Row, high: Row, start: Int) -> Row {
  require 0 <= start <= lanes

  var row = empty_row
  for k in 0..lanes {
    row[k] = if k + start < lanes { low[k + start] } else { high[k + start - lanes] }
  }

  row
}

// Takes a list of words as a list of rows.
pub inline fn row_at(words: [u64], at: Int) -> Row {
  claim 0 <= at and (at + 1) * lanes <= words.size
  claim every k in 0..lanes { result[k] == words[at * lanes + k] }

  var row = empty_row
  row.copy_from(words[at * lanes..][..lanes])
  row
}

// Gives each lane the word that its pick names. Only a pick's low bits count, as in the
// instruction.
pub inline fn picked(words: Row, picks: Row) -> Row {
  var row = empty_row
  for k in 0..lanes { row[k] = words[Int(picks[k] & 7)] }
  row
}
