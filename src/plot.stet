// Small plots in Braille characters, which have two columns of four dots each.

const columns = 64
const rows = 6
const dots_wide = 2 * columns
const dots_high = 4 * rows

// Each dot's bit in its character, by column and then from the top.
const dot_bits: [[u8; 4]; 2] = [[0x01, 0x02, 0x04, 0x40], [0x08, 0x10, 0x20, 0x80]]

// `low` and `high` are the values at the bottom and the top.
pub type Plot { pub readonly low: F64, pub readonly high: F64, cells: [[u8; columns]; rows] }

// Makes an empty plot that has room for these values.
pub fn Plot.spanning(values: [F64]) -> Plot {
  require values.size > 0

  var low = values[0], high = values[0]
  for value in values {
    (low, high) = (low.min_ignoring_nan(value), high.max_ignoring_nan(value))
  }

  Plot { low, high, cells: [[0; columns]; rows] }
}

pub fn Plot.add_line(edit self, values: [F64]) {
  for x in 0..dots_wide {
    (here, before) = (@level(values, x), @level(values, max(x - 1, 0)))
    @fill_column(x, min(here, before + 1), max(here, before - 1))
  }
}

// Shades the area under the values with every other column of dots.
pub fn Plot.shade_area(edit self, values: [F64]) {
  for x in 0..dots_wide by 2 { @fill_column(x, 0, @level(values, x)) }
}

// The height in dots of the values that fall in a column of dots.
fn Plot.level(self, values: [F64], x: Int) -> Int {
  if @high <= @low { return 0 }
  start = x * values.size / dots_wide
  part = values[start..max(start + 1, (x + 1) * values.size / dots_wide)]
  share = (part.sum() / F64(part.size) - @low) / (@high - @low)
  (share * F64(dots_high - 1)).round().to_int_clamped(0, dots_high - 1)
}

fn Plot.fill_column(edit self, x: Int, bottom: Int, top: Int) {
  for level in bottom..=top {
    y = dots_high - 1 - level
    @cells[y / 4][x / 2] |= dot_bits[x % 2][y % 4]
  }
}

// Each label marks a place along the bottom, from 0 to 1. They go from left to right, and one that
// has no room is left out.
pub fn Plot.picture(self, labels: [(F64, Text)]) -> Text {
  var picture = ""
  for row in @cells {
    var line = "│"
    for dots in row {
      line.push_char(if dots == 0 { ' ' } else { braille(dots) })
    }

    picture.add("{line.trim_end()}\n")
  }

  var axis = "└", words = ""
  for (place, label) in labels {
    column = 1 + (place * F64(columns)).to_int_clamped(0, columns - 1)
    if words.size >= column { continue }
    axis.add("─".repeat(column - axis.char_count()) + "┬")
    words = words.pad_end(column) + label
  }

  "{picture}{axis}{"─".repeat(columns + 1 - axis.char_count())}\n{words}\n"
}

fn braille(dots: u8) -> Char {
  Char.of(0x2800 + u32(dots)) else panic("all 256 patterns exist")
}
