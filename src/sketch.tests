import sim

fn fingered(text: Str, open: Str) -> Drawing { Sketch(text).fingered(Fingering.parse(open)) }

test "all the characters with the same digit are one hole" {
  text = ">9 2\n2.9#"
  expect Sketch(text).holes == [2, 9]
  expect fingered(text, "none") == Drawing.parse("># #\n#.##")
  expect fingered(text, "2") == Drawing.parse(">#\n .##")
  expect fingered(text, "92") == Drawing.parse(">\n . #")
}

test "digits in comments mean nothing" {
  text = each("; 0 and 7\n>.1", "\u{feff}; 7\r\n>.1", ">.1\n;7")
  expect Sketch(text).holes == [1]
  expect fingered(text, "none") == Drawing.parse(">.#")
  expect fingered(text, "17") fails BadFingering.missing(7)
}

test "a zero isn't a hole" {
  expect fingered("; 1\n>.10", each("none", "1")) fails drawing.Mistake.unknown_symbol(2, 4)
}

// The jet and the period are in the middle, so that holes are often at the rim.
test "a fingering is the drawing with its holes redrawn" (
  is_open: [Bool; 9],
  height: u8,
  margin: Margin,
) {
  var text = "", redrawn = "", open = Set<Hole>()
  for row in 0..=height % 5 {
    for column in 0..5 {
      hole = sim.one_of(all_holes)
      other = if (row, column) == (height % 5 / 2, 2) {
        ">."
      } else {
        sim.one_of(["", "", " ", "#"])
      }

      text.add(if other == "" { "{hole}" } else { other })
      redrawn.add(if other != "" { other } else if is_open[hole - 1] { " " } else { "#" })
      if other == "" and is_open[hole - 1] { open.add(hole) }
    }

    text.add("\n")
    redrawn.add("\n")
  }

  expect Sketch(text, margin).fingered(Fingering { open: open.keys().sorted() })
    == Drawing.parse(redrawn, margin)
}
