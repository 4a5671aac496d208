test "each symbol is read, and a margin of air is added" {
  drawing = Drawing.parse("#. ><\n^v")
  expect (drawing.columns, drawing.rows) == (37, 18)
  expect List.filled_by(5, i => drawing.cell(Place { column: 16 + i, row: 8 }))
    == [:wall, :cavity, :air, :jet(:rightward), :jet(:leftward)]
  expect List.filled_by(3, i => drawing.cell(Place { column: 16 + i, row: 9 }))
    == [:jet(:upward), :jet(:downward), :air]
  expect drawing.cells.count(cell => cell is not :air) == 6
}

test "a margin has half as many lines as characters, rounded up" {
  (margin, lines) = each((0, 0), (1, 1), (2, 1), (3, 2), (13, 7), (63, 32), (64, 32))
  drawing = Drawing.parse("\n\n    >   \n   #.#\n\n", margin)
  expect (drawing.columns, drawing.rows) == (3 + 2 * margin, 2 + 2 * lines)
  expect drawing.cell(Place { column: margin + 1, row: lines }) == :jet(:rightward)
  expect List.filled_by(3, i => drawing.cell(Place { column: margin + i, row: lines + 1 }))
    == [:wall, :cavity, :wall]
  expect drawing.cells.count(cell => cell is not :air) == 4
}

test "blank space, comments and an editor's line endings change nothing" {
  text = each("\n\n    >   \n   #.#\n\n", "; a flûte\n >\n; more\n#.#", "\u{feff} >\r\n#.#\r\n")
  expect Drawing.parse(text) == Drawing.parse(" >\n#.#")
}

test "a mistake is named" {
  expect Drawing.parse("; one\n>.\n#é") fails :unknown_symbol(3, 2)
  expect Drawing.parse("\t>.") fails :unknown_symbol(1, 1)
  expect Drawing.parse("") fails :no_cavity
  expect Drawing.parse("># #") fails :no_cavity
  expect Drawing.parse("#.#") fails :no_jet
}
