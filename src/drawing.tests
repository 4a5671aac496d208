import ./grid { plane_where }

test "each symbol is read, and a margin of air is added" {
  drawing = Drawing.parse("#. ><\n^v")
  expect (drawing.columns, drawing.rows) == (37, 18)
  expect List.filled_by(5, i => drawing.cell(16 + i, 8))
    == [:wall, :cavity, :air, :jet(:rightward), :jet(:leftward)]
  expect List.filled_by(3, i => drawing.cell(16 + i, 9)) == [:jet(:upward), :jet(:downward), :air]
  expect drawing.cells.count(cell => cell is not :air) == 6
}

test "a margin has half as many lines as characters, rounded up" {
  (margin, lines) = each((0, 0), (1, 1), (2, 1), (3, 2), (13, 7), (63, 32), (64, 32))
  drawing = Drawing.parse("\n\n    >   \n   #.#\n\n", margin)
  expect (drawing.columns, drawing.rows) == (3 + 2 * margin, 2 + 2 * lines)
  expect drawing.cell(margin + 1, lines) == :jet(:rightward)
  expect List.filled_by(3, i => drawing.cell(margin + i, lines + 1)) == [:wall, :cavity, :wall]
  expect drawing.cells.count(cell => cell is not :air) == 4
}

test "blank space, comments and an editor's line endings change nothing" {
  text = each("\n\n    >   \n   #.#\n\n", "; a flûte\n >\n; more\n#.#", "\u{feff} >\r\n#.#\r\n")
  expect Drawing.parse(text) == Drawing.parse(" >\n#.#")
}

test "a mistake is named" {
  expect Drawing.parse("; one\n>.\n#é") fails :unknown_symbol(3, 2)
  expect Drawing.parse("\t>.") fails :unknown_symbol(1, 1)
  expect Drawing.parse("") fails :no_cavity
  expect Drawing.parse("># #") fails :no_cavity
  expect Drawing.parse("#.#") fails :no_jet
}

test "a character covers a block of sites" {
  drawing = Drawing.parse(">.")
  for y in 0..drawing.rows * 6 {
    for x in 0..drawing.columns * 3 {
      expect (drawing.at_site(x, y, 3) is :cavity) == (51 <= x < 54 and 48 <= y < 54)
    }
  }
}

test "a plane has the sites of the cells that are wanted" {
  (drawing, scale) = (Drawing.parse("   ##\n  #..#\n>#....#\n#^#..#\n # ##"), each(1, 3))
  grid = Grid { width: drawing.columns * scale, height: drawing.rows * 2 * scale }
  wanted = each(Cell.air, Cell.wall, Cell.cavity, Cell.jet(:upward))
  expect drawing.plane(grid, scale, cell => cell == wanted)
    == plane_where(grid, (x, y) => drawing.at_site(x, y, scale) == wanted)
}

test "only periods that are between two walls are enclosed" {
  expect Drawing.parse(each(">..", ">#..", ">..\n###", "#>\n .\n  #")).enclosed() is none
  expect Drawing.parse("#. #.>").enclosed() == Drawing.parse("#. # >")
  expect Drawing.parse("#\n..>\n#").enclosed() == Drawing.parse("#\n. >\n#")
}

test "a flood fills the periods' own cavity, up to its brim" {
  expect Drawing.parse(">\n#   # #\n#.^ # #\n#######").flooded()
    == Drawing.parse(">\n#...# #\n#.^.# #\n#######")
}

test "with no margin, a flood stops at the rim, and doesn't wrap around to another row" {
  (before, after) = each(
    ("#. #\n#> #\n# .#", "#..#\n#>.#\n#..#"),
    ("#>#\n #.\n # \n###", "#>#\n #.\n #.\n###"),
    ("#>#\n # \n.# \n###", "#>#\n.# \n.# \n###"),
  )
  expect Drawing.parse(before, 0).flooded() == Drawing.parse(after, 0)
}

// Each has a hood that's joined to the cavity, and a flood would spill into it.
test "the whole cavity ends at the path of a jet that blows across its mouth" {
  (before, after) = each(
    ("####\n#\n#>\n#  #\n#. #\n####", "####\n#\n#>\n#..#\n#..#\n####"),
    ("####\n   #\n  <#\n#  #\n#. #\n####", "####\n   #\n  <#\n#..#\n#..#\n####"),
    ("######\n# v###\n#    #\n#   .#\n#  ###", "######\n# v###\n#  ..#\n#  ..#\n#  ###"),
    ("#  ###\n#    #\n#   .#\n# ^###\n######", "#  ###\n#  ..#\n#  ..#\n# ^###\n######"),
  )
  margin = each(0, 3)
  expect Drawing.parse(before, margin).whole_cavity() == Drawing.parse(after, margin)
  expect Drawing.parse(before, margin).flooded() != Drawing.parse(after, margin)
}

// The first has a post beside it, and the second a floor below its open end.
test "the whole cavity is only between the instrument's own walls" {
  (before, after) = each(
    ("^\n#      #\n#  #   #\n#. #   #\n ##    #", "^\n#      #\n#..#   #\n#..#   #\n ##    #"),
    ("^\n####\n#..#\n#  #\n\n\n####", "^\n####\n#..#\n#..#\n\n\n####"),
  )
  expect Drawing.parse(before).whole_cavity() == Drawing.parse(after)
  expect Drawing.parse(before).flooded() != Drawing.parse(after)
}

test "periods needn't touch the walls of their cavity" {
  expect Drawing.parse("^\n#    #\n# .. #\n#    #").whole_cavity()
    == Drawing.parse("^\n#....#\n#....#\n#....#")
}

test "a jet's path ends at a wall or a period, so it cuts off nothing behind them" {
  (before, after) = each(
    (" v\n# #\n#.#\n# #\n###", " v\n# #\n#.#\n#.#\n###"),
    (" #.#\n># #\n # #\n ###", " #.#\n>#.#\n #.#\n ###"),
  )
  expect Drawing.parse(before).whole_cavity() == Drawing.parse(after)
}

test "air is sealed if walls cut it off from the edges, even by their corners" {
  margin = each(0, 16)
  expect Drawing.parse(each(">#\n#.#\n #", ".###\n #>#\n ###"), margin).has_sealed_air()
  expect not Drawing.parse(each(">.", "#>#\n#.#\n###", "###\n#.>\n###"), margin).has_sealed_air()
}
