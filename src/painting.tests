import ./grid { plane_where }

test "a character covers a block of sites" {
  drawing = Drawing.parse(">.")
  for y in 0..drawing.rows * 6 {
    for x in 0..drawing.columns * 3 {
      expect (cell_at_site(drawing, x, y, 3) is :cavity) == (51 <= x < 54 and 48 <= y < 54)
    }
  }
}

test "a plane has the sites of the cells that are wanted" {
  (drawing, scale) = (Drawing.parse("   ##\n  #..#\n>#....#\n#^#..#\n # ##"), each(1, 3))
  grid = Grid { width: drawing.columns * scale, height: drawing.rows * 2 * scale }
  wanted = each(Cell.air, Cell.wall, Cell.cavity, Cell.jet(:upward))
  expect painted(drawing, grid, scale, cell => cell == wanted)
    == plane_where(grid, (x, y) => cell_at_site(drawing, x, y, scale) == wanted)
}
