// Lays a drawing over the lattice's sites.
//
// Each character is `scale` sites wide. It's twice as many rows tall, which is about its shape in a
// terminal.
import ./drawing { Cell, Drawing, Heading, Place }
import ./grid { Grid, Plane, Rectangle, Side }

pub fn cell_at_site(drawing: Drawing, x: Int, y: Int, scale: Int) -> Cell {
  require scale > 0

  place = Place { column: x / scale, row: y / (2 * scale) }

  // A cell's last site touches the first site of the cell below and to its right. Without this, a
  // wall that's drawn like a slash would leak at each corner.
  is_last = (x + 1) % scale == 0 and (y + 1) % (2 * scale) == 0
  (right, below) = (Heading.rightward.moved(place, 1), Heading.downward.moved(place, 1))
  if is_last and drawing.is_wall(right) and drawing.is_wall(below) { return :wall }
  drawing.cell(place)
}

// The sites for which `cell_at_site` gives a wanted cell. They're painted a character at a time.
pub fn painted(drawing: Drawing, grid: Grid, scale: Side, is_wanted: fn(Cell) -> Bool) -> Plane {
  var plane = grid.empty_plane()
  for row in 0..drawing.rows {
    for column in 0..drawing.columns {
      (cell, left, top) = (drawing.cell(Place { column, row }), column * scale, row * 2 * scale)
      if is_wanted(cell) {
        grid.paint(edit plane, Rectangle { left, top, width: scale, height: 2 * scale })
      }

      last = Rectangle { left: left + scale - 1, top: top + 2 * scale - 1, width: 1, height: 1 }
      at_last = cell_at_site(drawing, last.left, last.top, scale)
      if at_last != cell { grid.paint(edit plane, last, is_wanted(at_last)) }
    }
  }

  plane
}
