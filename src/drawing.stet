// An instrument's cross-section, as it's drawn in text.
import ./grid { Grid, Plane, Rectangle, Side }

// The way that a jet blows, as a unit vector.
pub table Heading | symbol: Char | right: F64 | up: F64 {
  rightward       | '>'          | 1.0        | 0.0
  leftward        | '<'          | -1.0       | 0.0
  upward          | '^'          | 0.0        | 1.0
  downward        | 'v'          | 0.0        | -1.0
}

// The column and row that are some characters away along a heading. Rows are counted downward.
fn Heading.moved(self, column: Int, row: Int, distance: Int) -> (Int, Int) {
  match self {
    :rightward => (column + distance, row)
    :leftward => (column - distance, row)
    :upward => (column, row - distance)
    :downward => (column, row + distance)
  }
}

// What one character stands for. `cavity` is air whose density is recorded.
pub type Cell = air | wall | cavity | jet(Heading)

// The characters of open air that are put at each side of whatever was drawn. A line is twice as
// tall, so half as many go above and below.
pub type Margin = Int where 0 <= it <= 64

// The edges soak up sound, and with half this margin they're near enough to damp the note.
pub const usual_margin = 16

// The cells are listed row by row, and include the margin.
pub type Drawing { pub readonly columns: Size, pub readonly rows: Size, cells: List<Cell> }

pub type Mistake = unknown_symbol(line: Int, column: Int) | no_cavity | no_jet

pub Mistake is Shown {
  fn text(self) -> LogLine {
    match self {
      :unknown_symbol(line, column) =>
        "line {line}, column {column}: draw only with spaces and # . > < ^ v, or 1 to 9 for holes"
      :no_cavity => "there's nowhere to listen, so fill the cavity with periods"
      :no_jet => "there's nothing to blow, so draw a jet with > < ^ or v"
    }
  }
}

data Mark { column: Int, row: Int, cell: Cell }

// Blank space around the drawing is dropped, so that it can't change the note. Any finger holes
// have to be redrawn first, by `Sketch.fingered`.
pub fn Drawing.parse(text: Str, margin: Margin = usual_margin) -> Drawing {
  marks = read_marks(text)
  if not marks.any(mark => mark.cell is :cavity) { fail Mistake.no_cavity }
  if not marks.any(mark => mark.cell is :jet(_)) { fail Mistake.no_jet }

  var left = marks[0].column, right = left
  for mark in marks {
    (left, right) = (min(left, mark.column), max(right, mark.column))
  }

  (top, bottom) = (marks[0].row, marks[marks.size - 1].row)
  margin_rows = margin.ceil_div(2)
  columns = right - left + 1 + 2 * margin
  rows = bottom - top + 1 + 2 * margin_rows
  var cells = List.filled(columns * rows, Cell.air)
  for mark in marks {
    cells[(mark.row - top + margin_rows) * columns + mark.column - left + margin] = mark.cell
  }

  Drawing { columns, rows, cells }
}

pub fn lines_of(text: Str) -> List<Str> { text.trim_prefix("\u{feff}").lines() }

pub fn is_comment(line: Str) -> Bool { line.starts_with(";") }

// Lists what isn't air, from the top down.
fn read_marks(text: Str) -> List<Mark> {
  var marks = List<Mark>(), row = 0
  for index, line in lines_of(text) {
    if is_comment(line) { continue }
    for column, symbol in line.char_list() {
      cell = cell_for(symbol) else fail Mistake.unknown_symbol(index + 1, column + 1)
      if cell is not :air { marks.push(Mark { column, row, cell }) }
    }

    row += 1
  }

  marks
}

fn cell_for(symbol: Char) -> Cell? {
  match symbol {
    ' ' => :air
    '#' => :wall
    '.' => :cavity
    else => :jet(try Heading.all.first_where(heading => heading.symbol == symbol))
  }
}

pub fn Drawing.cell(self, column: Int, row: Int) -> Cell {
  require 0 <= column < @columns, 0 <= row < @rows

  @cells[row * @columns + column]
}

// What's at a site, if each character is `scale` sites wide. It's twice as many rows tall, which
// is about its shape in a terminal.
pub fn Drawing.at_site(self, x: Int, y: Int, scale: Int) -> Cell {
  require scale > 0

  (column, row) = (x / scale, y / (2 * scale))

  // A cell's last site touches the first site of the cell below and to its right. Without this, a
  // wall that's drawn like a slash would leak at each corner.
  is_last = (x + 1) % scale == 0 and (y + 1) % (2 * scale) == 0
  if is_last and @is_wall(column + 1, row) and @is_wall(column, row + 1) { return :wall }
  @cell(column, row)
}

// The sites for which `at_site` gives a wanted cell. They're painted a character at a time.
pub fn Drawing.plane(self, grid: Grid, scale: Side, is_wanted: fn(Cell) -> Bool) -> Plane {
  var plane = grid.empty_plane()
  for at, cell in @cells {
    (left, top) = (at % @columns * scale, at / @columns * 2 * scale)
    if is_wanted(cell) {
      grid.paint(edit plane, Rectangle { left, top, width: scale, height: 2 * scale })
    }

    last = Rectangle { left: left + scale - 1, top: top + 2 * scale - 1, width: 1, height: 1 }
    at_last = @at_site(last.left, last.top, scale)
    if at_last != cell { grid.paint(edit plane, last, is_wanted(at_last)) }
  }

  plane
}

fn Drawing.is_wall(self, column: Int, row: Int) -> Bool {
  @has_cell(column, row) and @cell(column, row) is :wall
}

fn Drawing.has_cell(self, column: Int, row: Int) -> Bool {
  0 <= column < @columns and 0 <= row < @rows
}

// The same drawing, with only those of its periods that are between two walls. Returns none if
// they're all in open air.
pub fn Drawing.enclosed(self) -> Drawing? {
  var cells = copy @cells
  for at, is_enclosed in @between_walls() {
    if cells[at] is :cavity and not is_enclosed { cells[at] = :air }
  }

  if cells.has(:cavity) { Drawing { ..self, cells } } else { none }
}

// The same drawing, with its periods spread through the air for as far as that's between two walls.
pub fn Drawing.flooded(self) -> Drawing { @flooded_within(@between_walls()) }

// The same, but the periods stay inside the instrument, even if there are more walls outside it.
// They only spread between its own walls, and not across a jet's path.
pub fn Drawing.whole_cavity(self) -> Drawing {
  var is_inside = @without_other_walls().between_walls()
  for at, cell in @cells {
    :jet(heading) = cell else continue
    var (column, row) = heading.moved(at % @columns, at / @columns, 1)
    while @has_cell(column, row) and @cell(column, row) is :air {
      is_inside[row * @columns + column] = false
      (column, row) = heading.moved(column, row, 1)
    }
  }

  @flooded_within(is_inside)
}

// Keeps the wall that's nearest to each period, and those that are joined to it, even at a corner.
fn Drawing.without_other_walls(self) -> Drawing {
  var cells = @cells.map(cell => if cell is :wall { Cell.air } else { cell })
  var frontier = @periods().filter_map(at => @nearest_wall(at % @columns, at / @columns))
  while frontier.pop() is some((column, row)) {
    if not @is_wall(column, row) or cells[row * @columns + column] is :wall { continue }
    cells[row * @columns + column] = :wall
    for y in row - 1..=row + 1 {
      for x in column - 1..=column + 1 { frontier.push((x, y)) }
    }
  }

  Drawing { ..self, cells }
}

// This only looks along the row and the column.
fn Drawing.nearest_wall(self, column: Int, row: Int) -> (Int, Int)? {
  for distance in 1..max(@columns, @rows) {
    for heading in Heading.all {
      (x, y) = heading.moved(column, row, distance)
      if @is_wall(x, y) { return (x, y) }
    }
  }

  none
}

fn Drawing.periods(self) -> List<Int> {
  List.filled_by(@cells.size, at => at).filter(at => @cells[at] is :cavity)
}

// Whether walls cut any air off from the lattice's edges.
pub fn Drawing.has_sealed_air(self) -> Bool {
  // Periods are put around the rim, to flood all that they can reach.
  cells = List.filled_by(@cells.size, at => {
    is_inner = 0 < at % @columns < @columns - 1 and 0 < at / @columns < @rows - 1
    if @cells[at] is :wall { Cell.wall } else if is_inner { Cell.air } else { Cell.cavity }
  })

  Drawing { ..self, cells }.flooded_within(List.filled(cells.size, true)).cells.has(:air)
}

fn Drawing.flooded_within(self, is_inside: [Bool]) -> Drawing {
  var cells = copy @cells, frontier = @periods()
  while frontier.pop() is some(at) {
    (column, row) = (at % @columns, at / @columns)
    for (x, y) in [(column - 1, row), (column + 1, row), (column, row - 1), (column, row + 1)] {
      if not @has_cell(x, y) { continue }
      next = y * @columns + x
      if cells[next] is :air and is_inside[next] {
        cells[next] = :cavity
        frontier.push(next)
      }
    }
  }

  Drawing { ..self, cells }
}

// Whether each cell has a wall on both sides of it, in its row or in its column.
fn Drawing.between_walls(self) -> List<Bool> {
  rows = List.filled_by(@rows, row => List.filled_by(@columns, column => row * @columns + column))
  columns = List.filled_by(@columns, column => rows.map(row => row[column]))
  var is_between = List.filled(@cells.size, false)
  for line in rows + columns {
    first = line.find_where(at => @cells[at] is :wall) else continue
    beyond = line[first + 1..]
    last = beyond.find_last_where(at => @cells[at] is :wall) else continue
    for at in beyond[..last] { is_between[at] = true }
  }

  is_between
}
