// An instrument's cross-section, as it's drawn in text.

// The way that a jet blows, as a unit vector.
pub table Heading | symbol: Char | right: F64 | up: F64 {
  rightward       | '>'          | 1.0        | 0.0
  leftward        | '<'          | -1.0       | 0.0
  upward          | '^'          | 0.0        | 1.0
  downward        | 'v'          | 0.0        | -1.0
}

// Where a character is. Rows are counted downward.
pub data Place { column: Int, row: Int }

// The place that's some characters away along a heading.
pub fn Heading.moved(self, from: Place, distance: Int) -> Place {
  match self {
    :rightward => Place { ..from, column: from.column + distance }
    :leftward => Place { ..from, column: from.column - distance }
    :upward => Place { ..from, row: from.row - distance }
    :downward => Place { ..from, row: from.row + distance }
  }
}

// The places that only touch this one at a corner.
pub fn Place.corners(self) -> [Place; 4] {
  (left, right, above, below) = (@column - 1, @column + 1, @row - 1, @row + 1)
  [
    Place { column: left, row: above },
    Place { column: right, row: above },
    Place { column: left, row: below },
    Place { column: right, row: below },
  ]
}

// What one character stands for. `cavity` is air whose density is recorded.
pub type Cell = air | wall | cavity | jet(Heading)

// The characters of open air that are put at each side of whatever was drawn. A line is twice as
// tall, so half as many go above and below.
pub type Margin = Int where 0 <= it <= 64

// The edges soak up sound, and with half this margin they're near enough to damp the note.
pub const usual_margin = 16

// The cells are listed row by row, and include the margin.
pub type Drawing { pub readonly columns: Size, pub readonly rows: Size, cells: List<Cell> }

pub type Mistake = unknown_symbol(line: Int, column: Int) | no_cavity | no_jet

pub Mistake is Shown {
  fn text(self) -> LogLine {
    match self {
      :unknown_symbol(line, column) =>
        "line {line}, column {column}: draw only with spaces and # . > < ^ v, or 1 to 9 for holes"
      :no_cavity => "there's nowhere to listen, so fill the cavity with periods"
      :no_jet => "there's nothing to blow, so draw a jet with > < ^ or v"
    }
  }
}

data Mark { column: Int, row: Int, cell: Cell }

// Blank space around the drawing is dropped, so that it can't change the note. Any finger holes
// have to be redrawn first, by `Sketch.fingered`.
pub fn Drawing.parse(text: Str, margin: Margin = usual_margin) -> Drawing {
  marks = read_marks(text)
  if not marks.any(mark => mark.cell is :cavity) { fail Mistake.no_cavity }
  if not marks.any(mark => mark.cell is :jet(_)) { fail Mistake.no_jet }

  var left = marks[0].column, right = left
  for mark in marks {
    (left, right) = (min(left, mark.column), max(right, mark.column))
  }

  (top, bottom) = (marks[0].row, marks[marks.size - 1].row)
  margin_rows = margin.ceil_div(2)
  columns = right - left + 1 + 2 * margin
  rows = bottom - top + 1 + 2 * margin_rows
  var drawing = Drawing { columns, rows, cells: List.filled(columns * rows, Cell.air) }
  for mark in marks {
    place = Place { column: mark.column - left + margin, row: mark.row - top + margin_rows }
    drawing.cells[drawing.index(place)] = mark.cell
  }

  drawing
}

pub fn lines_of(text: Str) -> List<Str> { text.trim_prefix("\u{feff}").lines() }

pub fn is_comment(line: Str) -> Bool { line.starts_with(";") }

// Lists what isn't air, from the top down.
fn read_marks(text: Str) -> List<Mark> {
  var marks = List<Mark>(), row = 0
  for index, line in lines_of(text) {
    if is_comment(line) { continue }
    for column, symbol in line.char_list() {
      cell = cell_for(symbol) else fail Mistake.unknown_symbol(index + 1, column + 1)
      if cell is not :air { marks.push(Mark { column, row, cell }) }
    }

    row += 1
  }

  marks
}

fn cell_for(symbol: Char) -> Cell? {
  match symbol {
    ' ' => :air
    '#' => :wall
    '.' => :cavity
    else => :jet(try Heading.all.first_where(heading => heading.symbol == symbol))
  }
}

// How many cells there are.
pub fn Drawing.size(self) -> Size { @cells.size }

pub fn Drawing.has(self, place: Place) -> Bool {
  0 <= place.column < @columns and 0 <= place.row < @rows
}

// Where a place comes in a list that has something for each cell, row by row.
pub fn Drawing.index(self, place: Place) -> Int {
  require @has(place)

  place.row * @columns + place.column
}

pub fn Drawing.cell(self, place: Place) -> Cell { @cells[@index(place)] }

// There are no walls beyond the drawing.
pub fn Drawing.is_wall(self, place: Place) -> Bool { @has(place) and @cell(place) is :wall }

pub fn Drawing.places_where(self, is_wanted: fn(Cell) -> Bool) -> List<Place> {
  var places = List<Place>()
  for row in 0..@rows {
    for column in 0..@columns {
      place = Place { column, row }
      if is_wanted(@cell(place)) { places.push(place) }
    }
  }

  places
}

// The outermost places, some of which are listed twice.
pub fn Drawing.rim(self) -> List<Place> {
  var rim = List<Place>()
  for column in 0..@columns {
    rim.extend([Place { column, row: 0 }, Place { column, row: @rows - 1 }])
  }

  for row in 0..@rows {
    rim.extend([Place { column: 0, row }, Place { column: @columns - 1, row }])
  }

  rim
}

// The same drawing, with this cell at each of these places.
pub fn Drawing.redrawn(self, places: [Place], cell: Cell) -> Drawing {
  var cells = copy @cells
  for place in places { cells[@index(place)] = cell }
  Drawing { ..self, cells }
}
