// Works out from a drawing's walls how far its cavity goes, which needn't be where its periods end.
//
// A period here is a `.` in the drawing, and never a length of time. Air is between walls if it
// has one on both sides of it, in its row or in its column.
import ./drawing { Drawing, Heading, Place }

// The same drawing, with only those of its periods that are between walls. Returns none if they're
// all in open air.
pub fn kept_between_walls(drawing: Drawing) -> Drawing? {
  (walled, cavity) = (Walled(drawing, walls_of(drawing)), cavity_of(drawing))
  outside = cavity.filter(place => not walled.has(place))
  if outside.size < cavity.size { drawing.redrawn(outside, :air) } else { none }
}

// The same drawing, with its periods spread through the air for as far as that's between any walls.
// They can spill out of the mouth if there's a post or a roof nearby.
pub fn spread_between_any_walls(drawing: Drawing) -> Drawing {
  walled = Walled(drawing, walls_of(drawing))
  spread(drawing, place => walled.has(place))
}

// The same, but the periods stay inside the instrument, and so fill its whole cavity. They only
// spread between its own walls, and not across a jet's path.
pub fn spread_between_own_walls(drawing: Drawing) -> Drawing {
  (walled, paths) = (Walled(drawing, own_walls(drawing)), jet_paths(drawing))
  spread(drawing, place => walled.has(place) and not paths.has(place))
}

// Whether walls cut any air off from the lattice's edges.
pub fn has_sealed_air(drawing: Drawing) -> Bool {
  open = flood(drawing, drawing.rim(), :sides, place => not drawing.is_wall(place))
  open.size + walls_of(drawing).size < drawing.size()
}

fn walls_of(drawing: Drawing) -> List<Place> { drawing.places_where(cell => cell is :wall) }

fn cavity_of(drawing: Drawing) -> List<Place> { drawing.places_where(cell => cell is :cavity) }

fn spread(drawing: Drawing, is_inside: fn(Place) -> Bool) -> Drawing {
  cavity = flood(drawing, cavity_of(drawing), :sides, place => {
    drawing.cell(place) is :cavity or (drawing.cell(place) is :air and is_inside(place))
  })

  drawing.redrawn(cavity, :cavity)
}

// The wall that's nearest to each period, and those that are joined to it.
fn own_walls(drawing: Drawing) -> List<Place> {
  nearest = cavity_of(drawing).filter_map(place => nearest_wall(drawing, place))
  flood(drawing, nearest, :sides_and_corners, place => drawing.is_wall(place))
}

// This only looks along the row and the column.
fn nearest_wall(drawing: Drawing, from: Place) -> Place? {
  for distance in 1..max(drawing.columns, drawing.rows) {
    for heading in Heading.all {
      place = heading.moved(from, distance)
      if drawing.is_wall(place) { return place }
    }
  }

  none
}

// The air that's straight ahead of each jet, up to the first thing that's drawn there.
fn jet_paths(drawing: Drawing) -> Set<Place> {
  var paths = Set<Place>()
  for heading in Heading.all {
    for jet in drawing.places_where(cell => cell == :jet(heading)) {
      var place = heading.moved(jet, 1)
      while drawing.has(place) and drawing.cell(place) is :air {
        paths.add(place)
        place = heading.moved(place, 1)
      }
    }
  }

  paths
}

// Where two cells have to touch for a flood to pass between them.
type Contact = sides | sides_and_corners

// Lists the places that can be reached from `starts`, by way of those that it can enter.
fn flood(
  drawing: Drawing,
  starts: [Place],
  contact: Contact,
  can_enter: fn(Place) -> Bool,
) -> List<Place> {
  var reached = List<Place>(), is_reached = List.filled(drawing.size(), false)
  var frontier = copy starts
  while not frontier.is_empty() {
    first_new = reached.size
    for place in frontier {
      if drawing.has(place) and not is_reached[drawing.index(place)] and can_enter(place) {
        is_reached[drawing.index(place)] = true
        reached.push(place)
      }
    }

    frontier.clear()
    for place in reached[first_new..] {
      for heading in Heading.all { frontier.push(heading.moved(place, 1)) }
      if contact is :sides_and_corners { frontier.extend(place.corners()) }
    }
  }

  reached
}

// The places that are between some walls, as the span of those walls in each row and each column.
type Walled { in_rows: List<Span?>, in_columns: List<Span?> }

data Span { first: Int, last: Int }

fn Walled.new(drawing: Drawing, walls: [Place]) -> Walled {
  var in_rows: List<Span?> = List.filled(drawing.rows, none)
  var in_columns: List<Span?> = List.filled(drawing.columns, none)
  for wall in walls {
    in_rows[wall.row] = widened(in_rows[wall.row], wall.column)
    in_columns[wall.column] = widened(in_columns[wall.column], wall.row)
  }

  Walled { in_rows, in_columns }
}

fn Walled.has(self, place: Place) -> Bool {
  is_within(@in_rows[place.row], place.column) or is_within(@in_columns[place.column], place.row)
}

fn widened(span: Span?, at: Int) -> Span {
  Span { first: min(span?.first else at, at), last: max(span?.last else at, at) }
}

fn is_within(span: Span?, at: Int) -> Bool { span is some(walls) and walls.first < at < walls.last }
