// Finger holes, and which of them are open.

// A hole is named by the digit that it's drawn with.
pub type Hole = Int where 1 <= it <= 9

pub const all_holes: List<Hole> = [1, 2, 3, 4, 5, 6, 7, 8, 9]

// The open holes, in rising order. The rest are covered.
pub data Fingering { open: List<Hole> = [] }
  where every at in 1..open.size { open[at - 1] < open[at] }

pub Fingering is Shown {
  fn text(self) -> Text {
    if @open.is_empty() { "none" } else { @open.map(hole => "{hole}").join("") }
  }
}

pub type BadFingering = empty | malformed(Text) | twice(Hole) | missing(Hole) | several

pub BadFingering is Shown {
  fn text(self) -> LogLine {
    match self {
      :empty => "--open has an empty fingering; to cover every hole, write none"
      :malformed(text) => "--open has {text}, but a fingering is digits from 1 to 9, or none"
      :twice(hole) => "--open has hole {hole} twice in one fingering"
      :missing(hole) => "the drawing has no hole {hole} to open"
      :several => "--open has several fingerings, which needs --chart"
    }
  }
}

// Reads "none", or the open holes' digits in any order.
pub fn Fingering.parse(text: Str) -> Fingering {
  if text == "none" { return Fingering {} }
  if text.is_empty() { fail BadFingering.empty }
  if not text.bytes.all(byte => byte is '1'..='9') { fail BadFingering.malformed(text) }
  if all_holes.first_where(hole => text.count("{hole}") > 1) is some(hole) {
    fail BadFingering.twice(hole)
  }

  Fingering { open: all_holes.filter(hole => text.contains("{hole}")) }
}

// Starts with all the holes covered, and opens one more each time, from the lowest up.
pub fn opening_in_turn(holes: [Hole]) -> List<Fingering> {
  List.filled_by(holes.size + 1, count => Fingering { open: copy holes[..count] })
}
