// A drawing's text, whose finger holes are still digits.
//
// A fingering is played by redrawing the text, so nothing after this module knows about holes.
import ./drawing { Drawing, Margin, is_comment, lines_of, usual_margin }
import ./fingering { BadFingering, Fingering, Hole, all_holes }

// Every fingering gets the same margin. The holes are in rising order.
pub type Sketch { text: Text, margin: Margin, pub readonly holes: List<Hole> }

pub fn Sketch.new(text: Str, margin: Margin = usual_margin) -> Sketch {
  lines = lines_of(text).filter(line => not is_comment(line))
  holes = all_holes.filter(hole => lines.any(line => line.contains("{hole}")))
  Sketch { text, margin, holes }
}

pub fn Sketch.fingered(self, fingering: Fingering) -> Drawing {
  // A hole that the drawing lacks is never passed over.
  claim if succeeds {
    every hole in fingering.open { @holes.has(hole) }
  }

  if fingering.open.first_where(hole => not @holes.has(hole)) is some(hole) {
    fail BadFingering.missing(hole)
  }

  var text = @text
  for hole in @holes {
    text = text.replace("{hole}", if fingering.open.has(hole) { " " } else { "#" })
  }

  Drawing.parse(text, @margin)
}
