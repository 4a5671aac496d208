// What --chart prints: a table with a row for each fingering.
import ./fingering { Fingering, Hole }
import ./grid { Side }
import ./replay { Play }
import ./report { finding, hertz, note_name, period }

const entry_width = 9

pub const heading = line_of(["Holes", "Open", "Puffs", "Hold", "Period", "Hz", "Near", "Semitones"])

// Intervals are measured from `first_period`, which is that of the first row to have a note.
pub type FingeringChart { holes: List<Hole>, scale: Side, first_period: Int? }

pub fn FingeringChart.new(holes: [Hole], scale: Side) -> FingeringChart {
  FingeringChart { holes: copy holes, scale, first_period: none }
}

pub fn FingeringChart.next_row(edit self, fingering: Fingering, play: Play) -> Text {
  start: List<Text> = [@circles(fingering), "{fingering}", "{play.puffs}", "{play.hold}"]
  note = match finding(play.verdict) {
    :note(heard) => heard
    :no_note(reason, _) => return line_of(start + [reason])
  }

  (steps, real) = (period(note.frequency), hertz(note.frequency, @scale))
  first = @first_period else steps
  @first_period = first
  line_of(start + ["{steps}", real.to_fixed(0), note_name(real), semitones(first, steps)])
}

fn FingeringChart.circles(self, fingering: Fingering) -> Text {
  if @holes.is_empty() { return "-" }
  @holes.map(hole => if fingering.open.has(hole) { "○" } else { "●" }).join("")
}

fn semitones(first_period: Int, steps: Int) -> Text {
  interval = 12.0 * (F64(first_period) / F64(steps)).log2()
  size = interval.abs().to_fixed(1)
  if interval < 0.0 and size != "0.0" { "-{size}" } else { "+{size}" }
}

fn line_of(entries: [Text]) -> Text {
  last = entries.size - 1
  entries[..last].map(entry => "{entry.pad_end(entry_width)} ").join("") + "{entries[last]}\n"
}
