// The air's mean velocity under each character of a drawing, and a picture of it.
import math { tau }
import ./collision { Direction }
import ./drawing { Drawing, Place }
import ./gas { Gas }
import ./grid { Side }
import ./row { lanes }

// These go counterclockwise from the right.
const slow_arrows = ["→", "↗", "↑", "↖", "←", "↙", "↓", "↘"]
const fast_arrows = ["⇒", "⇗", "⇑", "⇖", "⇐", "⇙", "⇓", "⇘"]

// Speeds are in sites per step.
pub const fast_speed = 0.08

// Chance alone gives a mean velocity, so one only gets an arrow at this many standard deviations.
// It's generous because eddies of noise linger, so that samples are never quite independent.
const least_deviations = 7.0

// Totals for one character's sites, over all the samples. Momentum is in Direction's units.
data Probe { particles: Int = 0, right: Int = 0, up: Int = 0 }

// There's a probe for each of the drawing's cells. `overlap` is how many samples count as one.
pub type Flow { drawing: Drawing, scale: Side, probes: List<Probe>, overlap: F64 }

pub fn Flow.new(drawing: Drawing, scale: Side, overlap: F64 = 1.0) -> Flow {
  Flow { drawing, scale, probes: List.filled(drawing.size(), Probe {}), overlap }
}

pub fn Flow.sample(edit self, gas: Gas) {
  (columns, scale) = (@drawing.columns, @scale)
  @probes.parallel_chunks(columns, (start, edit row) => {
    for first in 0..columns by lanes {
      counts = gas.census_across(first * scale, start / columns * 2 * scale, scale, 2 * scale)
      for k, edit probe in row[first..min(first + lanes, columns)] {
        for way in Direction.all { probe.add(way, counts[Int(way)][k]) }
      }
    }
  })
}

fn Probe.add(edit self, way: Direction, count: Int) {
  @particles += count
  @right += way.right * count
  @up += way.up * count
}

// Rows of still air above and below are left out.
pub fn Flow.picture(self) -> Text {
  var picture = ""
  for row in 0..@drawing.rows {
    var line = ""
    for column in 0..@drawing.columns { line.add(@symbol(Place { column, row })) }

    picture.add("{line.trim_end()}\n")
  }

  "{picture.trim_chars("\n")}\n"
}

fn Flow.symbol(self, place: Place) -> Text {
  arrow = @probes[@drawing.index(place)].arrow(@overlap)
  match @drawing.cell(place) {
    :wall => "█"
    :jet(heading) => "{heading.symbol}"
    :cavity => arrow else "·"
    :air => arrow else " "
  }
}

fn Probe.arrow(self, overlap: F64) -> Text? {
  (right, up) = (F64(@right) / 2.0, F64(@up) * F64(3).sqrt() / 2.0)
  momentum = right.hypot(up)

  // In still air, each particle adds 3/7 to the variance of each component, and a quarter less
  // because no two can share a place.
  deviation = (F64(@particles) * 3.0 / 7.0 * 0.75 * overlap).sqrt()
  if momentum <= least_deviations * deviation { return none }

  eighths = (8.0 * up.atan2(right) / tau).round().to_int(-4, 4) else panic("an angle is finite")
  arrows = if momentum / F64(@particles) >= fast_speed { fast_arrows } else { slow_arrows }
  arrows[eighths.floor_mod(8)]
}
