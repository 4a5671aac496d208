// ocarina [FILE]
//
// Blows across the mouth of a drawn instrument, and prints its note, or a chart of its fingerings.
import cli
import io
import ./drawing { Drawing, Margin, usual_margin }
import ./fingering { BadFingering, Fingering, opening_in_turn }
import ./fingering_chart { FingeringChart, heading }
import ./grid { Side }
import ./hearing { hear }
import ./instrument { Breath, grid_for }
import ./performance { Puffs, perform }
import ./record { Hold }
import ./replay { Request, last_play }
import ./report { report }
import ./shapes { Shape }
import ./sketch { Sketch }

const report_puffs = 16

// Blows across an ocarina made of lattice gas, and measures its note.
//
// Draw one in FILE, with # for wall, periods in the cavity, and > < ^ or v for a jet.
// All the characters with the same digit, 1 to 9, are a finger hole: wall if covered, air if open.
//
// A --chart starts with all the holes covered, and opens one more in each row, from the lowest up.
// With a list such as --open none,3,13, it plays just those. A row is played again with 256 puffs
// if noise blurs its peak, and with a longer hold if it's cut short, unless you gave that option.
//
// The lattice ends where the --margin does. A small one is quicker, but damps the note, and a large
// one shows where the air goes. Compare notes at the same margin.
data Options {
  file: cli.File?,
  shape: Shape?,    // a built-in drawing; with no FILE either, it's the ocarina
  open: Text?,      // the holes to open, such as 13 or none; the rest are covered
  chart: Bool,      // print only a table, with a row for each fingering
  scale: Side = 6,  // how many sites wide each character is
  // the characters of open air at the drawing's left and right; half as many lines, rounded up, go
  // above and below
  margin: Margin = usual_margin,
  breath: Breath = 100,  // how hard to blow, in percent
  // how many times to blow, by default 16, or 64 in a chart; more lifts a faint note out of the
  // noise
  puffs: Puffs?,
  hold: Hold?,    // the steps in each puff and each pause; by default, it suits the lattice's size
  seed: u64 = 1,  // picks the gas's random choices
} where file is none or shape is none, "give either a FILE or a --shape"

Options is cli.Cli {
  file as "FILE", shape as "--shape", open as "--open HOLES", hold as "--hold STEPS"
}

fn Options.fingerings(self, sketch: Sketch) -> List<Fingering> {
  if @open is some(list) { return list.split(',').map(text => Fingering.parse(text)) }
  if @chart { opening_in_turn(sketch.holes) } else { [Fingering {}] }
}

fn play(options: Options) {
  sketch = if options.file is some(file) {
    Sketch(io.read_text(file.path()), options.margin)
  } else {
    Sketch((options.shape else Shape.ocarina).drawn(), options.margin)
  }

  Options { scale, breath, puffs, hold, seed, .. } = options
  request = Request { scale, breath, puffs, hold, seed }
  fingerings = options.fingerings(sketch)
  if options.chart { return print_chart(sketch, fingerings, request) }
  [fingering] = fingerings else fail BadFingering.several
  print_report(sketch.fingered(fingering), request)
}

fn print_report(drawing: Drawing, request: Request) {
  plan = request.plan(request.puffs else report_puffs, request.hold)
  run = perform(drawing, plan)
  print(report(run, hear(run.record, drawing, plan)))
}

fn print_chart(sketch: Sketch, fingerings: [Fingering], request: Request) {
  // A row that can't be played is refused before anything is printed.
  for fingering in fingerings { _ = grid_for(sketch.fingered(fingering), request.scale) }

  print(heading)
  var chart = FingeringChart(sketch.holes, request.scale)
  for fingering in fingerings {
    print(chart.next_row(fingering, last_play(sketch.fingered(fingering), request)))
  }
}

type LostOutput { cause: io.Error }

LostOutput is Shown {
  fn text(self) -> LogLine { "output was lost: {@cause}" }
}

// The text is flushed, so that a chart's rows appear as they're finished.
fn print(text: Str) {
  io.with_stdout(add => add(text)) catch cause { fail LostOutput { cause } }
}

fn main() -> u8 {
  options = cli.read<Options>("ocarina") catch e { return cli.report(e) }
  play(options) catch e {
    return io.report(if e is LostOutput(_) { 1 } else { 2 }, "ocarina: {e}")
  }

  0
}
