// ocarina [FILE]
//
// Blows across the mouth of a drawn instrument, and prints its note, or a chart of its fingerings.
import cli
import io
import ./drawing { Drawing }
import ./fingering { BadFingering, Fingering }
import ./fingering_chart { FingeringChart, heading }
import ./hearing { hear }
import ./instrument { grid_for }
import ./options { Options }
import ./performance { perform }
import ./plan { report_puffs }
import ./replay { last_play }
import ./report { report }
import ./shapes { Shape }
import ./sketch { Sketch }

fn play(options: Options) {
  sketch = if options.file is some(file) {
    Sketch(io.read_text(file.path()), options.margin)
  } else {
    Sketch((options.shape else Shape.ocarina).drawn(), options.margin)
  }

  fingerings = options.fingerings(sketch)
  if options.chart { return print_chart(sketch, fingerings, options) }
  [fingering] = fingerings else fail BadFingering.several
  print_report(sketch.fingered(fingering), options)
}

fn print_report(drawing: Drawing, options: Options) {
  plan = options.plan(drawing, report_puffs)
  run = perform(drawing, plan)
  print(report(run, hear(run.record, drawing, plan)))
}

fn print_chart(sketch: Sketch, fingerings: [Fingering], options: Options) {
  // A row that can't be played is refused before anything is printed.
  for fingering in fingerings { _ = grid_for(sketch.fingered(fingering), options.scale) }

  print(heading)
  var chart = FingeringChart(sketch.holes, options.scale)
  for fingering in fingerings {
    print(chart.next_row(fingering, last_play(sketch.fingered(fingering), options)))
  }
}

type LostOutput { cause: io.Error }

LostOutput is Shown {
  fn text(self) -> LogLine { "output was lost: {@cause}" }
}

// The text is flushed, so that a chart's rows appear as they're finished.
fn print(text: Str) {
  io.with_stdout(add => add(text)) catch cause { fail LostOutput { cause } }
}

fn main() -> u8 {
  options = cli.read<Options>("ocarina") catch e { return cli.report(e) }
  play(options) catch e {
    return io.report(if e is LostOutput(_) { 1 } else { 2 }, "ocarina: {e}")
  }

  0
}
