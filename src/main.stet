// ocarina [FILE]
//
// Blows across the mouth of a drawn instrument, and prints its note.
import cli
import io
import ./fingering { Fingering }
import ./grid { Side }
import ./hearing { hear }
import ./instrument { Breath }
import ./performance { Plan, Puffs, perform }
import ./record { Hold }
import ./report { report }
import ./shapes { Shape }
import ./sketch { Sketch }

// Blows across an ocarina made of lattice gas, and measures its note.
//
// Draw one in FILE, with # for wall, periods in the cavity, and > < ^ or v for a jet.
// All the characters with the same digit, 1 to 9, are a finger hole: wall if covered, air if open.
data Options {
  file: cli.File?,
  shape: Shape?,  // a built-in drawing; with no FILE either, it's the ocarina
  open: Text?,  // the holes to open, such as 13 or none; the rest are covered
  scale: Side = 6,  // how many sites wide each character is
  breath: Breath = 100,  // how hard to blow, in percent
  puffs: Puffs = 16,  // how many times to blow; more lifts a faint note out of the noise
  hold: Hold?,  // the steps in each puff and each pause; by default, it suits the lattice's size
  seed: u64 = 1,  // picks the gas's random choices
} where file is none or shape is none, "give either a FILE or a --shape"

Options is cli.Cli {
  file as "FILE", shape as "--shape", open as "--open HOLES", hold as "--hold STEPS"
}

fn play(options: Options) -> Text {
  sketch = if options.file is some(file) {
    Sketch(io.read_text(file.path()))
  } else {
    Sketch((options.shape else Shape.ocarina).drawn())
  }

  drawing = sketch.fingered(Fingering.parse(options.open else "none"))
  Options { scale, breath, puffs, hold, seed, .. } = options
  plan = Plan { scale, breath, puffs, hold, seed }
  run = perform(drawing, plan)
  report(run, hear(run.record, drawing, plan))
}

fn main() -> u8 {
  options = cli.read<Options>("ocarina") catch e { return cli.report(e) }
  text = play(options) catch e { return io.report(2, "ocarina: {e}") }
  io.with_stdout(add => add(text)) catch e { return io.report(1, "ocarina: output was lost: {e}") }
  0
}
