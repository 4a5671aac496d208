// The command line. The comments on Options are what --help prints.
import cli
import ./drawing { Drawing, Margin, usual_margin }
import ./fingering { Fingering, opening_in_turn }
import ./grid { Side }
import ./instrument { Breath, grid_for }
import ./plan { Plan, Puffs, default_hold }
import ./record { Hold }
import ./shapes { Shape }
import ./sketch { Sketch }

// Blows across an ocarina made of lattice gas, and measures its note.
//
// Draw one in FILE, with # for wall, periods in the cavity, and > < ^ or v for a jet.
// All the characters with the same digit, 1 to 9, are a finger hole: wall if covered, air if open.
//
// A --chart starts with all the holes covered, and opens one more in each row, from the lowest up.
// With a list such as --open none,3,13, it plays just those. A row is played again with 256 puffs
// if noise blurs its peak, and with a longer hold if it's cut short, unless you gave that option.
//
// The lattice ends where the --margin does. A small one is quicker, but damps the note, and a large
// one shows where the air goes. Compare notes at the same margin.
pub data Options {
  file: cli.File?,
  shape: Shape?,    // a built-in drawing; with no FILE either, it's the ocarina
  open: Text?,      // the holes to open, such as 13 or none; the rest are covered
  chart: Bool,      // print only a table, with a row for each fingering
  scale: Side = 6,  // how many sites wide each character is
  // the characters of open air at the drawing's left and right; half as many lines, rounded up, go
  // above and below
  margin: Margin = usual_margin,
  breath: Breath = 100,  // how hard to blow, in percent
  // how many times to blow, by default 16, or 64 in a chart; more lifts a faint note out of the
  // noise
  puffs: Puffs?,
  hold: Hold?,    // the steps in each puff and each pause; by default, it suits the lattice's size
  seed: u64 = 1,  // picks the gas's random choices
} where file is none or shape is none, "give either a FILE or a --shape"

pub Options is cli.Cli {
  file as "FILE", shape as "--shape", open as "--open HOLES", hold as "--hold STEPS"
}

pub fn Options.fingerings(self, sketch: Sketch) -> List<Fingering> {
  if @open is some(list) { return list.split(',').map(text => Fingering.parse(text)) }
  if @chart { opening_in_turn(sketch.holes) } else { [Fingering {}] }
}

// Fills in the puffs and the hold, if they weren't given.
pub inline fn Options.plan(self, drawing: Drawing, default_puffs: Puffs) -> Plan {
  puffs = @puffs else default_puffs
  hold = @hold else default_hold(grid_for(drawing, @scale))
  Plan { scale: @scale, breath: @breath, puffs, hold, seed: @seed }
}
