// One run: an instrument is blown in puffs, and its cavity's density is recorded.
//
// The gas is too viscous for a steady jet to whistle, so it's the start and the end of each puff
// that make the cavity ring.
import ./drawing { Drawing }
import ./grid { Grid, Side }
import ./instrument { Breath, Instrument, Tally }
import ./pitch { Hold, Record }

pub type Puffs = Int where it >= 2

// With no `hold`, one is chosen to suit the lattice.
pub data Plan { scale: Side, breath: Breath, puffs: Puffs, hold: Hold?, seed: u64 }

pub data Performance { grid: Grid, record: Record, tally: Tally }

pub fn perform(drawing: Drawing, plan: Plan) -> Performance {
  var instrument = Instrument(drawing, plan.scale, plan.seed)
  grid = instrument.gas.grid
  hold = plan.hold else usual_hold(grid)
  var densities: List<F64> = [instrument.cavity_density()]
  for _ in 0..plan.puffs {
    for breath in [plan.breath, 0] {
      for _ in 0..hold {
        instrument.step(breath)
        densities.push(instrument.cavity_density())
      }

      if instrument.gas.particle_count() != instrument.tally.balance() {
        panic("particles came or went without being tallied")
      }
    }
  }

  Performance { grid, record: Record { hold, densities }, tally: instrument.tally }
}

// Long enough for a few cycles of the lowest note that a cavity of this size is likely to have.
fn usual_hold(grid: Grid) -> Hold { (10 * (grid.width + grid.height)).round_up(100) }
