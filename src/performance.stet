// One run: an instrument is blown in puffs, and its cavity's density is recorded.
//
// The gas is too viscous for a steady jet to whistle, so it's the start and the end of each puff
// that make the cavity ring.
import ./drawing { Drawing }
import ./flow { Flow }
import ./grid { Grid, Side }
import ./instrument { Breath, Instrument, Tally }
import ./pitch { Hold, Record }

pub type Puffs = Int where it >= 2

// With no `hold`, one is chosen to suit the lattice.
pub data Plan { scale: Side, breath: Breath, puffs: Puffs, hold: Hold?, seed: u64 }

pub data Performance { grid: Grid, scale: Side, record: Record, tally: Tally, flow: Flow }

pub fn perform(drawing: Drawing, plan: Plan) -> Performance {
  var instrument = Instrument(drawing, plan.scale, plan.seed)
  grid = instrument.gas.grid
  hold = plan.hold else usual_hold(grid)
  var densities: List<F64> = [instrument.cavity_density()]
  var flow = Flow(drawing, grid, plan.scale)
  for _ in 0..plan.puffs {
    for is_puff in [true, false] {
      if is_puff {
        var steps_left = hold

        // By the second half of a puff, the flow has settled.
        for next_sample in reverse 0..hold / 2 by flow.interval {
          densities.append(instrument.blow(plan.breath, steps_left - next_sample))
          flow.sample(instrument.gas)
          steps_left = next_sample
        }
      } else {
        densities.append(instrument.blow(0, hold))
      }

      if instrument.gas.particle_count() != instrument.tally.balance() {
        panic("particles came or went without being tallied")
      }
    }
  }

  Performance {
    grid,
    scale: plan.scale,
    record: Record { hold, densities },
    tally: instrument.tally,
    flow,
  }
}

// Long enough for a few cycles of the lowest note that a cavity of this size is likely to have.
fn usual_hold(grid: Grid) -> Hold { (10 * (grid.width + grid.height)).round_up(100) }
