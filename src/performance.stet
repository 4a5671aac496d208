// One run: an instrument is blown in puffs, and its cavity's density is recorded.
//
// The gas is too viscous for a steady jet to whistle, so it's the start and the end of each puff
// that make the cavity ring.
import ./drawing { Drawing }
import ./flow { Flow }
import ./grid { Grid, Side }
import ./instrument { Breath, Instrument, Tally }
import ./record { Hold, Record, Spell }

pub type Puffs = Int where it >= 2

// With no `hold`, one is chosen to suit the lattice.
pub data Plan { scale: Side, breath: Breath, puffs: Puffs, hold: Hold?, seed: u64 }

// Any plan that the options allow can size its lists of steps and of sites without a panic.
claim every plan: Plan {
  Size.of(plan.hold else 0) is not none and Size.of(plan.scale) is not none
}

pub data Performance { grid: Grid, scale: Side, record: Record, tally: Tally, flow: Flow }

pub fn perform(drawing: Drawing, plan: Plan) -> Performance {
  var instrument = Instrument(drawing, plan.scale, plan.seed)
  grid = instrument.gas.grid
  hold = plan.hold else usual_hold(grid)
  var spells = List<Spell>(), changes = List<Int>()
  var flow = Flow(drawing, plan.scale)

  // Pictures at the usual hold have to stay as they are.
  if hold != usual_hold(grid) { flow.allow_for(plan.puffs, hold) }

  for _ in 0..plan.puffs {
    for is_puff in [true, false] {
      start_count = instrument.cavity_count
      changes.clear()
      if is_puff {
        var steps_left = hold

        // By the second half of a puff, the flow has settled.
        for due in reverse 0..hold / 2 by flow.interval {
          next_sample = due + flow.steps_early()
          changes.extend(instrument.blow(plan.breath, steps_left - next_sample))
          flow.sample(instrument.gas)
          steps_left = next_sample
        }

        if steps_left > 0 { changes.extend(instrument.blow(plan.breath, steps_left)) }
      } else {
        changes.extend(instrument.blow(0, hold))
      }

      spells.push(Spell(start_count, changes))
      if instrument.gas.particle_count() != instrument.tally.balance() {
        panic("particles came or went without being tallied")
      }
    }
  }

  Performance {
    grid,
    scale: plan.scale,
    record: Record { hold, sites: instrument.cavity_sites, spells },
    tally: instrument.tally,
    flow,
  }
}

// Long enough for a few cycles of the lowest note that a cavity of this size is likely to have.
pub fn usual_hold(grid: Grid) -> Hold { (10 * (grid.width + grid.height)).round_up(100) }
