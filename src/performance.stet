// One run: an instrument is blown in puffs, and its cavity's density is recorded.
//
// The gas is too viscous for a steady jet to whistle, so it's the start and the end of each puff
// that make the cavity ring.
import ./drawing { Drawing }
import ./flow { Flow }
import ./grid { Grid, Side }
import ./instrument { Instrument, Tally }
import ./plan { Plan, default_hold }
import ./record { Record, Spell }

pub data Performance { grid: Grid, scale: Side, record: Record, tally: Tally, flow: Flow }

pub fn perform(drawing: Drawing, plan: Plan) -> Performance {
  var instrument = Instrument(drawing, plan.scale, plan.seed)
  grid = instrument.gas.grid
  hold = plan.hold
  var spells = List<Spell>(), changes = List<Int>()
  var flow = Flow(drawing, plan.scale)

  // Pictures at the usual hold have to stay as they are.
  if hold != default_hold(grid) { flow.allow_for(plan.puffs, hold) }

  for _ in 0..plan.puffs {
    for is_puff in [true, false] {
      start_count = instrument.cavity_count
      changes.clear()
      if is_puff {
        var steps_left = hold

        // By the second half of a puff, the flow has settled.
        for due in reverse 0..hold / 2 by flow.interval {
          next_sample = due + flow.steps_early()
          changes.extend(instrument.blow(plan.breath, steps_left - next_sample))
          flow.sample(instrument.gas)
          steps_left = next_sample
        }

        if steps_left > 0 { changes.extend(instrument.blow(plan.breath, steps_left)) }
      } else {
        changes.extend(instrument.blow(0, hold))
      }

      spells.push(Spell(start_count, changes))
      if instrument.gas.particle_count() != instrument.tally.balance() {
        panic("particles came or went without being tallied")
      }
    }
  }

  Performance {
    grid,
    scale: plan.scale,
    record: Record { hold, sites: instrument.cavity_sites, spells },
    tally: instrument.tally,
    flow,
  }
}
