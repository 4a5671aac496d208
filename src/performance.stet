// One run: an instrument is blown in puffs, and its cavity's density is recorded.
//
// The gas is too viscous for a steady jet to whistle, so it's the start and the end of each puff
// that make the cavity ring.
import ./drawing { Drawing }
import ./flow { Flow }
import ./grid { Grid, Side }
import ./instrument { Instrument, Tally }
import ./plan { Plan }
import ./record { Record, Spell }
import ./sampling { Sampling }

pub data Performance { grid: Grid, scale: Side, record: Record, tally: Tally, flow: Flow }

pub fn perform(drawing: Drawing, plan: Plan) -> Performance {
  var instrument = Instrument(drawing, plan.scale, plan.seed)
  sampling = Sampling(drawing, plan)
  var flow = Flow(drawing, plan.scale, sampling.overlap), spells = List<Spell>()
  for number in 0..plan.puffs {
    spells.push(puff(edit instrument, edit flow, plan, sampling, number))
    check_tally(instrument)
    spells.push(pause(edit instrument, plan))
    check_tally(instrument)
  }

  Performance {
    grid: instrument.gas.grid,
    scale: plan.scale,
    record: Record { hold: plan.hold, sites: instrument.cavity_sites, spells },
    tally: instrument.tally,
    flow,
  }
}

// Blows for a hold, and stops along the way to sample the flow.
fn puff(
  edit instrument: Instrument,
  edit flow: Flow,
  plan: Plan,
  sampling: Sampling,
  number: Int,
) -> Spell {
  start_count = instrument.cavity_count
  var changes = List<Int>()
  for sample in 0..sampling.per_puff() {
    changes.extend(instrument.blow(plan.breath, sampling.step(number, sample) - changes.size))
    flow.sample(instrument.gas)
  }

  if changes.size < plan.hold {
    changes.extend(instrument.blow(plan.breath, plan.hold - changes.size))
  }

  Spell(start_count, changes)
}

fn pause(edit instrument: Instrument, plan: Plan) -> Spell {
  start_count = instrument.cavity_count
  Spell(start_count, instrument.blow(0, plan.hold))
}

fn check_tally(instrument: Instrument) {
  if instrument.gas.particle_count() != instrument.tally.balance() {
    panic("particles came or went without being tallied")
  }
}
