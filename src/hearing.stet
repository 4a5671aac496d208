// Decides whether the strongest peak of a run is the cavity's own note.
//
// What's heard in the cavity is its response times the sound that reaches it, and that sound has
// peaks of its own wherever it comes by paths of different lengths. So a peak only counts if the
// cavity also rings there when it's tapped, with the jets still.
import ./collision { direction_count }
import ./draw { still_chance }
import ./drawing { Drawing }
import ./instrument { Instrument }
import ./performance { Plan }
import ./pitch { Tone, Verdict, ample_hold, judge, rings_at, spectrum }
import ./record { Hold, Record, Spell }

// How much a tap changes the chance of a particle, in 256ths.
const tap_strength = 24

// A tap is so much louder than a puff that it takes far fewer to rise as far above the noise.
const puffs_per_tap = 4

pub data Hearing { tones: List<Tone>, verdict: Verdict }

// `record` is of the drawing, as it was played to this plan.
pub fn hear(record: Record, drawing: Drawing, plan: Plan) -> Hearing {
  tones = spectrum(record)
  verdict = judge(tones, record.hold)
  if verdict is :note(note) and not is_own(note.frequency, drawing, plan) {
    return Hearing { tones, verdict: :not_its_own(note.frequency) }
  }

  Hearing { tones, verdict }
}

fn is_own(frequency: F64, drawing: Drawing, plan: Plan) -> Bool {
  enclosed = drawing.enclosed() else return false

  // If the periods only fill a corner of the cavity, a tap on them hardly stirs the rest.
  rings_when_tapped(frequency, enclosed, plan)
    or rings_when_tapped(frequency, enclosed.flooded(), plan)
}

fn rings_when_tapped(frequency: F64, drawing: Drawing, plan: Plan) -> Bool {
  tones = spectrum(tap(drawing, plan, ample_hold(frequency)))
  rings_at(frequency, tones, F64(direction_count * tap_strength) / 256.0)
}

// Fills the cavity with dense air and with thin air in turn, and records it settling after each.
fn tap(drawing: Drawing, plan: Plan, hold: Hold) -> Record {
  var instrument = Instrument(drawing, plan.scale, plan.seed), spells = List<Spell>()
  for _ in 0..max(plan.puffs.ceil_div(puffs_per_tap), 2) {
    for chance in [still_chance + tap_strength, still_chance - tap_strength] {
      instrument.fill_cavity(u8(chance))
      start_count = instrument.cavity_count
      spells.push(Spell(start_count, instrument.blow(0, hold)))
    }
  }

  Record { hold, sites: instrument.cavity_sites, spells }
}
