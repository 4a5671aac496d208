// Decides whether the strongest peak of a run is the cavity's own note.
//
// What's heard in the cavity is its response times the sound that reaches it, and that sound has
// peaks of its own wherever it comes by paths of different lengths. So a peak only counts if the
// cavity also rings there when it's tapped, with the jets still. And it has to be the whole
// cavity that rings, and not just the part with periods.
import ./cavity { kept_between_walls, spread_between_any_walls, spread_between_own_walls }
import ./dealer { density_of, still_chance }
import ./drawing { Drawing }
import ./instrument { Instrument }
import ./pitch { Note, Tone, Verdict, ample_hold, judge, power_at, rings_at, spectrum }
import ./plan { Plan }
import ./record { Hold, Record, Spell }

// How much a tap changes the chance of a particle, in 256ths.
const tap_strength = 24

// A tap is so much louder than a puff that it takes far fewer to rise as far above the noise.
const puffs_per_tap = 4

// In the cavity's own note, the rest of its air swings with the periods', so the whole has about
// their power or more. In an overtone it swings against them, and leaves under a third of that.
const least_whole_power = 0.5

pub data Hearing { tones: List<Tone>, verdict: Verdict }

// `record` is of the drawing, as it was played to this plan.
pub fn hear(record: Record, drawing: Drawing, plan: Plan) -> Hearing {
  tones = spectrum(record)
  verdict = judge(tones, record.hold)
  :note(note) = verdict else return Hearing { tones, verdict }
  Hearing { tones, verdict: checked_by_taps(note, drawing, plan) }
}

fn checked_by_taps(note: Note, drawing: Drawing, plan: Plan) -> Verdict {
  frequency = note.frequency
  kept = kept_between_walls(drawing) else return :not_its_own(frequency)

  // This goes first because it settles nearly every true note, in one tap. It also finds the note
  // if the periods only fill a corner of the cavity, where a tap on them hardly stirs the rest.
  if response(frequency, spread_between_any_walls(kept), plan).rings { return :note(note) }

  part = response(frequency, kept, plan)
  if not part.rings { return :not_its_own(frequency) }

  // That first tap may have spilled out of the mouth, or the ring may be too weak to pass twice. So
  // the whole cavity isn't asked to pass the same test, but just to keep up with its part.
  whole = response(frequency, spread_between_own_walls(kept), plan)
  if whole.power < least_whole_power * part.power { :overtone(frequency) } else { :note(note) }
}

// What a tap on a drawing's periods gives at one frequency. `power` is added up over their sites.
data Response { rings: Bool, power: F64 }

fn response(frequency: F64, drawing: Drawing, plan: Plan) -> Response {
  record = tap(drawing, plan, ample_hold(frequency))
  tones = spectrum(record)
  Response {
    rings: rings_at(frequency, tones, jolt: density_of(tap_strength)),
    power: power_at(frequency, tones) * F64(record.sites),
  }
}

// Fills the cavity with dense air and with thin air in turn, and records it settling after each.
fn tap(drawing: Drawing, plan: Plan, hold: Hold) -> Record {
  var instrument = Instrument(drawing, plan.scale, plan.seed), spells = List<Spell>()
  for _ in 0..max(plan.puffs.ceil_div(puffs_per_tap), 2) {
    for chance in [still_chance + tap_strength, still_chance - tap_strength] {
      instrument.fill_cavity(u8(chance))
      start_count = instrument.cavity_count
      spells.push(Spell(start_count, instrument.blow(0, hold)))
    }
  }

  Record { hold, sites: instrument.cavity_sites, spells }
}
