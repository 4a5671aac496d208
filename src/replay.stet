// Plays one row of a chart, and plays it again if the report's advice names a setting that's free.
import ./drawing { Drawing }
import ./grid { Side }
import ./hearing { hear }
import ./instrument { Breath, grid_for }
import ./performance { Plan, Puffs, perform, usual_hold }
import ./pitch { Verdict, ample_hold }
import ./record { Hold }

// With 16, the seed can move a fingering by nearly two semitones.
const usual_puffs = 64
const puffs_if_blurred = 256

// The settings that are fixed. Advice can only fill in one that's none, which then stays fixed, so
// each kind is followed at most once.
pub data Request { scale: Side, breath: Breath, puffs: Puffs?, hold: Hold?, seed: u64 }

// How a fingering was played, and what was heard.
pub data Play { puffs: Puffs, hold: Hold, verdict: Verdict }

pub fn Request.plan(self, puffs: Puffs, hold: Hold?) -> Plan {
  Plan { scale: @scale, breath: @breath, puffs, hold, seed: @seed }
}

pub fn last_play(drawing: Drawing, request: Request) -> Play {
  var fixed = request
  loop {
    puffs = fixed.puffs else usual_puffs
    hold = fixed.hold else usual_hold(grid_for(drawing, request.scale))
    verdict = verdict_of(drawing, request.plan(puffs, hold))
    fixed = fixed.advised(verdict) else return Play { puffs, hold, verdict }
  }
}

fn verdict_of(drawing: Drawing, plan: Plan) -> Verdict {
  hear(perform(drawing, plan).record, drawing, plan).verdict
}

// Returns none if there's no advice to follow.
fn Request.advised(self, verdict: Verdict) -> Request? {
  match verdict {
    :blurred(_) if @puffs is none => Request { ..self, puffs: puffs_if_blurred }
    :cut_short(frequency) if @hold is none => Request { ..self, hold: ample_hold(frequency) }
    else => none
  }
}
