// Plays one row of a chart, and plays it again if the report's advice names a setting that's free.
import ./drawing { Drawing }
import ./grid { Side }
import ./hearing { hear }
import ./instrument { Breath, grid_for }
import ./performance { Plan, Puffs, perform, usual_hold }
import ./pitch { Verdict, ample_hold }
import ./record { Hold }

// With 16, the seed can move a fingering by nearly two semitones.
const usual_puffs = 64
const puffs_if_blurred = 256

// The settings that are fixed. Advice can only fill in one that's none, which then stays fixed, so
// each kind is followed at most once.
pub data Request { scale: Side, breath: Breath, puffs: Puffs?, hold: Hold?, seed: u64 }

// How a fingering was played, and what was heard.
pub data Play { puffs: Puffs, hold: Hold, verdict: Verdict }

pub fn Request.plan(self, puffs: Puffs, hold: Hold?) -> Plan {
  Plan { scale: @scale, breath: @breath, puffs, hold, seed: @seed }
}

pub fn last_play(drawing: Drawing, request: Request) -> Play {
  // The verdict is that of the puffs and hold that are shown, with the request's other settings.
  claim if succeeds {
    Request { scale, breath, seed, .. } = request
    plan = Plan { scale, breath, puffs: result.puffs, hold: result.hold, seed }
    identical(result.verdict, verdict_of(drawing, plan))
  }

  // What was given is never overruled.
  claim if succeeds and request.puffs is some(given) { result.puffs == given }
  claim if succeeds and request.hold is some(given) { result.hold == given }

  // Otherwise it has 64 puffs or 256, and never ends blurred without having tried 256.
  claim if succeeds and request.puffs is none {
    result.puffs == 256 or (result.puffs == 64 and result.verdict is not :blurred(_))
  }

  // It's played again at most once for each setting that wasn't given.
  claim verdict_of.calls.size <= 1 + request.free_settings()

  var fixed = request
  loop {
    // Each replay uses up a free setting, and the puffs can only change to 256.
    invariant fixed.puffs == request.puffs or (request.puffs is none and fixed.puffs == 256)
    invariant verdict_of.calls.size + fixed.free_settings() <= request.free_settings()

    puffs = fixed.puffs else usual_puffs
    hold = fixed.hold else usual_hold(grid_for(drawing, request.scale))
    verdict = verdict_of(drawing, request.plan(puffs, hold))
    fixed = fixed.advised(verdict) else return Play { puffs, hold, verdict }
  }
}

spec fn Request.free_settings(self) -> Int {
  (if @puffs is none { 1 } else { 0 }) + (if @hold is none { 1 } else { 0 })
}

fn verdict_of(drawing: Drawing, plan: Plan) -> Verdict {
  hear(perform(drawing, plan).record, drawing, plan).verdict
}

// Returns none if there's no advice to follow.
fn Request.advised(self, verdict: Verdict) -> Request? {
  match verdict {
    :blurred(_) if @puffs is none => Request { ..self, puffs: puffs_if_blurred }
    :cut_short(frequency) if @hold is none => Request { ..self, hold: ample_hold(frequency) }
    else => none
  }
}
