// Plays one row of a chart, and plays it again if the report's advice names a setting that's free.
import ./drawing { Drawing }
import ./hearing { hear }
import ./options { Options }
import ./performance { perform }
import ./pitch { Verdict, ample_hold }
import ./plan { Plan, Puffs, chart_puffs }
import ./record { Hold }

const puffs_if_blurred = 256

// The two settings that advice can change. It can only fill in one that's none, which then stays
// fixed, so each kind is followed at most once.
data Fixed { puffs: Puffs?, hold: Hold? }

// How a fingering was played, and what was heard.
pub data Play { puffs: Puffs, hold: Hold, verdict: Verdict }

pub fn last_play(drawing: Drawing, options: Options) -> Play {
  // The verdict is that of the puffs and hold that are shown, with the other options as given.
  claim if succeeds {
    Options { scale, breath, seed, .. } = options
    plan = Plan { scale, breath, puffs: result.puffs, hold: result.hold, seed }
    identical(result.verdict, verdict_of(drawing, plan))
  }

  // What was given is never overruled.
  claim if succeeds and options.puffs is some(given) { result.puffs == given }
  claim if succeeds and options.hold is some(given) { result.hold == given }

  // Otherwise it has 64 puffs or 256, and never ends blurred without having tried 256.
  claim if succeeds and options.puffs is none {
    result.puffs == 256 or (result.puffs == 64 and result.verdict is not :blurred(_))
  }

  // It's played again at most once for each setting that wasn't given.
  spec free = Fixed { puffs: options.puffs, hold: options.hold }.free_settings()
  claim verdict_of.calls.size <= 1 + free

  var fixed = Fixed { puffs: options.puffs, hold: options.hold }
  loop {
    // Each replay uses up a free setting, and the puffs can only change to 256.
    invariant fixed.puffs == options.puffs or (options.puffs is none and fixed.puffs == 256)
    invariant verdict_of.calls.size + fixed.free_settings() <= free

    plan = Options { ..options, puffs: fixed.puffs, hold: fixed.hold }.plan(drawing, chart_puffs)
    verdict = verdict_of(drawing, plan)
    fixed = fixed.advised(verdict) else return Play { puffs: plan.puffs, hold: plan.hold, verdict }
  }
}

spec fn Fixed.free_settings(self) -> Int {
  (if @puffs is none { 1 } else { 0 }) + (if @hold is none { 1 } else { 0 })
}

fn verdict_of(drawing: Drawing, plan: Plan) -> Verdict {
  hear(perform(drawing, plan).record, drawing, plan).verdict
}

// Returns none if there's no advice to follow.
fn Fixed.advised(self, verdict: Verdict) -> Fixed? {
  match verdict {
    :blurred(_) if @puffs is none => Fixed { ..self, puffs: puffs_if_blurred }
    :cut_short(frequency) if @hold is none => Fixed { ..self, hold: ample_hold(frequency) }
    else => none
  }
}
