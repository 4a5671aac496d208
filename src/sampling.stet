// When the flow is sampled, and how much those samples are worth.
//
// Samples are taken in the second half of each puff, by when the flow has settled.
import ./cavity { has_sealed_air }
import ./drawing { Drawing }
import ./grid { Side }
import ./instrument { grid_for }
import ./plan { Plan, default_hold }
import ./record { Hold }

// `interval` is the steps between a puff's samples. If the puffs come so quickly that theirs are
// closer than that, `overlap` is how many of them count as one. With `alternates`, they fall on odd
// and even steps in turn.
pub type Sampling { hold: Hold, interval: Int, pub readonly overlap: F64, alternates: Bool }

pub fn Sampling.new(drawing: Drawing, plan: Plan) -> Sampling {
  (hold, interval) = (plan.hold, fading_steps(plan.scale))

  // The default hold makes no allowance for noise that lasts from one sample to the next, even if
  // --hold names it. An allowance would change the pictures that most runs print, and the owner
  // would rather keep those, with the stray arrows that NOTES.md describes.
  if hold == default_hold(grid_for(drawing, plan.scale)) {
    return Sampling { hold, interval, overlap: 1.0, alternates: false }
  }

  // Each puff has a sample, however soon it comes after the last. The flow's `least_deviations` can
  // spare a quarter of their overlap, which leaves over six of them even if every sample is the
  // same.
  crowded = min(F64(interval) / F64(2 * hold), F64(plan.puffs))
  overlap = max(0.75 * crowded, 1.0)

  // Some of the gas's momentum flips with each step, so it adds up in samples that are an even
  // number of steps apart. It also flips from site to site, so a larger character cancels nearly
  // all of it. The rest only matters in sealed air, where it never fades.
  alternates = plan.scale <= 2 or has_sealed_air(drawing)
  Sampling { hold, interval, overlap, alternates }
}

// Enough for most of an eddy that's the size of a character to fade.
pub fn fading_steps(scale: Side) -> Int { 8 * scale * scale }

pub fn Sampling.per_puff(self) -> Int { (@hold / 2).ceil_div(@interval) }

// How many steps into a puff one of its samples is taken. Both are counted from 0. The last is due
// at the puff's end, and to alternate, every other sample of the run comes a step early.
pub fn Sampling.step(self, puff: Int, sample: Int) -> Int {
  due = @hold - (@per_puff() - 1 - sample) * @interval
  is_early = @alternates and (puff * @per_puff() + sample) % 2 == 1
  if is_early { due - 1 } else { due }
}
