// How a drawing is to be played.
import ./grid { Grid, Side }
import ./instrument { Breath }
import ./record { Hold }

pub type Puffs = Int where it >= 2

// Every setting is decided. `Options.plan` fills in those that weren't given.
pub data Plan { scale: Side, breath: Breath, puffs: Puffs, hold: Hold, seed: u64 }

// Any plan that the options allow can size its lists of steps and of sites without a panic.
claim every plan: Plan {
  Size.of(plan.hold) is not none and Size.of(plan.scale) is not none
}

pub const report_puffs = 16

// A chart needs more, since with 16 the seed can move a fingering by nearly two semitones.
pub const chart_puffs = 64

// Long enough for a few cycles of the lowest note that a cavity of this size is likely to have.
pub fn default_hold(grid: Grid) -> Hold { (10 * (grid.width + grid.height)).round_up(100) }
