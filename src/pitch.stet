// Finds the note in a record of the cavity's density.
//
// The breath goes on and off in spells of equal length, and each change sets the cavity ringing.
// The ring is the same every time, while the gas's noise isn't. So the mean of the spells' spectra
// is the ring's, and their scatter around that mean measures the noise, at each frequency.
import math { pi, tau }
import parallel
import cpu/simd512
import ./record { Hold, Record, shortest_period }

const tones_per_octave = 48

// A ring dies within a few cycles. Listening for longer would only add noise, whose ripples in the
// spectrum could pass for sharp peaks.
const cycles_heard = 6.0

// A spell that ends before the ring does makes its note sharp: by up to 10% with two cycles, and up
// to 4% with this many.
const fewest_cycles = 3.5

// How often noise alone may pass for a signal, at any one frequency.
const false_alarm_rate = 0.00001

// A peak that's wider than its own frequency is a thud, and not a note.
const lowest_quality = 1.0

// Air that just drains away has about the power of its jolt. A ring needs this many times more.
const least_gain = 2.0

// How far a note may be from the middle of the cavity's own peak, as a share of that peak's width.
// On the built-in shapes, it comes to about 10% of the note.
const leeway = 0.2

// How far noise is supposed to have bent a peak's shape, in standard deviations.
const doubt = 1.5

// What was heard at one frequency, in cycles per step. `noise` is the power that noise adds to the
// mean, and `threshold` is the most that it could plausibly have added.
pub data Tone { frequency: F64, power: F64, noise: F64, threshold: F64 }

// `quality` is the frequency over the width of its peak at half power. That's less than the
// cavity's own Q, since the window widens a peak. `decibels` is how far the peak is above the
// noise.
pub data Note { frequency: F64, quality: F64, decibels: F64 }

pub type Verdict =
  | note(Note)
  | only_noise
  | blurred(frequency: F64)
  | too_broad
  | too_low
  | cut_short(frequency: F64)
  | not_its_own(frequency: F64)
  | overtone(frequency: F64)

// Goes up from one cycle in a spell, in equal musical steps.
pub fn spectrum(record: Record) -> List<Tone> {
  octaves = (F64(record.hold) / F64(shortest_period)).log2()
  last = (octaves * F64(tones_per_octave)).to_int() else panic("a hold has under 64 octaves")
  parallel.filled_by(last + 1, at => {
    measure(record, (F64(at) / F64(tones_per_octave)).exp2() / F64(record.hold))
  })
}

// The waves are made a piece at a time, so that they stay in the fastest cache for all the spells.
const piece_steps = 1024

// How much of a frequency each spell has, in phase with a cosine and with a sine.
//
// The breath changes in a step, which has more of low frequencies than of high ones. Listening to
// the density's changes evens that out, so that a peak belongs to the cavity and not to the breath.
fn amplitudes(record: Record, frequency: F64) -> [List<F64>; 2] {
  // A ring is loudest at first, so the window starts at full height and fades out.
  length = min(F64(record.hold), cycles_heard / frequency)
  count = length.ceil().to_int(1, record.hold) else panic("the window fits in a spell")

  var tone = Rotor(tau * frequency), fade = Rotor(pi / 2.0 / length)
  var cosines = [0.0; piece_steps], sines = [0.0; piece_steps]
  var along = List.filled(record.spells.size, 0.0), across = List.filled(record.spells.size, 0.0)
  if record.sites == 0 { return [along, across] }

  for first in 0..count by piece_steps {
    steps = min(piece_steps, count - first)
    fill_waves(
      edit cosines[..steps.round_up(8)],
      edit sines[..steps.round_up(8)],
      edit tone,
      edit fade,
    )
    for at, spell in record.spells {
      sums = spell.weighed(first, cosines[..steps], sines[..steps])
      along[at] += sums.0 / F64(record.sites)
      across[at] += sums.1 / F64(record.sites)
    }
  }

  [along, across]
}

// The cosines and sines of eight steps' angles, and of the turn that leads to the next eight.
data Rotor { cosines: [F64; 8], sines: [F64; 8], turn: (F64, F64) }

fn Rotor.new(angle: F64) -> Rotor {
  var rotor = Rotor {
    cosines: [0.0; 8],
    sines: [0.0; 8],
    turn: ((8.0 * angle).cos(), (8.0 * angle).sin()),
  }

  for k in 0..8 {
    (rotor.cosines[k], rotor.sines[k]) = ((F64(k) * angle).cos(), (F64(k) * angle).sin())
  }

  rotor
}

inline fn Rotor.advance(edit self) {
  (cosine, sine) = @turn
  for k in 0..8 {
    (@cosines[k], @sines[k]) =
      (@cosines[k] * cosine - @sines[k] * sine, @sines[k] * cosine + @cosines[k] * sine)
  }
}

// The window is the square of `fade`'s cosine.
simd fn fill_waves(edit cosines: [F64], edit sines: [F64], edit tone: Rotor, edit fade: Rotor) {
  require sines.size == cosines.size, cosines.size % 8 == 0

  simd512.enable()
  for at in 0..cosines.size by 8 {
    for k in 0..8 {
      window = fade.cosines[k] * fade.cosines[k]
      (cosines[at + k], sines[at + k]) = (window * tone.cosines[k], window * tone.sines[k])
    }

    tone.advance()
    fade.advance()
  }
}

fn measure(record: Record, frequency: F64) -> Tone {
  puffs = record.puffs()
  var power = 0.0, scatter = 0.0
  for spells in amplitudes(record, frequency) {
    // A pause's ring is upside down. It's also a little different, since no air is flowing, and
    // that difference isn't noise. So each kind of spell has its own mean.
    (puff_mean, puff_scatter) = mean_and_scatter(List.filled_by(puffs, i => spells[2 * i]))
    (pause_mean, pause_scatter) = mean_and_scatter(List.filled_by(puffs, i => spells[2 * i + 1]))
    power += ((puff_mean - pause_mean) / 2.0).powi(2)
    scatter += puff_scatter + pause_scatter
  }

  // For noise alone, power / noise has an F distribution with 2 and 2 * freedom degrees of freedom.
  freedom = F64(2 * puffs - 2)
  noise = scatter / freedom / F64(2 * puffs)
  ratio = freedom * (false_alarm_rate.pow(-1.0 / freedom) - 1.0)
  Tone { frequency, power, noise, threshold: ratio * noise }
}

// The scatter is the sum of the squared distances from the mean.
fn mean_and_scatter(values: [F64]) -> (F64, F64) {
  mean = math.sum(values) / F64(values.size)
  (mean, math.sum_of(values, value => (value - mean).powi(2)))
}

// Takes the strongest tone that stands above the noise, if it's the top of a clear peak.
pub fn judge(tones: [Tone], hold: Hold) -> Verdict {
  // It has to do so even at half its power, which is where a peak's width is measured.
  audible =
    List.filled_by(tones.size, at => at).filter(at => tones[at].power / 2.0 > tones[at].threshold)
  top = audible.max_by(at => tones[at].power) else return :only_noise
  half = tones[top].power / 2.0
  if tones[..top].all(tone => tone.power >= half) { return :too_low }
  peak = find_peak(tones, top, half, tone => tone.power) else return :too_broad
  frequency = center(tones[peak.start..peak.end], half)
  quality = frequency / peak.width
  if quality < lowest_quality { return :too_broad }

  // Open air gives a broad hump, and noise can put a spike on that. So the peak has to stay narrow
  // even if noise raised its top and lowered its sides.
  widest = find_peak(tones, top, tones[top].shifted(-doubt) / 2.0, tone => tone.shifted(doubt))
    else return :blurred(frequency)
  if frequency / widest.width < lowest_quality { return :blurred(frequency) }
  if frequency * F64(hold) < fewest_cycles { return :cut_short(frequency) }

  :note(Note { frequency, quality, decibels: 10.0 * (tones[top].power / tones[top].noise).log10() })
}

// The very top of a broad peak wanders with the noise, but the center of its mass above `level` is
// steady. A tone stands for a band whose width is in proportion to its frequency.
fn center(peak: [Tone], level: F64) -> F64 {
  mass = math.sum_of(peak, tone => (tone.power - level) * tone.frequency)
  math.sum_of(peak, tone => (tone.power - level) * tone.frequency.powi(2)) / mass
}

// Whether a cavity rings at a frequency, given its tones after its density is changed by `jolt`.
pub fn rings_at(frequency: F64, tones: [Tone], jolt: F64) -> Bool {
  nearby = List
    .filled_by(tones.size, at => at)
    .filter(at => (tones[at].frequency / frequency).log2().abs() <= 0.5)
  if nearby.all(at => tones[at].power < least_gain * jolt.powi(2)) { return false }

  // The jolt drains away at every frequency below the ring's, which drags the peak down. Weighing
  // by the frequency makes its two sides alike.
  weighed = tones.map(tone => Tone { ..tone, power: tone.power * tone.frequency.powi(2) })
  top = nearby.max_by(at => weighed[at].power) else panic("one of them had enough gain")
  half = weighed[top].power / 2.0
  peak = find_peak(weighed, top, half, tone => tone.power) else return false
  ring = center(weighed[peak.start..peak.end], half)
  ring / peak.width >= lowest_quality and (frequency - ring).abs() <= leeway * peak.width
}

// The power of the tone that's nearest to a frequency.
pub fn power_at(frequency: F64, tones: [Tone]) -> F64 {
  nearest = tones.min_by(tone => (tone.frequency - frequency).abs())
    else panic("a spectrum spans an octave")
  nearest.power
}

// A hold in which all of a ring is heard.
pub fn ample_hold(frequency: F64) -> Int {
  ((cycles_heard / frequency).ceil().to_int() else panic("a ring has a frequency")).round_up(100)
}

// The power, if the amplitude were off by some standard deviations of the noise.
fn Tone.shifted(self, deviations: F64) -> F64 {
  (@power.sqrt() + deviations * (@noise / 2.0).sqrt()).powi(2)
}

// A run of tones, and how wide it is in frequency.
data Peak { start: Int, end: Int, width: F64 }

// Finds the tones around `top` that reach `level`. Returns none if they run off either end.
fn find_peak(tones: [Tone], top: Int, level: F64, height: fn(Tone) -> F64) -> Peak? {
  start = 1 + (try tones[..top].find_last_where(tone => height(tone) < level))
  end = top + (try tones[top..].find_where(tone => height(tone) < level))
  (low, high) = (tones[start - 1], tones[end])
  width = crossing(tones[end - 1], high, level, height) - crossing(low, tones[start], level, height)
  Peak { start, end, width }
}

// The frequency between two neighboring tones at which the height is `level`.
fn crossing(low: Tone, high: Tone, level: F64, height: fn(Tone) -> F64) -> F64 {
  share = (level - height(low)) / (height(high) - height(low))
  low.frequency + share * (high.frequency - low.frequency)
}
