import random
import ./record { Hold, Spell }

// A mass on a spring, which the breath pushes with `force`, and noise shakes.
data Spring { period: F64, quality: F64, force: F64 = 1.0, shaking: F64 = 1.0 }

const sites = 100_000

// The particles in a cavity before the first step and after each one.
fn Spring.counts(self, hold: Hold, puffs: Int, seed: u64) -> List<Int> {
  var rng = random.new(seed), counts: List<Int> = [175_000], position = 0.0, speed = 0.0
  omega = tau / @period
  for step in 0..2 * puffs * hold {
    push = (if step / hold % 2 == 0 { @force } else { 0.0 }) + @shaking * rng.normal()
    speed += omega * omega * (push - position) - omega / @quality * speed
    position += speed
    counts.push(((1.75 + 0.01 * position) * F64(sites)).round().to_int() else panic("it's finite"))
  }

  counts
}

fn record_of(counts: [Int], hold: Hold) -> Record {
  spells = List.filled_by(counts.size / hold, spell => {
    own = counts[spell * hold..]
    Spell(own[0], List.filled_by(hold, at => own[at + 1] - own[at]))
  })

  Record { hold, sites, spells }
}

// How far a note is from the spring's strongest frequency, which damping puts below its natural
// one.
fn Spring.error(self, note: Note) -> F64 {
  (note.frequency * @period / (1.0 - 0.5 / @quality.powi(2)).sqrt() - 1.0).abs()
}

fn Spring.verdict(self, hold: Hold = 600, puffs: Int = 8, seed: u64 = 1) -> Verdict {
  judge(spectrum(record_of(@counts(hold, puffs, seed), hold)), hold)
}

test "a ring's frequency and quality are found" {
  spring = Spring { period: each(40.0, 63.0, 100.0), quality: 4.0, shaking: 0.3 }
  :note(note) = spring.verdict() else panic("no note")
  expect spring.error(note) < 0.03

  // The spring's peak is 0.25 of its frequency wide, and the window's is 0.21.
  expect (note.quality - 1.0 / F64(0.25).hypot(0.21)).abs() < 0.4
}

test "a note doesn't depend on how long the puffs are" {
  spring = Spring { period: 50.0, quality: 3.0, shaking: 0.3 }
  expect spring.verdict(hold: each(250, 333, 1000)) is :note(note) and spring.error(note) < 0.04
}

// Its spectrum has a fine peak, but the breath didn't cause it.
test "a resonance that only noise shakes isn't a note" {
  spring = Spring { period: 40.0, quality: 3.0, force: 0.0 }
  expect spring.verdict(hold: 200, puffs: each(2, 3, 8), seed: u64(each(0..10))) == :only_noise
}

test "more puffs bring a faint note out of the noise" {
  spring = Spring { period: 40.0, quality: 3.0, force: 0.3 }
  expect spring.verdict(hold: 200, puffs: 3) == :only_noise
  expect spring.verdict(hold: 200, puffs: 200) is :note(note) and spring.error(note) < 0.1
}

test "silence isn't a note" {
  expect Spring { period: 40.0, quality: 3.0, force: 0.0, shaking: 0.0 }.verdict() == :only_noise
}

test "a ring that's slower than the puffs is too low to judge" {
  expect Spring { period: 700.0, quality: 3.0, shaking: 0.1 }.verdict() == :too_low
}

test "a ring that the puffs cut short isn't a note" {
  spring = Spring { period: 100.0, quality: 3.0, shaking: 0.1 }
  expect spring.verdict(hold: 200) == :too_low
  expect spring.verdict(hold: each(250, 320)) is :cut_short(_)
}

test "whatever the hold, a note is the spring's own" (hold: u16, seed: u64) {
  spring = Spring { period: 60.0, quality: 3.0, shaking: 0.1 }
  steps = 32 + Int(hold) % 400
  verdict = spring.verdict(steps, seed: seed)
  if verdict is :note(note) { expect spring.error(note) < 0.04 } else { expect steps < 240 }
}

test "the hold that's advised finds the note" {
  spring = Spring { period: 100.0, quality: 3.0, shaking: 0.1 }
  :cut_short(frequency) = spring.verdict(hold: 250) else panic("it wasn't cut short")
  expect spring.verdict(ample_hold(frequency)) is :note(note) and spring.error(note) < 0.03
}

const long_hold = 6000

fn tones_with(powers: [F64], thresholds: [F64]) -> List<Tone> {
  List.filled_by(powers.size, at => Tone {
    frequency: 0.001 * (F64(at) / 2.0).exp2(),
    power: powers[at],
    noise: thresholds[at] / 20.0,
    threshold: thresholds[at],
  })
}

test "the stronger of two peaks wins, unless it's only noise" {
  powers = [0.0, 4.0, 0.0, 0.0, 0.0, 9.0, 0.0]
  expect judge(tones_with(powers, [1.0; 7]), long_hold) is :note(note) and note.frequency > 0.005
  expect judge(tones_with(powers, [1.0, 1.0, 1.0, 1.0, 1.0, 10.0, 1.0]), long_hold) is :note(note)
    and note.frequency < 0.002
}

test "a broad hump isn't a note" {
  expect judge(tones_with([0.0, 3.0, 4.0, 4.0, 3.0, 0.0], [1.0; 6]), long_hold) == :too_broad
  expect judge(tones_with([0.0, 0.0, 4.0], [1.0; 3]), long_hold) == :too_broad
}

test "a spike of noise on a broad hump isn't a note" {
  powers = [0.5, 4.0, 4.5, 4.0, 10.0, 4.0, 4.5, 4.0, 0.5]
  expect judge(tones_with(powers, [4.9; 9]), long_hold) is :blurred(_)
  expect judge(tones_with(powers, [0.01; 9]), long_hold) is :note(_)
}

// What a spring with a period of 100 gives for a jolt of 1.
fn jolted_tones(quality: F64) -> List<Tone> {
  List.filled_by(6 * tones_per_octave, at => {
    ratio = (F64(at) / F64(tones_per_octave) - 3.0).exp2()
    power = 1.0 / ((1.0 - ratio.powi(2)).powi(2) + (ratio / quality).powi(2))
    Tone { frequency: ratio / 100.0, power, noise: 0.0, threshold: 0.0 }
  })
}

test "a jolted spring rings near its own period, and nowhere else" {
  period = each(25, 50, 80, 88, 93, 100, 108, 115, 140, 200, 400)
  expect rings_at(1.0 / F64(period), jolted_tones(2.0), 1.0) == (90 < period < 110)
}

test "a spring that's damped too hard doesn't ring" {
  expect not rings_at(0.01, jolted_tones(each(0.3, 0.7, 1.2)), 1.0)
}

// The same amplitudes, with a cosine worked out for every step.
fn plain_amplitudes(counts: [Int], hold: Hold, frequency: F64, phase: F64) -> List<F64> {
  length = min(F64(hold), 6.0 / frequency)
  List.filled_by(counts.size / hold, spell => {
    var sum = 0.0
    for at in 0..hold {
      if F64(at) >= length { break }
      change = F64(counts[spell * hold + at + 1]) / F64(sites)
        - F64(counts[spell * hold + at]) / F64(sites)
      sum += change * (pi / 2.0 * F64(at) / length).cos().powi(2)
        * (tau * frequency * F64(at) + phase).cos()
    }

    sum
  })
}

test "the amplitudes are the plain ones, but for rounding" {
  (hold, frequency) = (each(32, 1031, 2500), each(0.0004, 0.00431, 0.0625))
  counts = Spring { period: 40.0, quality: 3.0 }.counts(hold, 2, 1)
  fast = amplitudes(record_of(counts, hold), frequency)
  for part, phase in [0.0, -pi / 2.0] {
    for spell, plain in plain_amplitudes(counts, hold, frequency, phase) {
      expect (fast[part][spell] - plain).abs() < 1e-13
    }
  }
}
