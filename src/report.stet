// What a run prints.
import ./plot { Plot }
import ./flow { fast_speed }
import ./grid { Side }
import ./hearing { Hearing }
import ./instrument { Tally }
import ./performance { Performance }
import ./pitch { Note, Tone, Verdict, ample_hold }
import ./record { Record }

const character_mm = 5.0
const sound_mm_per_second = 343_000.0
const note_names = ["C", "C#", "D", "D#", "E", "F", "F#", "G", "G#", "A", "A#", "B"]

// A note that's printed with less clarity than this is faint.
const least_sure_decibels = 25.0

const faint_warning =
  "Faint      the seed can move this note by a semitone or more, so give more --puffs\n"

pub fn report(run: Performance, hearing: Hearing) -> Text {
  [
    "The flow during a puff (⇒ is at least {fast_speed} sites per step)\n{run.flow.picture()}",
    ring_plot(run.record),
    spectrum_plot(hearing.tones),
    summary(run),
    verdict_text(hearing.verdict, run.scale),
  ].join("\n")
}

fn ring_plot(record: Record) -> Text {
  densities = record.mean_cycle()
  var plot = Plot.spanning(densities)
  plot.add_line(densities)
  (low, high) = (plot.low.to_fixed(3), plot.high.to_fixed(3))
  "Density in the cavity, from {low} to {high}, averaged over the puffs\n"
    + plot.picture([(0.0, "puff"), (0.5, "pause")])
}

fn spectrum_plot(tones: [Tone]) -> Text {
  signal = tones.map(tone => tone.power.sqrt())
  noise = tones.map(tone => tone.noise.sqrt())
  var plot = Plot.spanning(signal + noise + [0.0])
  plot.shade_area(noise)
  plot.add_line(signal)

  var labels = List<(F64, Text)>()
  for octave in reverse 0..63 {
    steps = 1 << octave
    at = tones.find_where(tone => tone.frequency * F64(steps) >= 1.0) else continue
    if at > 0 { labels.push((F64(at) / F64(tones.size), "{steps}")) }
  }

  "Strength by period in steps, with the noise shaded\n" + plot.picture(labels)
}

fn summary(run: Performance) -> Text {
  (grid, record) = (run.grid, run.record)
  (hold, steps) = (record.hold.with_commas(), record.steps().with_commas())
  """
    Lattice    {grid.width} by {grid.height}, which is {grid.site_count().with_commas()} sites
    Breath     {record.puffs()} puffs and pauses of {hold} steps, {steps} steps in all
    Particles  {tally_text(run.tally)}

    """
}

// A jet with no windway behind it can take out more air than it puts in, so either sign can change.
fn tally_text(tally: Tally) -> Text {
  changes = "{signed(tally.blown_in)} at jets {signed(-tally.let_out)} at edges"
  "{tally.at_start.with_commas()} {changes} = {tally.balance().with_commas()}"
}

fn signed(count: Int) -> Text {
  (if count < 0 { "- " } else { "+ " }) + count.abs().with_commas()
}

pub fn verdict_text(verdict: Verdict, scale: Side) -> Text {
  match finding(verdict) {
    :note(note) => note_text(note, scale)
    :no_note(reason, advice) => "{reason}\n{advice}\n"
  }
}

// What a user is told of a verdict. The reason and the advice are each a sentence.
pub type Finding = note(Note) | no_note(reason: Text, advice: Text)

pub fn finding(verdict: Verdict) -> Finding {
  (reason, advice): (Text, Text) = match verdict {
    :note(note) => return :note(note)
    :only_noise => ("nothing rises above the noise", "A wider jet or more --puffs")
    :blurred(frequency) =>
      ("noise blurs a peak at a period near {period_text(frequency)}", "More --puffs")
    :too_broad =>
      ("the cavity feels each puff, but doesn't ring", "A deeper cavity or a longer neck")
    :too_low => ("the cavity responds too slowly to ring", "A wider mouth or a longer --hold")
    :cut_short(frequency) =>
      ("the puffs are too short to time the cavity's ring", "A --hold of {ample_hold(frequency)}")
    :not_its_own(frequency) => (
      "a period of {period_text(frequency)} is strongest, but the cavity itself doesn't ring there",
      "Walls around the periods, just one jet at the mouth or a larger --scale",
    )
    :overtone(frequency) => (
      "a period of {period_text(frequency)} is strongest, but it's an overtone",
      "Filling the whole cavity with periods",
    )
  }

  :no_note("No clear note: {reason}.", "{advice} may help.")
}

fn note_text(note: Note, scale: Side) -> Text {
  real = hertz(note.frequency, scale)
  (frequency, steps) = (note.frequency.to_fixed(6), period_text(note.frequency))
  (decibels, quality) = (note.decibels.round(), note.quality.to_fixed(1))
  text = """
    Note       {frequency} cycles per step, a period of {steps}
    Clarity    {decibels.to_fixed(0)} dB above the noise, with a Q of about {quality}
    In air     {real.to_fixed(0)} Hz, near {note_name(real)}, if a character were {character_mm} mm wide

    """
  if decibels < least_sure_decibels { text + faint_warning } else { text }
}

// In whole steps, as it's printed.
pub fn period(frequency: F64) -> Int {
  (1.0 / frequency).round().to_int() else panic("a peak has a frequency")
}

fn period_text(frequency: F64) -> Text { "{period(frequency)} steps" }

// The frequency of a real note whose wavelength spans as many characters.
pub fn hertz(frequency: F64, scale: Side) -> F64 {
  sites_per_step = F64(3.0 / 7.0).sqrt()
  wavelength_mm = sites_per_step / frequency / F64(scale) * character_mm
  sound_mm_per_second / wavelength_mm
}

pub fn note_name(frequency: F64) -> Text {
  // A4 is 440 Hz, and 57 semitones above C0.
  semitones =
    (57.0 + 12.0 * (frequency / 440.0).log2()).round().to_int() else panic("a note has a frequency")
  "{note_names[semitones.floor_mod(12)]}{semitones.floor_div(12)}"
}
