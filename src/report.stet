// What a run prints.
import ./chart { Chart }
import ./flow { fast_speed }
import ./performance { Performance }
import ./pitch { Note, Record, Tone, Verdict, judge }

pub fn report(run: Performance) -> Text {
  tones = run.record.spectrum()
  [
    "The flow during a puff (⇒ is at least {fast_speed} sites per step)\n{run.flow.picture()}",
    ring_chart(run.record),
    spectrum_chart(tones),
    summary(run),
    verdict_text(judge(tones)),
  ].join("\n")
}

fn ring_chart(record: Record) -> Text {
  densities = record.mean_cycle()
  var chart = Chart.spanning(densities)
  chart.draw_line(densities)
  "Density in the cavity, from {chart.low.to_fixed(3)} to {chart.high.to_fixed(3)}, averaged over the puffs\n"
    + chart.picture([(0.0, "puff"), (0.5, "pause")])
}

fn spectrum_chart(tones: [Tone]) -> Text {
  signal = tones.map(tone => tone.power.sqrt())
  noise = tones.map(tone => tone.noise.sqrt())
  var chart = Chart.spanning(signal + noise + [0.0])
  chart.draw_area(noise)
  chart.draw_line(signal)

  var labels = List<(F64, Text)>()
  for octave in reverse 0..63 {
    period = 1 << octave
    at = tones.find_where(tone => tone.frequency * F64(period) >= 1.0) else continue
    if at > 0 { labels.push((F64(at) / F64(tones.size), "{period}")) }
  }

  "Strength by period in steps, with the noise shaded\n" + chart.picture(labels)
}

fn summary(run: Performance) -> Text {
  (grid, record, tally) = (run.grid, run.record, run.tally)
  """
    Lattice    {grid.width} by {grid.height}, which is {grid.site_count().with_commas()} sites
    Breath     {record.puffs()} puffs and pauses of {record.hold.with_commas()} steps, {(record.densities.size - 1).with_commas()} steps in all
    Particles  {tally.at_start.with_commas()} + {tally.blown_in.with_commas()} blown in - {tally.let_out.with_commas()} let out = {tally.balance().with_commas()}

    """
}

fn verdict_text(verdict: Verdict) -> Text {
  match verdict {
    :note(note) => note_text(note)
    :only_noise =>
      "No clear note: nothing rises above the noise. A wider jet or more --puffs may help.\n"
    :blurred(frequency) => "No clear note: there's a swell at a period near {(1.0 / frequency).to_fixed(0)} steps, but the noise blurs it. More --puffs may help.\n"
    :too_broad => "No clear note: the cavity hears each puff, but it doesn't ring.\n"
    :too_low => "No clear note: the cavity moves too slowly to ring. A longer --hold may help.\n"
  }
}

fn note_text(note: Note) -> Text {
  """
    Note       {note.frequency.to_fixed(6)} cycles per step, a period of {(1.0 / note.frequency).to_fixed(0)} steps
    Clarity    {note.decibels.to_fixed(0)} dB above the noise, with a Q of {note.quality.to_fixed(1)}

    """
}
