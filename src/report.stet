// What a run prints.
import ./flow { fast_speed }
import ./performance { Performance }
import ./pitch { Note, Verdict, judge }

pub fn report(run: Performance) -> Text {
  [
    "The flow during a puff (⇒ is at least {fast_speed} sites per step)\n{run.flow.picture()}",
    summary(run),
    verdict_text(judge(run.record.spectrum())),
  ].join("\n")
}

fn summary(run: Performance) -> Text {
  (grid, record, tally) = (run.grid, run.record, run.tally)
  """
    Lattice    {grid.width} by {grid.height}, which is {grid.site_count().with_commas()} sites
    Breath     {record.puffs()} puffs and pauses of {record.hold.with_commas()} steps, {(record.densities.size - 1).with_commas()} steps in all
    Particles  {tally.at_start.with_commas()} + {tally.blown_in.with_commas()} blown in - {tally.let_out.with_commas()} let out = {tally.balance().with_commas()}

    """
}

fn verdict_text(verdict: Verdict) -> Text {
  match verdict {
    :note(note) => note_text(note)
    :only_noise =>
      "No clear note: nothing rises above the noise. A wider jet or more --puffs may help.\n"
    :blurred(frequency) => "No clear note: there's a swell at a period near {(1.0 / frequency).to_fixed(0)} steps, but the noise blurs it. More --puffs may help.\n"
    :too_broad => "No clear note: the cavity hears each puff, but it doesn't ring.\n"
    :too_low => "No clear note: the cavity moves too slowly to ring. A longer --hold may help.\n"
  }
}

fn note_text(note: Note) -> Text {
  """
    Note       {note.frequency.to_fixed(6)} cycles per step, a period of {(1.0 / note.frequency).to_fixed(0)} steps
    Clarity    {note.decibels.to_fixed(0)} dB above the noise, with a Q of {note.quality.to_fixed(1)}

    """
}
