import ./fingering { all_holes }
import ./pitch { Note }

fn note_of(steps: F64) -> Play {
  note = Note { frequency: 1.0 / steps, quality: 2.0, decibels: 25.0 }
  Play { puffs: 64, hold: 7500, verdict: :note(note) }
}

fn rows(holes: [Hole], plays: [(Str, Play)]) -> List<Text> {
  var chart = FingeringChart(holes, 6), all = List<Text>()
  for (open, play) in plays { all.push(chart.next_row(Fingering.parse(open), play)) }
  all
}

test "a chart lines up under its heading" {
  expect [heading] + rows([1, 2, 3, 4], [("none", note_of(1794.0)), ("1", note_of(1515.0))]) == [
    "Holes     Open      Puffs     Hold      Period    Hz        Near      Semitones\n",
    "●●●●      none      64        7500      1794      350       F4        +0.0\n",
    "○●●●      1         64        7500      1515      415       G#4       +2.9\n",
  ]
}

test "intervals are from the first row that has a note" {
  blurred = Play { ..note_of(1.0), verdict: :blurred(0.0005) }
  plays = [("none", blurred), ("5", note_of(1000.0)), ("2", blurred), ("52", note_of(2000.0))]
  expect rows([2, 5], plays) == [
    "●●        none      64        7500      No clear note: noise blurs a peak at a period near 2000 steps.\n",
    "●○        5         64        7500      1000      629       D#5       +0.0\n",
    "○●        2         64        7500      No clear note: noise blurs a peak at a period near 2000 steps.\n",
    "○○        25        64        7500      2000      314       D#4       -12.0\n",
  ]
}

// Before they're rounded, these periods are 0.7 semitones apart.
test "intervals are between the periods as they're printed" {
  expect rows([], [("none", note_of(20.4)), ("none", note_of(19.6))])[1]
    == "-         none      64        7500      20        32078     B10       +0.0\n"
}

test "a long entry is kept whole, with a space after it" {
  play = Play { puffs: 1000, hold: 1_000_000_000_000, verdict: :only_noise }
  expect rows(all_holes, [("987654321", play)]) == [
    "○○○○○○○○○ 123456789 1000      1000000000000 No clear note: nothing rises above the noise.\n",
  ]
}

test semitones {
  1000, 1000 => "+0.0"
  1000, 1002 => "+0.0"
  1000, 1003 => "-0.1"
  1000, 997  => "+0.1"
  1000, 250  => "+24.0"
  505, 716   => "-6.0"
}
