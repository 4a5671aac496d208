test note_name {
  440.0  => "A4"
  261.6  => "C4"
  246.9  => "B3"
  1480.0 => "F#6"
  15.4   => "B-1"
}

test "a note is given in lattice units, and as it would sound in air" {
  note = Note { frequency: 0.0007, quality: 1.84, decibels: 25.2 }
  expect verdict_text(:note(note), 6).lines() == [
    "Note       0.000700 cycles per step, a period of 1429 steps",
    "Clarity    25 dB above the noise, with a Q of about 1.8",
    "In air     440 Hz, near A4, if a character were 5 mm wide",
  ]
}

test "every other verdict says that there's no clear note" {
  verdict = each(
    Verdict.only_noise,
    Verdict.blurred(0.01),
    Verdict.too_broad,
    Verdict.too_low,
    Verdict.cut_short(0.01),
    Verdict.not_its_own(0.01),
    Verdict.overtone(0.01),
  )
  expect verdict_text(verdict, 6).starts_with("No clear note: ")
}

test "a ring that's cut short comes with a hold to try" {
  expect verdict_text(:cut_short(0.0007), 6).lines() == [
    "No clear note: the puffs are too short to time the cavity's ring.",
    "A --hold of 8600 may help.",
  ]
}

test "a peak that isn't the cavity's own is still named" {
  expect verdict_text(:not_its_own(0.004), 6).lines() == [
    "No clear note: a period of 250 steps is strongest, but the cavity itself doesn't ring there.",
    "Walls around the periods, just one jet at the mouth or a larger --scale may help.",
  ]
}

test "an overtone is named too" {
  expect verdict_text(:overtone(0.004), 6).lines() == [
    "No clear note: a period of 250 steps is strongest, but it's an overtone.",
    "Filling the whole cavity with periods may help.",
  ]
}

test "the tally reads as a sum" {
  expect tally_text(Tally { at_start: 1000, blown_in: 30, let_out: 20 })
    == "1,000 + 30 at jets - 20 at edges = 1,010"
  expect tally_text(Tally { at_start: 1000, blown_in: -30, let_out: -20 })
    == "1,000 - 30 at jets + 20 at edges = 990"
}

test "a note is faint just if its clarity is printed as under 25 dB" {
  decibels = 24.5 + each(-20.0, -1.0, -0.01, -1e-14, 0.0, 1e-14, 0.01, 0.49, 0.5, 1.0, 80.0)
  lines = verdict_text(:note(Note { frequency: 0.0007, quality: 2.0, decibels }), 6).lines()
  printed = lines[1].words().list()[1].to_int() else panic("the clarity is a whole number")
  faint = "Faint      the seed can move this note by a semitone or more, so give more --puffs"
  expect lines[2].starts_with("In air ")
  expect lines[3..].join("\n") == if printed < 25 { faint } else { "" }
}
