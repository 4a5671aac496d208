import ./performance { perform }

const quick = Plan { scale: 1, breath: 100, puffs: 2, hold: 40, seed: 1 }

test "a cavity that's wholly on the edges is still air, and has no note" {
  drawing = Drawing.parse(each(">.", ">\n.", "#>#\n  .\n###"), 0)
  record = perform(drawing, quick).record
  expect record.mean_cycle() == List.filled(80, 1.75)

  hearing = hear(record, drawing, quick)
  expect hearing.verdict is :only_noise
  expect hearing.tones.all(tone => tone.power == 0.0)
}

// The periods in the middle are heard, but only the one on the left edge is between two walls.
test "a tap that has no sites to fill confirms nothing" {
  note = Note { frequency: 0.02, quality: 2.0, decibels: 25.0 }
  expect checked_by_taps(note, Drawing.parse("#   >\n. .. \n#", 0), quick) == :not_its_own(0.02)
}
