import ./pitch { Note }

const free = Fixed { puffs: none, hold: none }
const blurred = Verdict.blurred(0.0007)
const cut_short = Verdict.cut_short(0.0007)

test "a blurred peak gets 256 puffs, unless they were given" {
  expect free.advised(blurred) == Fixed { ..free, puffs: 256 }
  expect Fixed { ..free, puffs: each(16, 64, 300) }.advised(blurred) is none
}

test "a ring that's cut short gets the hold that's named, unless one was given" {
  expect free.advised(cut_short) == Fixed { ..free, hold: 8600 }
  expect Fixed { ..free, hold: 2000 }.advised(cut_short) is none
}

test "the two kinds of advice are followed in either order, and only once" {
  (first, second) = each((blurred, cut_short), (cut_short, blurred))
  once = free.advised(first) else panic("it wasn't followed")
  expect once.advised(first) is none

  twice = once.advised(second) else panic("it wasn't followed")
  expect twice == Fixed { ..free, puffs: 256, hold: 8600 }
  expect twice.advised(first) is none and twice.advised(second) is none
}

// Some of these mention --puffs or --hold too.
test "no other verdict is played again" {
  note = Note { frequency: 0.01, quality: 2.0, decibels: 25.0 }
  verdict =
    each(Verdict.note(note), :only_noise, :too_broad, :too_low, :not_its_own(0.01), :overtone(0.01))
  expect free.advised(verdict) is none
}
