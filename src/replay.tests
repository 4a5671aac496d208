import ./pitch { Note }

const free = Options {
  file: none,
  shape: none,
  open: none,
  chart: true,
  scale: 3,
  breath: 70,
  puffs: none,
  hold: none,
  seed: 9,
}

const blurred = Verdict.blurred(0.0007)
const cut_short = Verdict.cut_short(0.0007)

// Options have no `==`, since they can hold a file.
fn settings(options: Options?) -> (Int, Int, Int?, Int?, u64) {
  given = options else panic("the advice wasn't followed")
  (given.scale, given.breath, given.puffs, given.hold, given.seed)
}

test "a blurred peak gets 256 puffs, unless they were given" {
  expect settings(advised(free, blurred)) == settings(Options { ..free, puffs: 256 })
  expect advised(Options { ..free, puffs: each(16, 64, 300) }, blurred) is none
}

test "a ring that's cut short gets the hold that's named, unless one was given" {
  expect settings(advised(free, cut_short)) == settings(Options { ..free, hold: 8600 })
  expect advised(Options { ..free, hold: 2000 }, cut_short) is none
}

test "the two kinds of advice are followed in either order, and only once" {
  (first, second) = each((blurred, cut_short), (cut_short, blurred))
  once = advised(free, first) else panic("it wasn't followed")
  expect advised(once, first) is none

  twice = advised(once, second) else panic("it wasn't followed")
  expect settings(twice) == settings(Options { ..free, puffs: 256, hold: 8600 })
  expect advised(twice, first) is none and advised(twice, second) is none
}

// Some of these mention --puffs or --hold too.
test "no other verdict is played again" {
  note = Note { frequency: 0.01, quality: 2.0, decibels: 25.0 }
  verdict =
    each(Verdict.note(note), :only_noise, :too_broad, :too_low, :not_its_own(0.01), :overtone(0.01))
  expect advised(free, verdict) is none
}
