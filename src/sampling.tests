fn sampling(text: Str, scale: Side, hold: Hold, puffs: Int = 2) -> Sampling {
  Sampling(Drawing.parse(text), Plan { scale, breath: 100, puffs, hold, seed: 1 })
}

fn Sampling.steps(self, puff: Int) -> List<Int> {
  List.filled_by(@per_puff(), sample => @step(puff, sample))
}

test "samples overlap if the puffs come too quickly, but no more than there are" {
  (puffs, hold, overlap) = each((256, 32, 13.5), (4, 32, 3.0), (256, 288, 1.5), (256, 9000, 1.0))
  expect sampling(">.", 12, hold, puffs).overlap == overlap
}

test "samples fill the second half of a puff, and even the shortest has one" {
  puff = each(0, 1)
  expect sampling(">.", 3, 433).steps(puff) == [289, 361, 433]
  expect sampling(">.", 3, 434).steps(puff) == [218, 290, 362, 434]
  expect sampling(">.", 3, 32).steps(puff) == [32]
}

test "at a small scale or in sealed air, samples alternate from one puff into the next" {
  small = sampling(">.", 2, 150)
  expect (small.steps(0), small.steps(1)) == ([86, 117, 150], [85, 118, 149])

  sealed = sampling(">#\n#.#\n #", 3, 32)
  expect (sealed.steps(0), sealed.steps(1)) == ([32], [31])
}

test "the default hold makes no allowance for noise that lasts" {
  expect not sampling(">.", 1, 700).alternates and sampling(">.", 1, 701).alternates
  expect sampling(">.", 1000, 680_000, 256).overlap == 1.0
  expect sampling(">.", 1000, 680_001, 256).overlap > 4.0
}
