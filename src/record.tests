test "the mean cycle lines the puffs up" {
  spells = List.filled_by(4, spell => Spell(32 * spell, List.filled(32, 1)))
  expect Record { hold: 32, sites: 1, spells }.mean_cycle()
    == List.filled_by(64, at => F64(at + 32))
}

test "a spell keeps changes of any size" (small: List<i8>, large: List<i32>, first: u8) {
  changes: List<Int> = small.map(n => Int(n)) + [128, -128, -129, 127] + large.map(n => Int(n))
  spell = Spell(0, changes)
  expect List.filled_by(changes.size, step => spell.change(step)) == changes

  // Whole numbers add up exactly, in any order.
  start = Int(first) % changes.size
  part = changes[start..changes.size - 1]
  ramp = List.filled_by(part.size, at => F64(at))
  expect spell.weighed(start, List.filled(part.size, 1.0), ramp)
    == (F64(part.sum()), F64(List.filled_by(part.size, at => at * part[at]).sum()))
}
