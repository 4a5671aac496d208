import ./plain_instrument

pub const even_chance: Chance = 128

fn Dice.words(edit self, word_count: Size, chance: Chance = even_chance) -> List<u64> {
  var words = List.filled(word_count, u64(0x5555))
  @fill(edit words, chance)
  words
}

// Whether the share of set bits is within five standard deviations of the chance.
fn has_share(words: [u64], chance: F64) -> Bool {
  bits = F64(64 * words.size)
  ones = F64(words.sum(word => word.count_ones()))
  (ones - chance * bits).abs() <= 5.0 * (bits * chance * (1.0 - chance)).sqrt()
}

test "bits are set as often as the chance says" {
  var dice = Dice.new(1)
  for chance in 0..256 {
    expect has_share(dice.words(1003, u8(chance)), F64(chance) / 256.0)
  }
}

test "nearby words are independent" {
  var dice = Dice.new(2)
  words = dice.words(1020, 64)
  for gap in 1..20 {
    expect has_share(List.filled_by(1000, i => words[i] & words[i + gap]), 0.0625)
  }
}

test "a seed repeats its words, and no word comes twice" {
  var first = Dice.new(3), again = Dice.new(3), other = Dice.new(4)
  words = first.words(13) + first.words(5)
  expect again.words(13) + again.words(5) == words
  expect Set.of(words + other.words(18)).size == 36
}

test "a lane gives xoshiro256++'s published sequence" {
  var dice = Dice.of_state([[1; lanes], [2; lanes], [3; lanes], [4; lanes]])
  words = dice.words(4 * lanes)
  expect List.filled_by(4, i => words[i * lanes + 5])
    == [41_943_041, 58_720_359, 3_588_806_011_781_223, 3_591_011_842_654_386]
}

test "it rolls what the published generators do" (seed: u64, chances: List<Chance>) {
  var dice = Dice.new(seed), plain = plain_instrument.Dice.new(seed)
  for chance in chances {
    expect dice.words(13, chance) == plain.words(13, chance)[..13]
  }
}

test "a jump lands where as many rolls would" (seed: u64, first: u16, second: u8) {
  start = Dice.new(seed)
  var rolled = copy start
  for _ in 0..Int(first) % 3000 + second { _ = rolled.roll() }
  expect start.after(Jump.over(Int(first) % 3000 + second)) == rolled
  expect start.after(Jump.over(first % 3000).plus(Jump.over(second))) == rolled
}

test "a jump of 2^128 is the one that was published with xoshiro256" {
  var jump = Jump.over(1 << 40)
  for _ in 40..128 { jump = jump.plus(jump) }
  expect jump.terms
    == [0x180e_c6d3_3cfd_0aba, 0xd5a6_1266_f0c9_392c, 0xa958_2618_e03f_c9aa, 0x39ab_dc45_29b1_661c]
}
