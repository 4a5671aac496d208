// The FHP-III collision rules, for sixty-four sites at once.
//
// A site holds at most one particle moving in each of six directions, and one at rest. The rules
// change every state that has another with the same mass and momentum, which makes the gas as thin
// as it can be, so that a cavity rings for longer.
import ./ones { bit, bit_of_both, ones_are_bits, ones_below }

// The moving particles go counterclockwise, so that each is three places from its opposite.
// Momentum is in whole numbers: `right` counts half spacings, and `up` counts rows.
pub table Direction | right: Int | up: Int {
  east              | 2          | 0
  northeast         | 1          | 1
  northwest         | -1         | 1
  west              | -2         | 0
  southwest         | -1         | -1
  southeast         | 1          | -1
  rest              | 0          | 0
}

pub const direction_count = 7
pub const moving_count = 6
const rest = 6

pub fn Direction.opposite(self) -> Direction {
  if self is :rest { :rest } else { Direction.all[(Int(self) + 3) % moving_count] }
}

// The same for a moving Direction's number.
pub spec fn back(way: Int) -> Int {
  if way < 3 { way + 3 } else { way - 3 }
}

// Sixty-four sites, as a word for each Direction. Each site has the same bit in all seven.
pub type Sites = [u64; direction_count]

// Where a collision has two outcomes, the site's bit in `coins` picks one.
//
// This is `plain_collide` in 27 gates of up to three inputs, each of which is one instruction with
// AVX-512. They were found by a random search that rewired that function's 80 or so, so the wires
// mean nothing by themselves. To change the rules, change that function and start again from it.
pub inline fn collide(sites: Sites, coins: u64) -> Sites {
  claim same as plain_collide
  claim every i in 0..64 { mass(result, i) == mass(sites, i) } by bits
  claim every i in 0..64 { momentum_right(result, i) == momentum_right(sites, i) } by bits
  claim every i in 0..64 { momentum_up(result, i) == momentum_up(sites, i) } by bits

  // Empty sites, such as walls, stay empty.
  claim occupied(result) == occupied(sites) by bits
  claim is_collision(sites, result)

  [e, ne, nw, w, sw, se, still] = sites
  g1 = majority(ne, se, ~w)
  g2 = majority(e, nw, sw)
  g3 = ne ^ se
  g4 = g1 ^ g2 ^ g3
  g5 = coins ^ (g2 | g4)
  g6 = nw ^ sw ^ g3
  g7 = choose(g6, ne, g5)
  g8 = majority(nw, se, ~g7)
  g9 = g6 ^ e ^ w
  g10 = sw ^ ne ^ still
  g11 = ~g4 & (g5 ^ g10)
  g12 = choose(g11, g6, g9 & ~g6)
  g13 = g5 ^ g8 ^ g12
  g14 = g4 ^ (g9 & g13)
  new_still = still ^ g9 ^ g14
  g15 = (e ^ w) & (e ^ new_still)
  g16 = g15 ^ g3
  new_e = g1 ^ (g13 & g16)
  g17 = majority(e, g1, ~new_e)
  new_w = g6 ^ g14 ^ new_e
  g18 = majority(still, new_e, new_w)
  g19 = e ^ g16 ^ g18
  g20 = majority(nw, g7, ~sw)
  new_ne = choose(g19, g20, g17)
  new_sw = g10 ^ new_still ^ new_ne
  [new_e, new_ne, g6 ^ g19 ^ new_sw, new_w, new_sw, new_ne ^ g19, new_still]
}

inline fn majority(a: u64, b: u64, c: u64) -> u64 { (a & b) | (c & (a | b)) }

// The rules work on three axes, whose heads point east, northwest and southwest. An axis is odd if
// it holds one particle, and even if it holds a head-on pair or nothing.
fn plain_collide(sites: Sites, coins: u64) -> Sites {
  heads = [sites[0], sites[2], sites[4]]
  odd = [sites[0] ^ sites[3], sites[2] ^ sites[5], sites[4] ^ sites[1]]

  // With no momentum, there are only pairs or three particles 120 degrees apart. The site turns.
  pairs = ~(odd[0] | odd[1] | odd[2])
  triple = odd[0] & odd[1] & odd[2] & same(heads[0], heads[1]) & same(heads[1], heads[2])
  turned = [
    triple | (pairs & (heads[0] ^ choose(coins, heads[1], heads[2]))),
    triple | (pairs & (heads[1] ^ choose(coins, heads[2], heads[0]))),
    triple | (pairs & (heads[2] ^ choose(coins, heads[0], heads[1]))),
  ]

  a = along_axis(heads, odd, sites[rest], coins)
  b = along_axis([heads[1], heads[2], heads[0]], [odd[1], odd[2], odd[0]], sites[rest], coins)
  c = along_axis([heads[2], heads[0], heads[1]], [odd[2], odd[0], odd[1]], sites[rest], coins)
  flips = [
    turned[0] | a.heads[0] | b.heads[2] | c.heads[1],
    turned[1] | a.heads[1] | b.heads[0] | c.heads[2],
    turned[2] | a.heads[2] | b.heads[1] | c.heads[0],
  ]

  // When the rest particle comes or goes, every axis changes between odd and even. Otherwise none
  // does. So the heads settle the tails.
  traded = a.rest | b.rest | c.rest
  [
    sites[0] ^ flips[0],
    sites[1] ^ flips[2] ^ traded,
    sites[2] ^ flips[1],
    sites[3] ^ flips[0] ^ traded,
    sites[4] ^ flips[2],
    sites[5] ^ flips[1] ^ traded,
    sites[rest] ^ traded,
  ]
}

// The bits that a collision changes.
data Flips { heads: [u64; 3], rest: u64 }

// Collides the sites whose momentum is one particle's worth along the first axis. Either a lone
// particle on that axis carries it, or a fork of two particles at 60 degrees to each side.
inline fn along_axis(heads: [u64; 3], odd: [u64; 3], resting: u64, coins: u64) -> Flips {
  (own, left, right) = (heads[0], heads[1], heads[2])
  lone = odd[0] & ~odd[1] & ~odd[2]
  fork = ~odd[0] & odd[1] & odd[2] & same(left, right)

  // A lone particle beside one pair has two outcomes: it splits into a fork, or the pair swaps
  // axes.
  one_pair = left ^ right
  swaps = lone & one_pair & same(left, coins)
  splits = lone & choose(one_pair, left ^ coins, left ^ resting)

  // A fork always merges. If that leaves one pair, the coin picks its axis.
  leaves_one_pair = own ^ resting
  merged_left = choose(leaves_one_pair, coins, resting)
  merged_right = choose(leaves_one_pair, ~coins, resting)

  Flips {
    heads: [
      (splits & same(leaves_one_pair, one_pair)) | (fork & same(own, left)),
      swaps | (splits & same(left, own)) | (fork & (left ^ merged_left)),
      swaps | (splits & same(right, own)) | (fork & (right ^ merged_right)),
    ],
    rest: splits | fork,
  }
}

inline fn same(a: u64, b: u64) -> u64 { ~(a ^ b) }

pub inline fn choose(mask: u64, if_set: u64, if_clear: u64) -> u64 {
  if_clear ^ (mask & (if_set ^ if_clear))
}

// What the sweep's proofs need to know of a collision.
pub spec fn is_collision(before: Sites, after: Sites) -> Bool {
  opaque
  occupied(after) == occupied(before) and every i in 0..64 { mass(after, i) == mass(before, i) }
}

// A collision keeps the number of particles at any set of a word's sites.
pub proof fn collision_keeps_count(before: Sites, after: Sites, sites: u64) {
  require is_collision(before, after)
  claim count_within(after, sites) == count_within(before, sites)

  same_mass_below(before, after, sites, 64)
  prove every way in 0..direction_count {
    (before[way] & sites).count_ones() == ones_below(before[way] & sites, 64)
      and (after[way] & sites).count_ones() == ones_below(after[way] & sites, 64)
  } by {
    ones_are_bits(before[way] & sites)
    ones_are_bits(after[way] & sites)
  }
}

proof fn same_mass_below(a: Sites, b: Sites, sites: u64, end: Int) {
  require 0 <= end <= 64, every i in 0..64 { mass(a, i) == mass(b, i) }
  decreases end
  claim mass_below(a, sites, end) == mass_below(b, sites, end)

  if end > 0 {
    same_mass_below(a, b, sites, end - 1)
    one_more_site(a, sites, end - 1)
    one_more_site(b, sites, end - 1)
  }
}

proof fn one_more_site(s: Sites, sites: u64, i: Int) {
  require 0 <= i < 64
  claim mass_below(s, sites, i + 1)
    == mass_below(s, sites, i) + if bit(sites, i) == 1 { mass(s, i) } else { 0 }

  prove every way in 0..direction_count {
    ones_below(s[way] & sites, i + 1)
      == ones_below(s[way] & sites, i) + if bit(sites, i) == 1 { bit(s[way], i) } else { 0 }
  }
}

pub spec fn count_within(s: Sites, sites: u64) -> Int {
  (s[0] & sites).count_ones()
    + (s[1] & sites).count_ones()
    + (s[2] & sites).count_ones()
    + (s[3] & sites).count_ones()
    + (s[4] & sites).count_ones()
    + (s[5] & sites).count_ones()
    + (s[6] & sites).count_ones()
}

spec fn mass_below(s: Sites, sites: u64, end: Int) -> Int {
  ones_below(s[0] & sites, end)
    + ones_below(s[1] & sites, end)
    + ones_below(s[2] & sites, end)
    + ones_below(s[3] & sites, end)
    + ones_below(s[4] & sites, end)
    + ones_below(s[5] & sites, end)
    + ones_below(s[6] & sites, end)
}

pub spec fn occupied(s: Sites) -> u64 { s[0] | s[1] | s[2] | s[3] | s[4] | s[5] | s[6] }

spec fn mass(s: Sites, i: Int) -> Int {
  bit(s[0], i)
    + bit(s[1], i)
    + bit(s[2], i)
    + bit(s[3], i)
    + bit(s[4], i)
    + bit(s[5], i)
    + bit(s[6], i)
}

spec fn momentum_right(s: Sites, i: Int) -> Int {
  2 * bit(s[0], i) + bit(s[1], i) - bit(s[2], i) - 2 * bit(s[3], i) - bit(s[4], i) + bit(s[5], i)
}

spec fn momentum_up(s: Sites, i: Int) -> Int {
  bit(s[1], i) + bit(s[2], i) - bit(s[4], i) - bit(s[5], i)
}
