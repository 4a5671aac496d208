// The random choices of one step, dealt ahead of it.
//
// A seed's words are always dealt out in the same order. First there's a coin for each bit of a
// plane. Then come the edges and each jet, which take a word for each of theirs in each direction.
import cpu/simd512
import ./collision { direction_count, moving_count }
import ./dice { Chance, Dice, Jump, rolls_for }
import ./grid { Grid, Patch, PatchWord }
import ./row { Row, empty_row, lanes, row_at }
import ./sides { Sides, entered, every_way_has_room, inflow_is_exact, is_inflow, slots, still_fits }
import ./terrain { Terrain }
import ./tiling { Tiling }

// In still air, a quarter of the places for particles are full. That's near where the gas is
// thinnest, and it only takes two random bits to roll.
pub const still_chance = 64

// The mean number of particles at a site. It has a place for one in each Direction, and each place
// is filled by this chance, which is in 256ths.
pub fn density_of(chance: Chance) -> F64 { F64(direction_count) * F64(chance) / 256.0 }

expect density_of(still_chance) == 1.75

// The chance of a particle in each Direction.
pub type Chances = [Chance; direction_count]

// A row of words for each Direction.
pub type Fresh = [Row; direction_count]

// The coins would fill a plane, so each tile rolls its own as it goes, from `coins`. `inflow` is
// for the sides, and `fresh` is for the vents.
pub data Deal { coins: List<Dice>, inflow: List<u64>, fresh: List<Fresh> }

pub inline fn Deal.prefetch_coins(self, tile: Int) { @coins[tile].prefetch() }

pub inline fn Deal.prefetch_fresh(self, at: Int) {
  for way in 0..direction_count { @fresh[at].prefetch(way) }
}

// Sites of a block whose air is replaced at each step, in a jet or the top or bottom row. `fresh`
// is one of a Deal's, and `picks` says which of its words each lane takes.
pub data Vent { sites: Row, picks: Row, block: Size, fresh: Size, is_jet: Bool }

// Adds a word's sites, which take the word of a Deal's fresh air that's at `fresh`.
fn add_vent(edit vents: List<Vent>, word: PatchWord, fresh: Size, is_jet: Bool) {
  blank = Vent {
    sites: empty_row,
    picks: empty_row,
    block: word.at / lanes,
    fresh: fresh / lanes,
    is_jet,
  }

  if not (vents.last() is some(last) and (last.block, last.fresh) == (blank.block, blank.fresh)) {
    vents.push(blank)
  }

  edit vent = vents[vents.size - 1]
  vent.sites[word.at % lanes] = word.sites
  vent.picks[word.at % lanes] = u64(fresh % lanes)
}

// Knows what a step deals. The edges' rows before `top_rows` and from `bottom_row` on have vents.
pub type Dealer {
  pub readonly vents: List<Vent>,
  coin_rows: Size,
  pub readonly sides: Sides,
  top_rows: Size,
  bottom_row: Size,
  jet_rows: List<Size>,
  fresh_rows: Size,
}

pub fn Dealer.new(grid: Grid, take sides: Sides, jets: [Patch]) -> Dealer {
  claim result.sides == sides

  (edges, edge_rows) = (sides.edges, sides.rows())
  top_rows = edges.count(word => word.at <= grid.bit(grid.width - 1, 0) / 64).ceil_div(lanes)
  bottom_row =
    max(edges.count(word => word.at < grid.bit(0, grid.height - 1) / 64) / lanes, top_rows)

  var vents = List<Vent>(), fresh_rows = top_rows + edge_rows - bottom_row
  for k, word in edges {
    sites = word.sites & ~sides.sites[k]
    fresh = if k < top_rows * lanes { k } else { k - (bottom_row - top_rows) * lanes }
    if sites != 0 {
      add_vent(edit vents, PatchWord { at: word.at, sites }, fresh, false)
    }
  }

  for jet in jets {
    for k, word in jet { add_vent(edit vents, word, fresh_rows * lanes + k, true) }

    fresh_rows += jet.size.ceil_div(lanes)
  }

  Dealer {
    vents,
    coin_rows: grid.block_count(),
    top_rows,
    bottom_row,
    jet_rows: jets.map(jet => jet.size.ceil_div(lanes)),
    fresh_rows,
    sides,
  }
}

pub spec fn Dealer.suits(self, terrain: Terrain) -> Bool {
  @sides.layout == terrain.layout and @sides.slot_bits == terrain.slot_bits
}

// About how many rows of memory a step's choices take.
pub fn Dealer.rows_per_deal(self) -> Size { @sides.rows() + direction_count * @fresh_rows }

// Room for one step's choices. The inflow has a spare row, since it's read from any word on.
pub fn Dealer.blank(self, tiling: Tiling) -> Deal {
  Deal {
    coins: List.filled(tiling.tiles(), Dice.new(0)),
    inflow: List.filled((@sides.rows() + 1) * lanes, u64(0)),
    fresh: List.filled(@fresh_rows, [empty_row; direction_count]),
  }
}

// How hard the jets blow, as the chances for each. That decides how many rolls a step takes, and
// `jumps` passes over each number of steps in a batch.
pub type Deck { jets: List<Chances>, jumps: List<Jump> }

pub fn Dealer.deck(self, take jets: List<Chances>, tiling: Tiling) -> Deck {
  var rolls = @coin_rows + @sides.rows() * direction_count * rolls_for(still_chance)
  for at, rows in @jet_rows { rolls += rows * jets[at].sum(chance => rolls_for(chance)) }
  step = Jump.over(rolls)
  var jumps: List<Jump> = [Jump.over(0)]
  for at in 1..tiling.steps { jumps.push(jumps[at - 1].plus(step)) }
  Deck { jets, jumps }
}

pub fn Deck.after_steps(self, dice: Dice, steps: Size) -> Dice {
  if steps == 0 { dice } else { dice.after(@jumps[steps]) }
}

// The dice for the next step, and as they were before the last step's edges were dealt.
pub data Source { dice: Dice, at_last_edges: Dice }

// Deals a step of a batch. `shrinking` is the parity of the tiles that shrink through that. Returns
// the number of particles in the inflow.
pub simd fn Dealer.deal(
  self,
  edit source: Source,
  deck: Deck,
  tiling: Tiling,
  step: Size,
  shrinking: Int,
  edit deal: Deal,
) -> Int {
  claim is_inflow(@sides.layout, @sides.slot_bits, deal.inflow)
  claim result == entered(@sides.layout, deal.inflow, @sides.layout.blocks * lanes)

  simd512.enable()

  // Other cores last had the inflow. Clearing it first gives it time to get here.
  deal.inflow.fill(0)

  var dice = source.dice.copied(), start: Size = 0
  for tile, edit coins in deal.coins {
    coins = dice.copied()
    end = tiling.start(tile + 1, step, tile % 2 != shrinking)
    dice.skip(end - start)
    start = end
  }

  source.at_last_edges = dice.copied()
  @deal_edges(edit dice, edit deal)

  var first = @top_rows + @sides.rows() - @bottom_row
  for at, rows in @jet_rows {
    for way, chance in deck.jets[at] {
      for edit fresh in deal.fresh[first..][..rows] { fresh[way] = dice.roll_with(chance) }
    }

    first += rows
  }

  source.dice = dice.copied()
  proof inflow_is_exact(@sides, deal.inflow)
  deal.inflow.sum(word => word.count_ones())
}

inline fn Dealer.deal_edges(self, edit dice: Dice, edit deal: Deal) {
  proved require @sides.fits(deal.inflow, 0)
  claim @sides.fits(deal.inflow, 0)

  (top, bottom, rows) = (@top_rows, @bottom_row, @sides.rows())
  edit inflow = deal.inflow[..rows * lanes]
  for way, inward in @sides.inward {
    rotation = slots[way] * @sides.slot_bits
    proof every_way_has_room(@sides, way)
    for at in 0..top {
      deal.fresh[at][way] =
        deal_row(edit dice, edit inflow, inward, at, rotation, proof_only((@sides, 0)))
    }

    middle = inward[top * lanes..bottom * lanes]
    edit middle_inflow = inflow[top * lanes..][..middle.size]
    for at in 0..middle.size / lanes {
      _ = deal_row(
        edit dice,
        edit middle_inflow,
        middle,
        at,
        rotation,
        proof_only((@sides, top * lanes)),
      )
    }

    for at in bottom..rows {
      deal.fresh[top + at - bottom][way] =
        deal_row(edit dice, edit inflow, inward, at, rotation, proof_only((@sides, 0)))
    }
  }

  // No particle at rest leads in, so only the vents need theirs.
  for at in 0..top { deal.fresh[at][moving_count] = dice.roll_with(still_chance) }
  dice.skip(2 * (bottom - top))
  for at in top..top + rows - bottom { deal.fresh[at][moving_count] = dice.roll_with(still_chance) }
}

// Rolls a row of still air, and adds those of its particles that lead in to the inflow. `part` says
// whose words `inflow` and `inward` are, and the first of them.
inline fn deal_row(
  edit dice: Dice,
  edit inflow: [u64],
  inward: [u64],
  at: Size,
  rotation: Int,
  part: ProofOnly<(Sides, Int)>,
) -> Row {
  proved require part.0.fits(inflow, part.1), part.0.has_room_for(inward, rotation, part.1)
  claim part.0.fits(inflow, part.1)

  (air, sites) = (dice.roll_with(still_chance), row_at(inward, at))
  for k in 0..lanes {
    spec before = inflow
    inflow[at * lanes + k] |= (air[k] & sites[k]).rotate_left(rotation)
    proof still_fits(
      before[at * lanes + k],
      air[k],
      sites[k],
      rotation,
      part.0.room(part.1 + at * lanes + k),
    )
  }

  air
}
