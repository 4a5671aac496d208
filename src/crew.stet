// Steps the gas on all cores, a round of tiles at a time. The result is the same on any number.
//
// A batch of steps takes three rounds: it's dealt in the first, half of the tiles shrink through it
// in the second, and the others grow through it in the third. So three are under way at once.
part proofs/rounds, proofs/tiles

import parallel
import cpu/simd512
import ./dice { Dice }
import ./dealer { Deal, Dealer, Deck, Source }
import ./layout { Layout }
import ./ledger {
  Stretch, Window, clamped_step, count_splits, count_splits_twice, crossing_outside,
  no_count_outside, same_outside, empty_step, is_step, same_count, same_flux, same_moving,
  same_resting, step_of_part, vent_is_counted,
}
import ./row { lanes }
import ./sides { entered, is_inflow }
import ./sweep { Block, Luck, Turn, keeps_out, refill_keeps_out, sweep, window }
import ./terrain { Terrain, inner_misses_walls }
import ./tiling { Tiling }

// The net numbers of particles that have come and gone.
pub data Traffic { blown_in: Int = 0, let_out: Int = 0 }

pub spec fn Traffic.net(self) -> Int { @blown_in - @let_out }

inline fn Traffic.add(edit self, other: Traffic) {
  @blown_in += other.blown_in
  @let_out += other.let_out
}

// `changes` has the particles that each step added to the cavity. `at_last_edges` is the dice as
// they were before the last step's edges were dealt.
pub data Outcome { traffic: Traffic, changes: List<Int>, at_last_edges: Dice }

// A job can only edit the part of a list that has its own number. So `deals` starts with a share of
// empty ones for each job that steps a tile, and the steps' own start at `first_deal`.
data Batch {
  deals: List<Deal>,
  first_deal: Size,
  steps: Size = 0,
  first_step: Size = 0,
  turn: Turn = 0,
}

spec fn Batch.turn_at(self, step: Int) -> Turn { (@turn + step).floor_mod(2) }

spec fn Batch.last_turn(self) -> Turn { @turn_at(@steps) }

spec fn Batch.inflow(self, step: Int) -> [u64] { inflow_of(@deals, @first_deal + step) }

spec fn inflow_of(deals: [Deal], at: Int) -> [u64] {
  if 0 <= at < deals.size { deals[at].inflow } else { [] }
}

spec fn are_dealt(deals: [Deal], terrain: Terrain, first: Int, end: Int) -> Bool {
  every at in first..end {
    is_inflow(terrain.layout, terrain.slot_bits, inflow_of(deals, at))
  }
}

spec fn Batch.is_ready(self, terrain: Terrain, tiling: Tiling) -> Bool {
  @steps <= tiling.steps and are_dealt(@deals, terrain, @first_deal, @first_deal + @steps)
}

// `traffic` and `heard` are what it has counted since they were last collected. `heard` has a
// step's number and a change in the cavity.
data Job { source: Source, traffic: Traffic = Traffic {}, heard: List<(Size, Int)> = [] }

// Collecting the counts holds up every core, but they take memory meanwhile.
const rounds_between_collections = 16

// The first `tile_jobs` step tiles, and each of the others deals a `share` of a batch's steps.
pub type Crew {
  pub readonly tiling: Tiling,
  tile_jobs: Size,
  share: Size,
  jobs: List<Job>,
  growing: Batch,
  shrinking: Batch,
  dealing: Batch,
}
  claim @tile_jobs == @tiling.count + 1 and @share > 0
  claim @growing.first_deal == @tile_jobs * @share
  claim @shrinking.first_deal == @growing.first_deal and @dealing.first_deal == @growing.first_deal

pub fn Crew.new(tiling: Tiling, dealer: Dealer) -> Crew {
  claim result.tiling == tiling and result.is_collected()

  // Every job that deals has to jump ahead in the dice first, so there's only one for each tile.
  (tile_jobs, share) = (tiling.count + 1, tiling.steps.ceil_div(tiling.count))
  var deals = List.filled(tile_jobs * share, Deal { coins: [], inflow: [], fresh: [] })
  deals.grow_by(tiling.steps, dealer.blank(tiling))
  job = Job { source: Source { dice: Dice.new(0), at_last_edges: Dice.new(0) } }
  jobs = List.filled(deals.size.ceil_div(share), job)
  batch = Batch { deals, first_deal: tile_jobs * share }
  Crew { tiling, tile_jobs, share, jobs, growing: batch, shrinking: batch, dealing: batch }
}

pub spec fn Crew.is_collected(self) -> Bool { uncollected(@jobs) == 0 }

// What stays the same through a run.
pub data Setting { terrain: read Terrain, dealer: read Dealer, deck: read Deck }

// `blocks` has half a tile to spare at each end.
pub fn Crew.run(
  edit self,
  edit blocks: [Block],
  turn: Turn,
  setting: Setting,
  edit dice: Dice,
  steps: Size,
) -> Outcome {
  require steps > 0
  spec terrain = setting.terrain
  spec origin = -(old @tiling).half
  spec at_first = window(terrain, old blocks, origin).count(turn, 0, terrain.layout.blocks)
  proved require @is_collected()
  proved require setting.dealer.suits(setting.terrain)
  proved require @tiling.suits(setting.terrain)
  proved require keeps_out(blocks, setting.terrain.walls, -@tiling.half)
  claim keeps_out(blocks, setting.terrain.walls, -@tiling.half)
  claim @tiling == old @tiling and @is_collected()
  claim window(terrain, blocks, origin).count((turn + steps) % 2, 0, terrain.layout.blocks)
    == at_first + result.traffic.net()

  var outcome = Outcome { traffic: Traffic {}, changes: List.filled(steps, 0), at_last_edges: dice }
  rounds = steps.ceil_div(@tiling.steps) + 2
  (@shrinking.steps, @shrinking.turn) = (0, turn)
  (@dealing.steps, @dealing.turn) = (0, turn)
  for round in 0..rounds {
    invariant keeps_out(blocks, setting.terrain.walls, -@tiling.half)
    invariant @dealing.turn == @shrinking.last_turn()
    invariant @dealing.last_turn() == (turn + min(round * @tiling.steps, steps)) % 2
    invariant (round < rounds - 1 or @dealing.steps == 0)
      and (round < rounds or @shrinking.steps == 0)
    invariant round < rounds or @is_collected()
    invariant @ridge_before(round).count(window(terrain, blocks, origin))
        + @dealing.dealt(terrain.layout)
      == at_first + outcome.traffic.net() + uncollected(@jobs)

    spec last = @ridge_before(round)
    spec before = window(terrain, blocks, origin)
    swap(edit @growing, edit @shrinking)
    swap(edit @shrinking, edit @dealing)
    first_step = min(round * @tiling.steps, steps)
    @dealing.first_step = first_step
    @dealing.steps = min(@tiling.steps, steps - first_step)
    @dealing.turn = (turn + first_step) % 2

    @work(edit blocks[round % 2 * @tiling.half..], round % 2, setting, dice)
    proof spare_blocks_are_ignored(last, before, round % 2 * @tiling.half)
    proof spare_blocks_are_ignored(
      @ridge_before(round + 1),
      window(terrain, blocks, origin),
      round % 2 * @tiling.half,
    )
    if @dealing.steps > 0 {
      source = @jobs[@tile_jobs + (@dealing.steps - 1) / @share].source
      dice = source.dice
      if first_step + @dealing.steps == steps { outcome.at_last_edges = source.at_last_edges }
    }

    if (rounds - 1 - round) % rounds_between_collections == 0 { @collect(edit outcome) }
  }

  proof level_ridge(@ridge_before(rounds), window(terrain, blocks, origin))
  outcome
}

// Steps the tiles of this parity, and deals the batch that the others will shrink through.
//
// Tiles differ, since walls and jets take time, and so do cores, if they're shared with other work.
// So the small jobs come last, where they're left for whichever cores finish their tiles first.
fn Crew.work(edit self, edit blocks: [Block], parity: Int, setting: Setting, dice: Dice) {
  spec terrain = setting.terrain
  spec origin = (parity - 1) * (old @tiling).half
  spec before = window(terrain, old blocks, origin)
  spec last = Ridge { batch: old @growing, tiling: old @tiling, parity: 1 - parity }
  spec next = Ridge { batch: old @shrinking, tiling: old @tiling, parity }
  proved require @shrinking.turn == @growing.last_turn()
  proved require setting.dealer.suits(setting.terrain),
    0 <= parity <= 1,
    @dealing.steps <= @tiling.steps
  proved require @growing.is_ready(setting.terrain, @tiling),
    @shrinking.is_ready(setting.terrain, @tiling)
  proved require @tiling.suits(setting.terrain)
  proved require keeps_out(blocks, setting.terrain.walls, (parity - 1) * @tiling.half)
  claim keeps_out(blocks, setting.terrain.walls, (parity - 1) * @tiling.half)
  claim @dealing.is_ready(setting.terrain, @tiling)
  claim next.count(window(terrain, blocks, origin))
      + @dealing.dealt(terrain.layout)
      - uncollected(@jobs)
    == last.count(before) + @shrinking.dealt(terrain.layout) - uncollected(old @jobs)

  (tiling, tile_jobs, share, steps) = (@tiling, @tile_jobs, @share, @dealing.steps)
  round = Round { tiling, growing: @growing, shrinking: @shrinking, terrain: setting.terrain }

  edit deals = @dealing.deals[..tile_jobs * share + steps]
  edit jobs = @jobs[..]
  proof round_starts(last, next, before)
  spec at_first = uncollected(jobs)
  parallel.each_index(tile_jobs + steps.ceil_div(share), number => {
    spec gained = uncollected(jobs)
      - at_first
      - dealt(deals, terrain.layout, tile_jobs * share, min(number * share, deals.size))

    invariant keeps_out(blocks, setting.terrain.walls, (parity - 1) * tiling.half)
    invariant are_dealt(deals, setting.terrain, tile_jobs * share, min(number * share, deals.size))
    invariant is_round(
      last,
      next,
      before,
      window(terrain, blocks, origin),
      min(number, tile_jobs - parity),
      gained,
    )

    edit job = jobs[number]
    tile = 2 * number + parity
    if tile < tiling.tiles() {
      spec now = window(terrain, blocks, origin)
      spec so_far = job.traffic.net()
      edit own = blocks.chunk(number, 2 * tiling.half)
      spec own_before = window(terrain, own, (tile - 1) * tiling.half)
      round.turn_over(edit own, tile, edit job)
      spec own_after = window(terrain, own, (tile - 1) * tiling.half)
      proof round_goes_on(
        last,
        next,
        before,
        now,
        window(terrain, blocks, origin),
        own_before,
        own_after,
        number,
        gained,
        job.traffic.net() - so_far,
      )
    } else if number >= tile_jobs {
      first = (number - tile_jobs) * share
      job.source.dice = setting.deck.after_steps(dice, first)
      spec undealt = deals
      spec so_far = job.traffic.net()
      edit own = deals.chunk_up_to(number, share)
      job.deal(edit own, setting, tiling, first, 1 - parity)
      spec own_dealt = own
      proof share_is_dealt(
        undealt,
        deals,
        own_dealt,
        terrain.layout,
        tile_jobs * share,
        number * share,
      )
      prove min(number * share, deals.size) == number * share
      prove min((number + 1) * share, deals.size) == number * share + own_dealt.size
      prove dealt(deals, terrain.layout, tile_jobs * share, min((number + 1) * share, deals.size))
        == dealt(undealt, terrain.layout, tile_jobs * share, number * share)
          + job.traffic.net()
          - so_far
    }
  })

  prove (tile_jobs + steps.ceil_div(share)) * share >= deals.size
  spec all_dealt = deals
  proof same_dealt(all_dealt, @dealing.deals, terrain.layout, tile_jobs * share, all_dealt.size, 0)
  proof round_ends(
    last,
    next,
    before,
    window(terrain, blocks, origin),
    uncollected(@jobs) - uncollected(old @jobs) - @dealing.dealt(terrain.layout),
  )
}

// Deals a share of a batch's steps, from number `first` on, and tallies their inflow.
inline fn Job.deal(
  edit self,
  edit deals: [Deal],
  setting: Setting,
  tiling: Tiling,
  first: Size,
  shrinking: Int,
) {
  spec layout = setting.terrain.layout
  proved require setting.dealer.suits(setting.terrain)
  claim are_dealt(deals, setting.terrain, 0, deals.size)
  claim @traffic.net() == (old @traffic).net() + dealt(deals, layout, 0, deals.size)

  for at in 0..deals.size {
    invariant @traffic.net() == (old @traffic).net() + dealt(deals, layout, 0, at)

    @traffic.let_out -= setting.dealer.deal(
      edit @source,
      setting.deck,
      tiling,
      first + at,
      shrinking,
      edit deals[at],
    )
  }
}

fn Crew.collect(edit self, edit outcome: Outcome) {
  claim uncollected(@jobs) == 0
  claim outcome.traffic.net() == (old outcome).traffic.net() + uncollected(old @jobs)

  for edit job in @jobs {
    outcome.traffic.add(job.traffic)
    for (step, change) in job.heard { outcome.changes[step] += change }
    job.traffic = Traffic {}
    job.heard.clear()
  }
}

// What the jobs read in a round.
data Round { tiling: Tiling, growing: read Batch, shrinking: read Batch, terrain: read Terrain }

// Grows a tile through one batch, and shrinks it through the next.
inline fn Round.turn_over(self, edit blocks: [Block], tile: Int, edit job: Job) {
  spec origin = (tile - 1) * @tiling.half
  spec before = window(@terrain, old blocks, origin)
  spec last = Ridge { batch: @growing, tiling: @tiling, parity: 1 - tile.floor_mod(2) }
  spec next = Ridge { batch: @shrinking, tiling: @tiling, parity: tile.floor_mod(2) }
  proved require @tiling.suits(@terrain), @shrinking.turn == @growing.last_turn()
  proved require @growing.is_ready(@terrain, @tiling), @shrinking.is_ready(@terrain, @tiling)
  proved require keeps_out(blocks, @terrain.walls, origin)
  claim keeps_out(blocks, @terrain.walls, origin)
  claim is_turn(
    last,
    next,
    tile,
    before,
    window(@terrain, blocks, origin),
    job.traffic.net() - (old job).traffic.net(),
  )

  @step_through(edit blocks, tile, false, edit job)
  spec level = window(@terrain, blocks, origin)
  @step_through(edit blocks, tile, true, edit job)
  proof tile_turns_over(last, next, tile, before, level, window(@terrain, blocks, origin))
}

// Takes a tile's share of each step of a batch.
simd fn Round.step_through(
  self,
  edit blocks: [Block],
  tile: Int,
  is_shrinking: Bool,
  edit job: Job,
) {
  spec own = (if is_shrinking { @shrinking } else { @growing }).tile(@tiling, tile, is_shrinking)
  spec at_first = own.count(window(@terrain, old blocks, (tile - 1) * @tiling.half), 0)
  proved require @tiling.suits(@terrain)
  proved require @growing.is_ready(@terrain, @tiling), @shrinking.is_ready(@terrain, @tiling)
  proved require keeps_out(blocks, @terrain.walls, (tile - 1) * @tiling.half)
  claim keeps_out(blocks, @terrain.walls, (tile - 1) * @tiling.half)
  claim own.count(window(@terrain, blocks, (tile - 1) * @tiling.half), own.batch.steps)
    == at_first + job.traffic.net() - (old job).traffic.net()

  simd512.enable()
  (tiling, terrain, origin) = (@tiling, @terrain, (tile - 1) * @tiling.half)
  batch = if is_shrinking { @shrinking } else { @growing }
  deals = batch.deals[batch.first_deal..]
  var traffic = Traffic {}
  for step in 0..batch.steps {
    invariant keeps_out(blocks, terrain.walls, origin)
    invariant own.count(window(terrain, blocks, origin), step) == at_first + traffic.net()

    (start, end) = tiling.stretch(tile, step, is_shrinking)
    spec before = window(terrain, blocks, origin)
    spec so_far = traffic.net()
    proof stretch_is_the_tiles(batch, tiling, tile, is_shrinking, step, start, end)
    proof batch_fits(tiling, batch.steps)
    if start == end {
      proof empty_step(before, start, batch.turn_at(step), batch.inflow(step))
      proof tile_steps(own, before, before, step, 0)
      continue
    }

    // After its last deal, a tile goes on to the shrinking batch, if it hasn't done that already.
    deal = deals[step]
    next = if step + 1 < batch.steps { deals[step + 1] } else { @shrinking.deals[batch.first_deal] }
    next.prefetch_coins(tile)

    turn = (batch.turn + step) % 2
    var change = 0
    for doorway in terrain.doorways.within(start, end) {
      block = blocks[doorway.at / lanes - origin]
      change += doorway.change(block.moving[turn][doorway.way][doorway.at % lanes])
    }

    if change != 0 { job.heard.push((batch.first_step + step, change)) }
    step_stretch(edit blocks, origin, start, end, turn, terrain, tile, deal, next, edit traffic)
    proof tile_steps(own, before, window(terrain, blocks, origin), step, traffic.net() - so_far)
  }

  job.traffic.add(traffic)
}

// Sweeps a stretch of a tile's blocks, of which the first is number `origin`, and refills its
// vents.
inline fn step_stretch(
  edit blocks: [Block],
  origin: Int,
  start: Size,
  end: Size,
  turn: Turn,
  terrain: Terrain,
  tile: Int,
  deal: Deal,
  next: Deal,
  edit traffic: Traffic,
) {
  require start <= end
  spec before = window(terrain, old blocks, origin)
  spec stretch = Stretch { start, end, turn, inflow: deal.inflow }
  proved require keeps_out(blocks, terrain.walls, origin)
  proved require is_inflow(terrain.layout, terrain.slot_bits, deal.inflow)
  claim keeps_out(blocks, terrain.walls, origin)
  claim is_step(
    before,
    window(terrain, blocks, origin),
    stretch,
    traffic.net() - (old traffic).net(),
  )

  reach = terrain.row_words / lanes + 1
  luck = Luck { coins: deal.coins[tile], inflow: deal.inflow, next_inflow: next.inflow }
  edit reached = blocks[start - origin - reach..end - origin + reach]
  spec unswept = window(terrain, reached, start - reach)
  left = sweep(edit reached, start, turn, terrain, luck)
  spec swept = window(terrain, reached, start - reach)
  traffic.let_out += left
  proof step_of_part(before, window(terrain, blocks, origin), unswept, swept, stretch, -left)

  for vent in terrain.vents_within(start, end) {
    invariant keeps_out(blocks, terrain.walls, origin)

    next.prefetch_fresh(vent.fresh)
    spec unvented = window(terrain, blocks, origin)
    gained = blocks[vent.block - origin].vent(1 - turn, vent, deal.fresh[vent.fresh]).sum()
    proof {
      vented = window(terrain, blocks, origin)
      inner_misses_walls(terrain, vent.sites, vent.block)
      refill_keeps_out(
        unvented.block(vent.block),
        vented.block(vent.block),
        1 - turn,
        vent.sites,
        terrain.walls,
        vent.block,
      )
      vent_is_counted(
        before,
        unvented,
        vented,
        stretch,
        traffic.net() - (old traffic).net(),
        vent.block,
        vent.sites,
        gained,
      )
    }

    if vent.is_jet { traffic.blown_in += gained } else { traffic.let_out -= gained }
  }
}
