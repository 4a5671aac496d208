// Steps the gas on all cores, a round of tiles at a time. The result is the same on any number.
//
// A batch of steps takes three rounds: it's drawn in the first, half of the tiles shrink through it
// in the second, and the others grow through it in the third. So three are under way at once.
import parallel
import cpu/simd512
import ./dice { Dice }
import ./draw { Dealer, Deck, Draw, Source }
import ./row { lanes }
import ./sweep { Block, Luck, Turn, sweep }
import ./terrain { Terrain }
import ./tiling { Tiling }

// The net numbers of particles that have come and gone.
pub data Traffic { blown_in: Int = 0, let_out: Int = 0 }

// `changes` has the particles that each step added to the cavity. `at_last_edges` is the dice as
// they were before the last step's edges were drawn.
pub data Outcome { traffic: Traffic, changes: List<Int>, at_last_edges: Dice }

// Only the first `steps` draws are in use.
data Batch { draws: List<Draw>, steps: Size = 0, first_step: Size = 0, turn: Turn = 0 }

// What a worker has counted in a round. It has changes for the growing batch and then the
// shrinking.
data Notes { source: Source, traffic: Traffic = Traffic {}, changes: [List<Int>; 2] }

pub type Crew {
  tiling: Tiling,
  growing: Batch,
  shrinking: Batch,
  drawing: Batch,
  notes: List<Notes>,
}

pub fn Crew.new(tiling: Tiling, dealer: Dealer) -> Crew {
  batch = Batch { draws: List.filled(tiling.steps, dealer.blank(tiling)) }
  changes = List.filled(tiling.steps, 0)
  notes = List.filled(tiling.count, Notes {
    source: Source { dice: Dice.new(0), at_last_edges: Dice.new(0) },
    changes: [changes, changes],
  })

  Crew { tiling, growing: batch, shrinking: batch, drawing: batch, notes }
}

// What stays the same through a run.
pub data Setting { terrain: read Terrain, dealer: read Dealer, deck: read Deck }

// `blocks` has half a tile to spare at each end.
pub fn Crew.run(
  edit self,
  edit blocks: [Block],
  turn: Turn,
  setting: Setting,
  edit dice: Dice,
  steps: Size,
) -> Outcome {
  require steps > 0

  var outcome = Outcome { traffic: Traffic {}, changes: List.filled(steps, 0), at_last_edges: dice }
  batches = steps.ceil_div(@tiling.steps)
  for round in 0..batches + 2 {
    swap(edit @growing, edit @shrinking)
    swap(edit @shrinking, edit @drawing)
    first_step = min(round * @tiling.steps, steps)
    @drawing.first_step = first_step
    @drawing.steps = min(@tiling.steps, steps - first_step)
    @drawing.turn = (turn + first_step) % 2

    // An even round's tiles overhang both ends by half. Its first worker takes both of those.
    start = round % 2 * @tiling.half
    end = start + 2 * @tiling.count * @tiling.half
    @work(edit blocks[start..end], edit blocks[end..], round % 2, setting, dice)
    @collect(edit outcome, edit dice)
  }

  (@shrinking.steps, @growing.steps) = (0, 0)
  outcome
}

// Each worker steps a tile of this parity, and draws its share of a batch.
fn Crew.work(
  edit self,
  edit body: [Block],
  edit tail: [Block],
  parity: Int,
  setting: Setting,
  dice: Dice,
) {
  (tiling, width) = (@tiling, 2 * @tiling.half)
  round = Round { tiling, growing: @growing, shrinking: @shrinking, terrain: setting.terrain }
  (steps, share) = (@drawing.steps, @draws_each())
  edit draws = @drawing.draws[..steps]
  edit all_notes = @notes[..]
  parallel.each_index(tiling.count, worker => {
    edit notes = all_notes[worker]
    notes.traffic = Traffic {}
    for edit changes in notes.changes { changes.fill(0) }

    edit blocks = body.chunk(worker, width)
    round.step_tile(edit blocks, 2 * worker + parity, edit notes)
    if worker == 0 and parity == 0 {
      edit last_blocks = tail.chunk(worker, width)
      round.step_tile(edit last_blocks, 2 * tiling.count, edit notes)
    }

    if worker * share < steps {
      notes.source.dice = setting.deck.after_steps(dice, worker * share)
      edit own = draws.chunk_up_to(worker, share)
      for at, edit draw in own {
        notes.traffic.let_out -= setting.dealer.deal(
          edit notes.source,
          setting.deck,
          tiling,
          worker * share + at,
          1 - parity,
          edit draw,
        )
      }
    }
  })
}

fn Crew.draws_each(self) -> Size { max(@drawing.steps.ceil_div(@tiling.count), 1) }

fn Crew.collect(self, edit outcome: Outcome, edit dice: Dice) {
  for notes in @notes {
    outcome.traffic.blown_in += notes.traffic.blown_in
    outcome.traffic.let_out += notes.traffic.let_out
    for at in 0..@growing.steps {
      outcome.changes[@growing.first_step + at] += notes.changes[0][at]
    }

    for at in 0..@shrinking.steps {
      outcome.changes[@shrinking.first_step + at] += notes.changes[1][at]
    }
  }

  if @drawing.steps > 0 {
    source = @notes[(@drawing.steps - 1) / @draws_each()].source
    (dice, outcome.at_last_edges) = (source.dice, source.at_last_edges)
  }
}

// What the workers read in a round.
data Round { tiling: Tiling, growing: read Batch, shrinking: read Batch, terrain: read Terrain }

fn Round.step_tile(self, edit blocks: [Block], tile: Int, edit notes: Notes) {
  @step_through(edit blocks, tile, false, edit notes.traffic, edit notes.changes[0])
  @step_through(edit blocks, tile, true, edit notes.traffic, edit notes.changes[1])
}

// Takes a tile's share of each step of a batch.
simd fn Round.step_through(
  self,
  edit blocks: [Block],
  tile: Int,
  is_shrinking: Bool,
  edit traffic: Traffic,
  edit changes: [Int],
) {
  simd512.enable()
  (tiling, terrain, origin) = (@tiling, @terrain, (tile - 1) * @tiling.half)
  batch = if is_shrinking { @shrinking } else { @growing }
  for step, draw in batch.draws[..batch.steps] {
    (start, end) =
      (tiling.start(tile, step, is_shrinking), tiling.start(tile + 1, step, not is_shrinking))
    if start == end { continue }
    turn = (batch.turn + step) % 2
    for doorway in terrain.doorways.within(start, end) {
      block = blocks[doorway.at / lanes - origin]
      changes[step] += doorway.change(block.moving[turn][doorway.way][doorway.at % lanes])
    }

    next = @draw_after(is_shrinking, step)
    next.prefetch_coins(tile)
    luck = Luck { coins: draw.coins[tile], inflow: draw.inflow, next_inflow: next.inflow }
    edit reached = blocks[start - origin - tiling.reach..end - origin + tiling.reach]
    traffic.let_out += sweep(edit reached, start, turn, terrain, luck)
    for vent in terrain.vents.within(start, end) {
      next.prefetch_fresh(vent.fresh)
      gained = blocks[vent.block - origin].vent(1 - turn, vent, draw.fresh[vent.fresh]).sum()
      if vent.is_jet { traffic.blown_in += gained } else { traffic.let_out -= gained }
    }
  }
}

// The draw that a tile will need next. After its last, any will do.
inline fn Round.draw_after(self, is_shrinking: Bool, step: Size) -> read Draw {
  batch = if is_shrinking { @shrinking } else { @growing }
  if step + 1 < batch.steps { batch.draws[step + 1] } else { @shrinking.draws[0] }
}
