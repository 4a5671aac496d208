// A drawing filled with gas, with jets that blow air in and open edges that let it out.
//
// Jets and edges work the same way: after each step, their particles are replaced by a fresh sample
// of air. At the edges it's still air, which soaks up most of any sound that gets there.
import ./collision { Direction, direction_count }
import ./crew { Crew }
import ./dice { Chance, Dice, Jump, rolls_for }
import ./doorway { doorways }
import ./dealer { Chances, Dealer, Deck, still_chance }
import ./drawing { Drawing, Heading }
import ./gas { Gas, Planes, empty_planes }
import ./grid { Grid, Patch, Side, patch_of, without }
import ./layout { Layout }
import ./painting { painted }
import ./row { lanes }
import ./sides { Sides }
import ./terrain { Terrain }
import ./tiling { Tiling }

// How hard the jets blow. At 100, no particle leaves one against its heading.
pub type Breath = Int where 0 <= it <= 100

// The particles that there were at first, and the net numbers that have come and gone since.
pub data Tally { at_start: Int, blown_in: Int = 0, let_out: Int = 0 }

pub fn Tally.balance(self) -> Int { @at_start + @blown_in - @let_out }

pub type Instrument {
  pub readonly gas: Gas,
  pub readonly tally: Tally,
  pub readonly cavity_sites: Int,
  pub readonly cavity_count: Int,
  cavity: Patch,
  dealer: Dealer,
  decks: Map<Breath, Deck> = Map(),
  crew: Crew,
  dice: Dice,
}
  // The number of particles changes only by what's tallied.
  claim @gas.particles() == @tally.at_start + @tally.blown_in - @tally.let_out
  // The parts were made for one another.
  claim @crew.tiling.half == @gas.spare_blocks and @crew.tiling.suits(@gas.terrain)
  claim @dealer.suits(@gas.terrain) and @crew.is_collected()

pub type TooLarge {}

pub TooLarge is Shown {
  fn text(self) -> LogLine { "at this scale, the lattice is too large to hold" }
}

pub fn grid_for(drawing: Drawing, scale: Side) -> Grid {
  Grid {
    width: Side.of(drawing.columns * scale) else fail TooLarge {},
    height: Side.of(drawing.rows * 2 * scale) else fail TooLarge {},
  }
}

// Starts with still air everywhere. Each character of the drawing is `scale` sites wide.
pub fn Instrument.new(
  drawing: Drawing,
  scale: Side,
  seed: u64,
  tile_count: Size? = none,
) -> Instrument {
  grid = grid_for(drawing, scale)
  layout = Layout.open(grid, painted(drawing, grid, scale, cell => cell is not :wall))

  // With no margin, the drawing reaches the edges. Their air is still, whatever is drawn there.
  cavity = without(painted(drawing, grid, scale, cell => cell is :cavity), layout.edges)
  jets = Heading.all.map(heading => {
    patch_of(without(painted(drawing, grid, scale, cell => cell == :jet(heading)), layout.edges))
  })

  dealer = Dealer(grid, Sides(layout), jets)
  tiling = Tiling(grid, tile_count).with_deals_of(dealer.rows_per_deal())

  cavity_doorways = doorways(grid, layout.air, cavity)
  terrain = Terrain(layout, dealer.sides.slot_bits, dealer.vents, cavity_doorways)
  var gas = Gas(terrain, tiling), dice = Dice.new(seed)
  at_start = fill_with_still_air(edit gas, edit dice)
  Instrument {
    tally: Tally { at_start },
    cavity_sites: cavity.sum(word => word.count_ones()),
    cavity_count: gas.census(patch_of(cavity)).sum(),
    cavity: patch_of(cavity),
    crew: Crew(tiling, dealer),
    dealer,
    dice,
    gas,
  }
}

// Returns how many particles the gas gained.
fn fill_with_still_air(edit gas: Gas, edit dice: Dice) -> Int {
  claim gas.particles() == (old gas).particles() + result

  everywhere = patch_of(gas.grid.full_plane())

  // Each direction's words come after all of the last one's. To need little memory, each gets its
  // own dice, and they fill a piece at a time.
  jump = Jump.over(everywhere.size.ceil_div(lanes) * rolls_for(still_chance))
  var each_way: List<Dice> = [dice], gained = 0
  for way in 1..direction_count { each_way.push(each_way[way - 1].after(jump)) }
  for piece in everywhere.chunks(64 * lanes) {
    var fresh = empty_planes(piece.size)
    for way, edit words in fresh { each_way[way].fill(edit words, still_chance) }
    gained += gas.refill(piece, fresh)
  }

  dice = each_way[direction_count - 1]
  gained
}

fn still_air(patch: Patch, edit dice: Dice, chance: Chance = still_chance) -> Planes {
  var fresh = empty_planes(patch.size)
  for edit words in fresh { dice.fill(edit words, chance) }
  fresh
}

// Replaces the cavity's air all at once, with a particle in each place by this chance. What that
// adds is tallied as blown in.
pub fn Instrument.fill_cavity(edit self, chance: Chance) {
  gained = @gas.refill(@cavity, still_air(@cavity, edit @dice, chance))
  @tally.blown_in += gained
  @cavity_count += gained
}

// Blows for some steps, and returns how many particles each added to the cavity.
pub fn Instrument.blow(edit self, breath: Breath, steps: Size) -> List<Int> {
  require steps > 0

  if not @decks.has(breath) {
    jets = Heading.all.map(heading => jet_chances(heading, breath))
    @decks[breath] = @dealer.deck(jets, @crew.tiling)
  }

  deck = @decks.get(breath) else panic("it was just added")
  var outcome = @gas.run(edit @crew, @dealer, deck, edit @dice, steps)

  // The last step's edges are rolled again, to put all of their air in place of the sides' junk.
  edges = @dealer.sides.edges
  gained = @gas.refill(edges, still_air(edges, edit outcome.at_last_edges))
  @tally.let_out += outcome.traffic.let_out - gained
  @tally.blown_in += outcome.traffic.blown_in
  @cavity_count += outcome.changes.sum()
  outcome.changes
}

fn jet_chances(heading: Heading, breath: Breath) -> Chances {
  var chances: Chances = [0; direction_count]
  for way in Direction.all { chances[Int(way)] = jet_chance(heading, breath, way) }
  chances
}

// A jet's air is as dense as still air, but more of it is moving along the heading.
fn jet_chance(heading: Heading, breath: Breath, way: Direction) -> Chance {
  along = (F64(way.right) * heading.right + F64(way.up) * F64(3).sqrt() * heading.up) / 2.0
  extra = (along * F64(still_chance * breath) / 100.0).round()
  u8(still_chance + (extra.to_int() else panic("a cosine is finite")))
}
