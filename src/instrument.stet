// A drawing filled with gas, with jets that blow air in and open edges that let it out.
//
// Jets and edges work the same way: after each step, their particles are replaced by a fresh sample
// of air. At the edges it's still air, which soaks up most of any sound that gets there.
import ./collision { Direction }
import ./dice { Chance, Dice }
import ./drawing { Drawing, Heading }
import ./gas { Gas, Planes, empty_planes }
import ./grid { Grid, Patch, Side }

// In still air, a quarter of the places for particles are full. That's near where the gas is
// thinnest, and it only takes two random bits to draw.
const still_chance = 64

// How hard the jets blow. At 100, no particle leaves one against its heading.
pub type Breath = Int where 0 <= it <= 100

// Sites whose air is replaced at each step. `fresh` is room for the new air.
type Vent { patch: Patch, fresh: Planes }

type Jet { heading: Heading, vent: Vent }

// The particles that there were at first, and the net numbers that have come and gone since.
pub data Tally { at_start: Int, blown_in: Int = 0, let_out: Int = 0 }

pub fn Tally.balance(self) -> Int { @at_start + @blown_in - @let_out }

pub type Instrument {
  pub readonly gas: Gas,
  pub readonly tally: Tally,
  cavity: Patch,
  cavity_sites: Int,
  edges: Vent,
  jets: List<Jet>,
  dice: Dice,
}

pub type TooLarge {}

pub TooLarge is Shown {
  fn text(self) -> LogLine { "at this scale, the lattice is too large to hold" }
}

// Starts with still air everywhere. Each character of the drawing is `scale` sites wide.
pub fn Instrument.new(drawing: Drawing, scale: Side, seed: u64) -> Instrument {
  grid = Grid {
    width: Side.of(drawing.columns * scale) else fail TooLarge {},
    height: Side.of(drawing.rows * 2 * scale) else fail TooLarge {},
  }

  var dice = Dice.new(seed)
  var gas = Gas.new(grid, (x, y) => drawing.at_site(x, y, scale) is not :wall)
  var everywhere = Vent(grid.patch_where((_, _) => true))
  at_start = everywhere.refill(edit gas, edit dice, _ => still_chance)

  cavity = grid.patch_where((x, y) => drawing.at_site(x, y, scale) is :cavity)
  edges =
    grid.patch_where((x, y) => x == 0 or y == 0 or x == grid.width - 1 or y == grid.height - 1)
  jets = Heading.all.map(heading => Jet {
    heading,
    vent: Vent(grid.patch_where((x, y) => drawing.at_site(x, y, scale) == :jet(heading))),
  })

  Instrument {
    gas,
    tally: Tally { at_start },
    cavity,
    cavity_sites: cavity.sum(word => word.sites.count_ones()),
    edges: Vent(edges),
    jets: jets.filter(jet => not jet.vent.patch.is_empty()),
    dice,
  }
}

pub fn Instrument.step(edit self, breath: Breath) {
  @gas.step(edit @dice)
  @tally.let_out -= @edges.refill(edit @gas, edit @dice, _ => still_chance)
  for edit jet in @jets {
    heading = jet.heading
    @tally.blown_in += jet.vent.refill(
      edit @gas,
      edit @dice,
      way => jet_chance(heading, breath, way),
    )
  }
}

// The mean number of particles at a site of the cavity.
pub fn Instrument.cavity_density(self) -> F64 {
  F64(@gas.census(@cavity).sum()) / F64(@cavity_sites)
}

// A jet's air is as dense as still air, but more of it is moving along the heading.
fn jet_chance(heading: Heading, breath: Breath, way: Direction) -> Chance {
  along = (F64(way.right) * heading.right + F64(way.up) * F64(3).sqrt() * heading.up) / 2.0
  extra = (along * F64(still_chance * breath) / 100.0).round()
  u8(still_chance + (extra.to_int() else panic("a cosine is finite")))
}

fn Vent.new(take patch: Patch) -> Vent { Vent { fresh: empty_planes(patch.size), patch } }

// Returns how many particles the gas gained.
fn Vent.refill(edit self, edit gas: Gas, edit dice: Dice, chance: fn(Direction) -> Chance) -> Int {
  for way in Direction.all { dice.fill(edit @fresh[Int(way)], chance(way)) }
  gas.refill(@patch, @fresh)
}
