import sim
import ./painting { cell_at_site }
import ./plain_instrument
import ./drawing { Margin, usual_margin }
import ./gas { site_of }
import ./grid { patch_where }

fn Instrument.cavity_density(self) -> F64 { F64(@cavity_count) / F64(@cavity_sites) }

// Plays both instruments, for each spell's steps at its breath.
fn compare(
  text: Str,
  scale: Side,
  seed: u64,
  spells: [(Size, Breath)],
  tile_count: Size? = none,
  margin: Margin = usual_margin,
) {
  drawing = Drawing.parse(text, margin)
  var instrument = Instrument(drawing, scale, seed, tile_count)
  var model = plain_instrument.Instrument(drawing, scale, seed)
  for (steps, breath) in spells {
    var count = instrument.cavity_count
    for change in instrument.blow(breath, steps) {
      model.step(breath)
      count += change
      expect count == model.cavity_count()
    }

    expect (instrument.cavity_count, instrument.cavity_sites) == (count, model.cavity.size)
    expect instrument.tally
      == Tally { at_start: model.at_start, blown_in: model.blown_in, let_out: model.let_out }
    for at, site in model.gas.sites {
      expect site_of(instrument.gas, at % model.grid.width, at / model.grid.width) == (site else 0)
    }
  }
}

fn any_drawing(columns: Int, rows: Int) -> Text {
  var text = ".>\n"
  for _ in 0..rows {
    for _ in 0..columns {
      text.add(sim.one_of([" ", " ", "#", "#", ".", ".", ">", "<", "^", "v"]))
    }

    text.add("\n")
  }

  text
}

test "it matches the plain instrument on any drawing" (
  width: u8,
  steps: u8,
  breath: Breath,
  seed: u64,
) {
  text = any_drawing(width % 100, Sim.below(4))
  trace(text)
  compare(text, 1, seed, [(1 + steps % 12, breath), (2, 0)], 1 + Sim.below(4))
}

test "it matches the plain instrument on any drawing with little or no margin" (
  width: u8,
  steps: u8,
  breath: Breath,
  seed: u64,
) {
  text = any_drawing(width % 70, Sim.below(6))
  trace(text)
  (scale, margin) = (1 + Sim.below(2), sim.one_of([0, 0, 0, 1, 2, 3]))
  compare(text, scale, seed, [(1 + steps % 12, breath), (2, 0)], 1 + Sim.below(4), margin)
}

// The usual margin keeps a lattice over 32 sites wide. These are tall enough for the skew to put
// their sides at every bit of a word.
test "it matches the plain instrument on a narrow lattice" {
  width = each(1..=33)
  compare(">\n" + (".".repeat(width) + "\n").repeat(65), 1, 1, [(3, 100)], margin: 0)
}

test "it matches the plain instrument when the edges are partly or wholly wall" {
  (wall, cavity) = ("#".repeat(70), ".".repeat(67))
  text = each(
    "{wall}\n" + "#>{cavity}#\n".repeat(12) + wall,
    "{wall}\n" + "#>{cavity}.\n".repeat(12) + wall,
    "#>{cavity}#\n".repeat(12),
  )
  compare(text, each(1, 2), 5, [(41, 100), (2, 0)], margin: 0)
}

// The margins are 32 sites, so these rows end at or beside a word boundary.
test "it matches the plain instrument where the two sides share a word" {
  width = each(62, 63, 64, 65, 127, 128)
  compare(">" + ".".repeat(width - 33), 1, 1, [(6, 100)])
}

// The second lattice is wide enough for a particle to cross two blocks in a step.
test "it matches the plain instrument through several batches, however many tiles there are" {
  (text, steps) = each(("#>.#\n#..", 41), ("#>.#" + " ".repeat(480) + "^", 11))
  compare(text, 1, 3, [(steps, 100), (1, 100), (4, 0)], each(1, 2, 5))
}

test "it matches the plain instrument at a larger scale" {
  compare("###\n#> #\n #.#\n  #", 4, 7, [(5, 100), (3, 37)])
}

test "the count changes only by what's tallied, and walls stay empty" (
  breaths: List<Breath>,
  seed: u64,
) {
  drawing = Drawing.parse(">>  <\n#...#\n#####\n ^ v", each(0, usual_margin))
  var instrument = Instrument(drawing, 3, seed)
  walls = patch_where(instrument.gas.grid, (x, y) => cell_at_site(drawing, x, y, 3) is :wall)
  for breath in breaths + [100] {
    _ = instrument.blow(breath, 1)
    expect instrument.gas.particle_count() == instrument.tally.balance()
    expect instrument.gas.census(walls).sum() == 0
  }
}

test "air starts still, at 1.75 particles a site" {
  instrument = Instrument(Drawing.parse(">" + ".".repeat(20)), 12, 1)
  expect (instrument.cavity_density() - 1.75).abs() < 0.05
}

test "filling the cavity sets its density, and is tallied" {
  var instrument = Instrument(Drawing.parse(">" + ".".repeat(20)), 12, 1)
  chance = u8(each(0, 40, 88))
  instrument.fill_cavity(chance)
  expect (instrument.cavity_density() - 7.0 * F64(chance) / 256.0).abs() < 0.05

  _ = instrument.blow(0, 3)
  expect instrument.gas.census(instrument.cavity).sum() == instrument.cavity_count
  expect instrument.gas.particle_count() == instrument.tally.balance()
}

test "with no margin, a jet still blows, and the cavity's count doesn't drift" {
  var instrument = Instrument(Drawing.parse("#####\n>....\n>....\n###..", 0), 3, 1)
  expect instrument.cavity_sites == 11 * 12 + 5 * 5
  var particles = 0, right = 0
  for _ in 0..40 {
    _ = instrument.blow(100, 50)
    counts = instrument.gas.census(instrument.cavity)
    expect counts.sum() == instrument.cavity_count
    particles += counts.sum()
    right += Direction.all.sum(way => way.right * counts[Int(way)])
  }

  // Momentum is in half sites per step.
  expect F64(right) / 2.0 / F64(particles) > 0.08
}

test "a jet blows the way that it points" {
  heading = each(Heading.all)
  row = "{heading.symbol}".repeat(4)
  var instrument = Instrument(Drawing.parse(".\n\n{row}\n{row}"), 2, 1)
  around = patch_where(instrument.gas.grid, (x, y) => 26 <= x < 46 and 34 <= y < 54)
  var right = 0, up = 0
  for _ in 0..200 {
    _ = instrument.blow(100, 1)
    counts = instrument.gas.census(around)
    right += Direction.all.sum(way => way.right * counts[Int(way)])
    up += Direction.all.sum(way => way.up * counts[Int(way)])
  }

  along = F64(right) * heading.right + F64(up) * heading.up
  across = F64(right) * heading.up + F64(up) * heading.right
  expect along > 4.0 * across.abs()
}

test "air that's blown in through a windway leaves at the edges" {
  var instrument = Instrument(Drawing.parse("####\n#>>  .\n####"), 3, 1)
  _ = instrument.blow(100, 2000)
  tally = instrument.tally
  expect tally.blown_in > 2000
  expect (tally.blown_in - tally.let_out).abs() < tally.blown_in / 5
}

test "a sealed cavity keeps its air, even if its walls only meet at their corners" {
  text = "   ##\n  #..#\n>#....#\n  #..#\n   ##"
  (drawing, scale) = (Drawing.parse(text, each(0, usual_margin)), each(1, 2, 3))
  var instrument = Instrument(drawing, scale, 1)
  cavity = patch_where(instrument.gas.grid, (x, y) => cell_at_site(drawing, x, y, scale) is :cavity)
  before = instrument.cavity_density()
  count = instrument.gas.census(cavity).sum()
  for _ in 0..200 {
    _ = instrument.blow(100, 1)
    expect instrument.cavity_density() == before
    expect instrument.gas.census(cavity).sum() == count
  }
}

test "a jet is as dense as still air, and with no breath it is still air" (breath: Breath) {
  for heading in Heading.all {
    expect Direction.all.sum(way => Int(jet_chance(heading, breath, way))) == 7 * still_chance
    expect Direction.all.all(way => jet_chance(heading, 0, way) == still_chance)
  }
}

expect Direction.all.map(way => jet_chance(:rightward, 100, way)) == [128, 96, 32, 0, 32, 96, 64]
expect Instrument(Drawing.parse(">."), 1 << 24, 1) fails TooLarge {}
