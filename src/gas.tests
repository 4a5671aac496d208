import random
import ./collision { Direction }
import ./dice { even_chance }
import ./plain { Site }
import ./layout { Layout }
import ./sweep { Luck, sweep }
import ./grid { patch_where, plane_where }

// The particles at one site, with a bit for each Direction.
pub fn site_of(gas: Gas, x: Int, y: Int) -> u8 {
  bit = gas.grid.bit(x, y)
  var site: u8 = 0
  for way in 0..direction_count {
    site |= u8((gas.word(way, bit / 64) >> (bit % 64)) & 1) << way
  }

  site
}

// These tests are of a gas with no open sides or vents. The instrument's tests have those.
fn Gas.closed(grid: Grid, is_air: fn(Int, Int) -> Bool) -> Gas {
  layout = Layout(grid, plane_where(grid, is_air), grid.empty_plane(), grid.empty_plane())
  Gas(Terrain(layout, 1, [], []), Tiling(grid, 1))
}

fn Gas.step_with(edit self, edit dice: Dice) {
  edit reached =
    @blocks[@spare_blocks - @grid.reach()..@spare_blocks + @grid.block_count() + @grid.reach()]
  inflow = [u64(0); 8]
  expect sweep(edit reached, 0, @turn, @terrain, Luck { coins: dice, inflow, next_inflow: inflow })
    == 0
  @turn = 1 - @turn
  dice.skip(@grid.block_count())
}

fn Gas.bit_count(self) -> Int {
  count = Direction.all.sum(
    way => List.filled_by(@terrain.air.size, at => @word(Int(way), at).count_ones()).sum()
  )
  expect count == @particle_count()
  count
}

// Sets each site that `site_at` gives a value for.
fn Gas.put(edit self, site_at: fn(Int, Int) -> Site?) -> Int {
  patch = patch_where(@grid, (x, y) => site_at(x, y) is not none)
  var fresh = empty_planes(0)
  for direction in 0..7 {
    // The bits outside the patch are set, to show that they're ignored.
    plane = plane_where(@grid, (x, y) => plain.has(site_at(x, y) else 127, direction))
    fresh[direction] = patch.map(word => plane[word.at] | ~word.sites)
  }

  @refill(patch, fresh)
}

// Runs both gases among random walls, with the same coins and the same refills.
fn compare(grid: Grid, wall_percent: Int, steps: Int, seed: u64) {
  var rng = random.new(seed)
  (width, count) = (grid.width, grid.site_count())
  sites: List<Site?> =
    List.filled_by(count, _ => if rng.below(100) < wall_percent { none } else { Site(0) })
  var model = plain.Gas { width, height: grid.height, sites }
  var gas = Gas.closed(grid, (x, y) => sites[y * width + x] is not none), tally = 0
  for step in 0..steps {
    fresh: List<Site?> = List.filled_by(count, _ => if step == 0 or rng.below(20) == 0 {
      Site(rng.below(128))
    } else {
      none
    })

    tally += gas.put((x, y) => fresh[y * width + x])
    for at, site in fresh {
      if site is not none and model.sites[at] is not none { model.sites[at] = site }
    }

    var dice = Dice.new(rng.next())
    var same_dice = copy dice
    var coins = List.filled(grid.word_count(), u64(0))
    same_dice.fill(edit coins, even_chance)
    gas.step_with(edit dice)
    model.step((x, y) => (coins[grid.bit(x, y) / 64] >> (grid.bit(x, y) % 64)) & 1 == 1)

    for at, site in model.sites { expect site_of(gas, at % width, at / width) == (site else 0) }

    // The packed count takes in every bit, so this also shows that none has strayed off the grid.
    expect gas.bit_count() == model.particle_count()
    expect gas.bit_count() == tally
  }
}

test "it matches the plain gas bit for bit" (width: u8, height: u8, walls: u8, seed: u64) {
  compare(Grid { width: 1 + Int(width) % 140, height: 1 + height % 8 }, walls % 60, 6, seed)
}

test "it matches the plain gas where rows end at or beside a word boundary" {
  compare(Grid { width: each(1, 62, 63, 64, 65, 127, 128, 129), height: each(1, 2, 7) }, 5, 8, 1)
}

// The sweep has a version for each number of words that a row has beyond its whole blocks.
test "it matches the plain gas with any number of words in a row" {
  compare(Grid { width: 64 * each(2..10) + 30, height: 5 }, each(0, 3), 3, 3)
}

// After 128 rows, the skew has put the start of a row at every bit of a word.
test "it matches the plain gas on a tall grid" {
  compare(Grid { width: each(3, 63, 64), height: 135 }, 10, 4, 2)
}

test "a particle crosses a word boundary, turns around at a wall and comes back" {
  grid = Grid { width: 70, height: 2 }
  row = each(0, 1)
  var gas = Gas.closed(grid, (x, _) => x != 66), dice = Dice.new(1)
  expect gas.put((x, y) => if x == 60 and y == row { Site(1) } else { none }) == 1
  for (x, direction) in [(61, 0), (62, 0), (63, 0), (64, 0), (65, 0), (65, 3), (64, 3), (63, 3)] {
    gas.step_with(edit dice)
    expect site_of(gas, x, row) == u8(1) << direction
    expect gas.bit_count() == 1
  }
}

test "gas that hasn't reached a wall keeps its momentum" (seed: u64) {
  grid = Grid { width: 80, height: 24 }
  everywhere = patch_where(grid, (_, _) => true)
  var rng = random.new(seed), gas = Gas.closed(grid, (_, _) => true)
  blob = List.filled_by(64, _ => Site(rng.below(128)))
  _ = gas.put((x, y) => if 56 <= x < 64 and 8 <= y < 16 {
    blob[(y - 8) * 8 + x - 56]
  } else {
    none
  })

  before = momentum(gas.census(everywhere))
  var dice = Dice.new(rng.next())
  for _ in 0..8 { gas.step_with(edit dice) }
  expect momentum(gas.census(everywhere)) == before
}

fn momentum(counts: [Int; 7]) -> (Int, Int) {
  (Direction.all.sum(d => d.right * counts[Int(d)]), Direction.all.sum(d => d.up * counts[Int(d)]))
}

test "a census counts only its patch" {
  grid = Grid { width: 70, height: 3 }
  var gas = Gas.closed(grid, (x, _) => x != 69)
  _ = gas.put((_, y) => if y == 1 { Site(0b100_0001) } else { Site(0b1000) })
  expect gas.census(patch_where(grid, (x, y) => x >= 60 and y >= 1)) == [9, 0, 0, 9, 0, 0, 9]
}

test "a census of rectangles is that of their patches" {
  grid = Grid { width: 127, height: 6 }
  (left, width) = each((0, 1), (60, 6), (0, 127), (3, 70), (96, 12))
  var gas = Gas.closed(grid, (_, _) => true)
  _ = gas.put((x, y) => Site((x * x + 37 * y) % 128))
  counts = gas.census_across(left, 1, width, 4)
  for k in 0..lanes {
    patch =
      patch_where(grid, (x, y) => left + k * width <= x < left + (k + 1) * width and 1 <= y < 5)
    for way, count in gas.census(patch) { expect counts[way][k] == count }
  }
}
