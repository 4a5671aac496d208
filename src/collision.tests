import ./plain { Site }

// Collides a site in one bit of the words, with other particles in all the bits around it.
fn collide_one(site: Site, heads: Bool, bit: Int = 0, around: Sites = [0; 7]) -> Site {
  mask = u64(1) << bit
  var sites = around
  for d in 0..7 {
    sites[d] = if plain.has(site, d) { sites[d] | mask } else { sites[d] & ~mask }
  }

  var result: u8 = 0
  for d, word in collide(sites, if heads { mask } else { ~mask }) {
    if word & mask != 0 { result |= u8(1) << d }
  }

  result
}

fn totals(site: Site) -> (Int, Int, Int) {
  present = Direction.all.filter(direction => plain.has(site, Int(direction)))
  (present.size, present.sum(direction => direction.right), present.sum(direction => direction.up))
}

const all_sites = List.filled_by(128, site => Site(site))

test "every state collides as the table says, whatever is beside it" (bit: u8, around: Sites) {
  for site in all_sites {
    for heads in [false, true] {
      expect collide_one(site, heads, bit % 64, around) == plain.collided(site, heads)
    }
  }
}

test "a state changes whenever another has the same mass and momentum" {
  heads = each(false, true)
  for site in all_sites {
    after = collide_one(site, heads)
    expect totals(after) == totals(site)
    expect (after != site) == (all_sites.count(other => totals(other) == totals(site)) > 1)
  }

  expect all_sites.count(site => collide_one(site, heads) != site) == 76
}

// This is why still air stays still, and why the gas doesn't favor turning one way.
test "tails undoes heads" {
  for site in all_sites { expect collide_one(collide_one(site, true), false) == site }
}
