// Counts the particles in a region by watching its doorways, which are far fewer than its sites.
//
// Collisions keep each site's count, and a wall sends a particle back to where it was. So the count
// only changes by the particles that move between the region and the air around it.
import ./collision { Direction, moving_count }
import ./grid { Grid, Plane }

// The sites of one word from which a particle that's moving this `way` will enter or leave.
pub data Doorway { at: Size, way: Way, entering: u64, leaving: u64 }

type Way = Int where 0 <= it < moving_count

pub inline fn Doorway.change(self, particles: u64) -> Int {
  (particles & @entering).count_ones() - (particles & @leaving).count_ones()
}

// The region has to be air, with no jet or edge in it.
pub fn doorways(grid: Grid, air: Plane, region: Plane) -> List<Doorway> {
  around = List.filled_by(air.size, at => air[at] & ~region[at])
  var found = List<Doorway>()
  for way in 0..moving_count {
    direction = Direction.all[way]
    for at in 0..air.size {
      entering = around[at] & grid.facing(region, direction, at)
      leaving = region[at] & grid.facing(around, direction, at)
      if entering | leaving != 0 { found.push(Doorway { at, way, entering, leaving }) }
    }
  }

  found
}
