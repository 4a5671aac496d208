// The open sides of the lattice, which are its first and last columns.
//
// Their air is replaced after every step, so all that matters there is which particles arrive and
// which are about to move in. The sweep counts the first and writes the second, and leaves junk in
// the sides' other places and in the bits beyond them. None of that can reach the rest of the gas.
import ./collision { Direction, moving_count }
import ./grid { Grid, Patch, Plane, Rectangle, patch_of }

// A side's word has at most two of its sites, so one word of *inflow* can hold the particles of
// every direction, each rotated by its own number of slots. Two directions can share a slot, as one
// only leads in from the left and the other from the right.
pub const slots: [Int; moving_count] = [0, 1, 1, 0, 2, 2]

// `inward` has the sites from which each direction leads in. The inflow has a word for each of
// `edges`, which also takes in the top and bottom rows. `slot_bits` is how far apart its slots are.
pub data Sides { sites: Plane, inward: List<Plane>, edges: Patch, slot_bits: SlotBits }

pub type SlotBits = Int where 1 <= it < 32

// No wall may touch the sides.
pub fn Sides.open(grid: Grid) -> Sides {
  require grid.width > 2

  (left, top) = (Rectangle { ..grid.all(), width: 1 }, Rectangle { ..grid.all(), height: 1 })
  (right, bottom) =
    (Rectangle { ..left, left: grid.width - 1 }, Rectangle { ..top, top: grid.height - 1 })
  sites = grid.plane_of([left, right])
  inner = grid.plane_of([Rectangle { ..grid.all(), left: 1, width: grid.width - 2 }])
  inward = List.filled_by(moving_count, way => {
    facing = grid.facing(inner, Direction.all[way])
    List.filled_by(sites.size, at => sites[at] & facing[at])
  })

  edges = patch_of(grid.plane_of([left, right, top, bottom]))
  Sides { sites, inward, edges, slot_bits: slot_bits(sites) }
}

// Finds a spacing at which the slots of two sites in a word never overlap.
fn slot_bits(sites: Plane) -> SlotBits {
  for bits in 1..32 {
    if sites.all(word => word & (word.rotate_left(bits) | word.rotate_left(2 * bits)) == 0) {
      return bits
    }
  }

  panic("the two sides are one of only two distances apart")
}
