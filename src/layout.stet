// Which sites are air, and which are on the open edges. A step's tables are all worked out from it.
import ./collision { Direction, moving_count }
import ./grid { Grid, Plane, Rectangle, ahead, rank, without, word_of }
import ./row { lanes }

// `inner` is the air that isn't on the left or right side. `edges` has the air of the sides,
// and of the top and bottom rows.
pub type Layout {
  pub readonly grid: Grid,
  pub readonly row_words: Size,
  pub readonly blocks: Size,
  pub readonly air: Plane,
  pub readonly inner: Plane,
  pub readonly edges: Plane,
}
  claim @row_words == @grid.row_words() and @blocks == @grid.block_count()
  claim @air.size == @blocks * lanes and @inner.size == @air.size and @edges.size == @air.size
  claim every at in 0..@air.size { @inner[at] & ~@air[at] == 0 }
  claim every at in 0..@air.size { @edges[at] != 0 or @inner[at] == @air[at] }

pub fn Layout.open(grid: Grid, take air: Plane) -> Layout {
  (left, top) = (Rectangle { ..grid.all(), width: 1 }, Rectangle { ..grid.all(), height: 1 })
  (right, bottom) =
    (Rectangle { ..left, left: grid.width - 1 }, Rectangle { ..top, top: grid.height - 1 })
  Layout(grid, air, grid.plane_of([left, right]), grid.plane_of([top, bottom]))
}

pub fn Layout.new(grid: Grid, take air: Plane, sides: Plane, ends: Plane) -> Layout {
  require air.size == grid.word_count()

  Layout {
    grid,
    row_words: grid.row_words(),
    blocks: grid.block_count(),
    inner: without(air, sides),
    edges: List.filled_by(air.size, at => (sides[at] | ends[at]) & air[at]),
    air,
  }
}

pub spec fn Layout.inner_at(self, at: Int) -> u64 { word_of(@inner, at) }

pub spec fn Layout.sides_at(self, at: Int) -> u64 { word_of(@air, at) & ~@inner_at(at) }

// A passage joins two neighboring sites of air, unless both are on a side. These are the sites of a
// word that have one in this direction.
pub spec fn Layout.passages_at(self, way: Int, at: Int) -> u64 {
  opaque
  (@inner_at(at) & ahead(@air, @row_words, way, at))
    | (word_of(@air, at) & ahead(@inner, @row_words, way, at))
}

// The sites of the sides from which this direction leads in.
pub spec fn Layout.entries_at(self, way: Int, at: Int) -> u64 {
  @passages_at(way, at) & ~@inner_at(at)
}

// How many words before this one have some of the edges.
pub spec fn Layout.edges_before(self, at: Int) -> Int { rank(@edges, at) }

pub spec fn Layout.is_edge(self, at: Int) -> Bool { word_of(@edges, at) != 0 }

pub inline fn Layout.passages(self, way: Int, at: Size) -> u64 {
  require 0 <= way < moving_count
  claim result == @passages_at(way, at)

  direction = Direction.all[way]
  prove Int(direction) == way
  (@inner[at] & @grid.facing(@air, direction, at))
    | (@air[at] & @grid.facing(@inner, direction, at))
}

pub inline fn Layout.entries(self, way: Int, at: Size) -> u64 {
  claim result == @entries_at(way, at)

  @passages(way, at) & ~@inner[at]
}

pub proof fn passages_are_air(layout: Layout, way: Int, at: Int) {
  claim layout.inner_at(at) & ~word_of(layout.air, at) == 0
  claim layout.passages_at(way, at) & ~word_of(layout.air, at) == 0
  claim layout.entries_at(way, at) & ~layout.sides_at(at) == 0
  claim layout.is_edge(at) or layout.sides_at(at) == 0
}
