test "every step's shares are in order, cover the lattice, and only reach their own tile" (
  width: u16,
  height: u8,
) {
  tiling = Tiling(Grid { width: 1 + Int(width) % 5000, height: 1 + 3 * Int(height) })
  for step in [0, tiling.steps - 1] {
    for shrinking in 0..2 {
      expect tiling.start(0, step, shrinking == 0) == 0
      for tile in 0..tiling.tiles() {
        is_shrinking = tile % 2 == shrinking
        (start, end) =
          (tiling.start(tile, step, is_shrinking), tiling.start(tile + 1, step, not is_shrinking))
        expect start <= end
        if tile == tiling.tiles() - 1 { expect end == tiling.blocks }
        if start == end { continue }
        expect (tile - 1) * tiling.half <= start - tiling.reach
        expect end + tiling.reach <= (tile + 1) * tiling.half
      }
    }
  }
}

expect Tiling(Grid { width: 402, height: 336 })
  == Tiling { blocks: 297, reach: 1, count: 4, half: 38, steps: 36 }

expect Tiling(Grid { width: 34, height: 34 }).count == 1

test "large deals make for short batches" {
  tiling = Tiling(Grid { width: 402, height: 336 })
  expect [150, 1000, 1_000_000].map(rows => tiling.with_deals_of(rows).steps) == [36, 12, 2]
}
