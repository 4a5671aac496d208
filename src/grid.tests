// The plain way to make a plane, which asks about every site.
pub fn plane_where(grid: Grid, is_set: fn(Int, Int) -> Bool) -> Plane {
  var plane = grid.empty_plane()
  for y in 0..grid.height {
    for x in 0..grid.width {
      bit = grid.bit(x, y)
      if is_set(x, y) { plane[bit / 64] |= u64(1) << (bit % 64) }
    }
  }

  plane
}

pub fn patch_where(grid: Grid, is_in: fn(Int, Int) -> Bool) -> Patch {
  patch_of(plane_where(grid, is_in))
}

// These are the distances that the gas moves its particles by.
test "a step in each direction is a fixed number of bits, and off the edge there's no site" {
  grid = Grid { width: each(1, 2, 63, 64, 65, 128), height: 5 }
  sites = plane_where(grid, (_, _) => true)
  row = 64 * grid.row_words()
  expect sites.sum(word => word.count_ones()) == grid.site_count()
  for y in 0..grid.height {
    for x in 0..grid.width {
      left = x - 1 + y % 2
      for (to_x, to_y, distance) in [
        (x + 1, y, 1),
        (x - 1, y, -1),
        (left + 1, y - 1, -row),
        (left, y - 1, -row - 1),
        (left + 1, y + 1, row + 1),
        (left, y + 1, row),
      ] {
        bit = grid.bit(x, y) + distance
        if 0 <= to_x < grid.width and 0 <= to_y < grid.height {
          expect bit == grid.bit(to_x, to_y)
        } else {
          expect (sites[bit / 64] >> (bit % 64)) & 1 == 0
        }
      }
    }
  }
}

test "a site is faced by its six neighbors" {
  grid = Grid { width: 70, height: 4 }
  (x, y) = (each(62, 63), each(1, 2))
  site = plane_where(grid, (at_x, at_y) => (at_x, at_y) == (x, y))
  for way in Direction.all {
    from = ((2 * x + y % 2 - way.right) / 2, y + way.up)
    expect List.filled_by(site.size, at => grid.facing(site, way, at))
      == plane_where(grid, (at_x, at_y) => (at_x, at_y) == from)
  }
}

test "a rectangle is the plane of its sites" {
  grid = Grid { width: 127, height: 6 }
  (left, width) = each((0, 1), (60, 6), (0, 127))
  expect grid.plane_of([Rectangle { left, top: 1, width, height: 4 }])
    == plane_where(grid, (x, y) => left <= x < left + width and 1 <= y < 5)
}
