// Cuts the blocks into runs whose sides are in different bits, and so can share their exits.
part of terrain

// Cuts the blocks into runs. Returns each block's run, and each run's exits.
fn runs_of(layout: Layout) -> (List<u32>, List<Movers>) {
  claim result.0.size == layout.blocks
  claim every block, run in result.0 { has_exits(layout, block, run, result.1) }
  claim every b in 0..layout.blocks {
    every a in 0..b { result.0[a] != result.0[b] or sides_are_apart(layout, a, b) }
  }

  var runs = List<u32>(), exits = List<Movers>(), run = Run {}
  for block in 0..layout.blocks {
    invariant runs.size == block and covers_all(run.sides, run.exits)
    invariant every done, own in runs {
      if own == exits.size { run.has(layout, done) } else { has_exits(layout, done, own, exits) }
    }

    own = Run.of(layout, block)
    if overlap(run.sides, own.sides) {
      exits.push(run.exits)
      run = Run {}
    }

    spec shorter = run
    run = run.joined(own)
    proof joined_run_has(own, shorter, run, layout, block)
    prove every done in 0..block {
      if runs[done] == exits.size {
        run.has(layout, done) and sides_are_apart(layout, done, block)
      }
    } by {
      covered_sides_are_apart(shorter.sides, own.sides, layout, done, block)
    }

    runs.push(u32(exits.size))
  }

  exits.push(run.exits)
  (runs, exits)
}

// The sides and the exits of some blocks, overlaid.
data Run { sides: Row = empty_row, exits: Movers = no_movers }

fn Run.of(layout: Layout, block: Size) -> Run {
  claim result.has(layout, block) and covers_all(result.sides, result.exits)

  var run = Run { sides: opening_of(layout, block).0.sites }
  for way in 0..moving_count {
    invariant every done in 0..way {
      every k in 0..lanes {
        run.exits[done][k] == layout.entries_at(back(done), block * lanes + k)
      }
    }

    run.exits[way] = entries_of(layout, backward(way), block)
  }

  prove every way in 0..moving_count {
    every k in 0..lanes { run.exits[way][k] & ~layout.sides_at(block * lanes + k) == 0 }
  } by {
    passages_are_air(layout, back(way), block * lanes + k)
  }

  proof unfold are_exits(layout, block, run.exits)
  proof unfold covers_sides(run.sides, layout, block)
  run
}

fn entries_of(layout: Layout, way: Int, block: Size) -> Row {
  claim every k in 0..lanes { result[k] == layout.entries_at(way, block * lanes + k) }

  var row = empty_row
  for k in 0..lanes { row[k] = layout.entries(way, block * lanes + k) }
  row
}

fn Run.joined(self, other: Run) -> Run {
  claim result.joins(self, other)

  var run = Run { sides: union(@sides, other.sides) }
  for way in 0..moving_count { run.exits[way] = union(@exits[way], other.exits[way]) }
  run
}

fn overlap(a: Row, b: Row) -> Bool {
  claim result or are_apart(a, b)

  for k in 0..lanes {
    if a[k] & b[k] != 0 { return true }
  }

  false
}

fn union(a: Row, b: Row) -> Row {
  claim is_union(result, a, b)

  var row = empty_row
  for k in 0..lanes { row[k] = a[k] | b[k] }
  row
}

spec fn Run.has(self, layout: Layout, block: Int) -> Bool {
  covers_sides(@sides, layout, block) and are_exits(layout, block, @exits)
}

spec fn Run.joins(self, a: Run, b: Run) -> Bool {
  is_union(@sides, a.sides, b.sides)
    and every way in 0..moving_count { is_union(@exits[way], a.exits[way], b.exits[way]) }
}

spec fn covers_sides(row: Row, layout: Layout, block: Int) -> Bool {
  opaque
  every k in 0..lanes { layout.sides_at(block * lanes + k) & ~row[k] == 0 }
}

spec fn covers_all(row: Row, rows: Movers) -> Bool {
  every way in 0..moving_count {
    every k in 0..lanes { rows[way][k] & ~row[k] == 0 }
  }
}

spec fn is_union(whole: Row, a: Row, b: Row) -> Bool {
  every k in 0..lanes { whole[k] == a[k] | b[k] }
}

spec fn are_apart(a: Row, b: Row) -> Bool {
  every k in 0..lanes { a[k] & b[k] == 0 }
}
