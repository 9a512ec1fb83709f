import ./shape { face }

test "a seed always gives the same dam, and the next seed gives another" {
  expect Dam(7) == Dam(7)
  expect Dam(7).plan != Dam(8).plan
}

test "a dam keeps the rules, when they're counted cell by cell" {
  dam = Dam(each(1, 2, 3, 4, 5, 6, 7, 8, 9, 10, 404, 31_337, last_seed))
  check_no_cell_is_shared(dam.plan)
  check_ends_meet(dam.plan)
  check_ladder(dam)
}

fn check_no_cell_is_shared(plan: Plan) {
  cells = plan.parts.flat_map(part => part.block.cells())
    + plan.conduits.flat_map(conduit => conduit.cells())
  expect Set.of(cells).size == cells.size
}

fn check_ends_meet(plan: Plan) {
  for conduit in plan.conduits {
    (first, last) = (conduit.path[0], conduit.path[conduit.path.size - 1])
    expect plan.parts[conduit.from].block.cells().any(cell => cell.touches(first))
    expect plan.parts[conduit.to].block.cells().any(cell => cell.touches(last))
  }
}

// A salmon leaps from the river through every pool that's built, and so into the lake.
fn check_ladder(dam: Dam) {
  pools = dam.fishway.pools
  window = dam.plan.parts[dam.plan.first_of(:counting_window)].block
  var level: Int = dam.shape.river_level, x: Int = window.x, z: Int = window.z
  for pool in pools {
    expect 0 < pool.level - level <= dam.salmon.leap
    expect ((pool.x - x).abs(), (pool.z - z).abs()) is (2, 0) | (0, 1)
    (level, x, z) = (pool.level, pool.x, pool.z)
  }

  expect x == face and 0 < dam.shape.lake_level - level <= dam.salmon.leap
}
