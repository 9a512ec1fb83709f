import ../rules/caption { name_of }
import ../rules/catalog { Kind, Medium, can_join }
import ../rules/grid { Block }
import ../rules/journey { check_journeys }
import ../rules/plan { Conduit }
import ./shape { face }

test "a seed always gives the same dam, and the next seed gives another" {
  expect Dam(7) == Dam(7)
  expect Dam(7).plan != Dam(8).plan
}

test "a dam keeps the rules, when they're counted cell by cell" {
  check_dam(Dam(each(1, 2, 3, 4, 5, 6, 7, 8, 9, 10, 404, 31_337, last_seed)))
}

// The tallest steps are 90 cm in dam 2, 106 in dam 4, 120 in dam 5 and 122 in dam 1.
test "a dam takes any kind that can climb its ladder, and otherwise goes back to its own" {
  (seed, swimming): (Seed, List<Salmon>) = each(
    (2, [:pink, :sockeye, :coho, :chinook]),
    (4, [:sockeye, :sockeye, :coho, :chinook]),
    (5, [:coho, :coho, :coho, :chinook]),
    (1, [:chinook, :chinook, :chinook, :chinook]),
  )
  var dam = Dam(seed)
  for i, kind in Salmon.all {
    dam.stock(Salmon.chinook)
    dam.stock(kind)
    expect dam.salmon == swimming[i]
    check_ladder(dam)
  }

  dam.stock(none)
  expect dam == Dam(seed)
}

// A layout that doesn't fit is dropped without a word, so a size of dam could die out unnoticed.
test "dams of six and of seven slices are both common" {
  set_time_limit(120s)
  depths = List.filled_by(40, i => Dam(i + 1).shape.slices.size)
  expect depths.count(depth => depth == 6) >= 10 and depths.count(depth => depth == 7) >= 10
}

test "dam 10's sinks and toilets drain down into the sewage works" {
  plan = Dam(10).plan
  drains = arriving_at(plan, :sewage_tank, :drain)
  expect drains.map(drain => name_of(plan, drain.from)).sorted()
    == ["Canteen", "Laboratory", "Washroom 1", "Washroom 2"]
  for drain in drains {
    expect drain.path[0].y <= plan.parts[drain.from].block.y and never_rises(drain)
    expect last_row(drain) >= plan.parts[drain.to].block.y
  }
}

test "dam 6's drip galleries and sewage works drain down to the pumps, which drain to the river" {
  plan = Dam(6).plan
  drains = arriving_at(plan, :pump_room, :drain)
  expect drains.map(drain => drain.from).sorted()
    == plan.parts_where(part => part.kind is :seep_gallery | :sewage_tank)
  for drain in drains {
    expect drain.path[0].y <= plan.parts[drain.from].block.y and never_rises(drain)
  }

  expect arriving_at(plan, :river, :drain).map(drain => name_of(plan, drain.from)) == ["Pump room"]
}

test "dam 289's water pipes stay below the top of the lake, and still reach every tap" {
  plan = Dam(289).plan
  pipes = plan.conduits.filter(conduit => conduit.medium == :water_pipe)
  lake = plan.parts[plan.first_of(:lake)].block
  for pipe in pipes { expect pipe.cells().all(cell => cell.y <= top_row(lake)) }

  filtered = pipes.filter(pipe => pipe.from == plan.first_of(:filter))
  expect filtered.map(pipe => name_of(plan, pipe.to)).sorted()
    == ["Canteen", "Laboratory", "Washroom 1", "Washroom 2"]
}

test "young salmon leave by no roof, and are let out at the top of the river" {
  plan = Dam(each(261, 4242)).plan
  slides = arriving_at(plan, :river, :fish_slide)
  expect slides.map(slide => name_of(plan, slide.from)).sorted() == ["Fish screen", "Hatchery"]
  for slide in slides {
    expect slide.path[0].y <= top_row(plan.parts[slide.from].block)
    expect last_row(slide) == top_row(plan.parts[slide.to].block)
  }

  check_journeys(plan)
}

fn arriving_at(plan: Plan, kind: Kind, medium: Medium) -> List<Conduit> {
  plan.conduits.filter(conduit => conduit.medium == medium and plan.parts[conduit.to].kind == kind)
}

fn never_rises(conduit: Conduit) -> Bool {
  rows = conduit.path.map(cell => cell.y)
  rows.reversed() == rows.sorted()
}

fn last_row(conduit: Conduit) -> Int { conduit.path[conduit.path.size - 1].y }

fn top_row(block: Block) -> Int { block.y + block.height - 1 }

pub fn check_dam(dam: Dam) {
  check_no_cell_is_shared(dam.plan)
  check_ends_meet(dam.plan)
  check_ladder(dam)
  check_everything_is_served(dam.plan)
  check_no_pipe_is_missing(dam.plan)
  check_parts_are_in_place(dam)
  check_conduits_are_buried(dam)
  check_slides_run_downhill(dam.plan)
}

fn check_no_cell_is_shared(plan: Plan) {
  cells = plan.parts.flat_map(part => part.block.cells())
    + plan.conduits.flat_map(conduit => conduit.cells())
  expect Set.of(cells).size == cells.size
}

fn check_ends_meet(plan: Plan) {
  for conduit in plan.conduits {
    (first, last) = (conduit.path[0], conduit.path[conduit.path.size - 1])
    expect plan.parts[conduit.from].block.cells().any(cell => cell.touches(first))
    expect plan.parts[conduit.to].block.cells().any(cell => cell.touches(last))
  }
}

// A salmon leaps from the river through every pool that's built, and so into the lake.
fn check_ladder(dam: Dam) {
  pools = dam.fishway.pools
  window = dam.plan.parts[dam.plan.first_of(:counting_window)].block
  var level: Int = dam.shape.river_level, x: Int = window.x, z: Int = window.z
  for pool in pools {
    expect 0 < pool.level - level <= dam.salmon.leap
    expect ((pool.x - x).abs(), (pool.z - z).abs()) is (2, 0) | (0, 1)
    (level, x, z) = (pool.level, pool.x, pool.z)
  }

  expect x == face and 0 < dam.shape.lake_level - level <= dam.salmon.leap
}

fn check_everything_is_served(plan: Plan) {
  for id, part in plan.parts {
    arriving = plan.conduits.filter(conduit => conduit.to == id).map(conduit => conduit.medium)
    expect arriving.has(:wire) == part.kind.needs_power
    expect arriving.has(:passage) == (part.kind.access != :sealed)
    expect plan.conduits.any(conduit => conduit.from == id or conduit.to == id)
  }

  expect Kind.all.all(kind => plan.parts.any(part => part.kind == kind))
  expect Set.of(List.filled_by(plan.parts.size, id => name_of(plan, id))).size == plan.parts.size
}

// The plan refuses a wrong pipe, but can't miss one. A washroom has to get its water and its drain.
fn check_no_pipe_is_missing(plan: Plan) {
  for medium in Medium.all.filter(medium => medium is not :wire | :passage) {
    laid = plan.conduits.filter(conduit => conduit.medium == medium)
    for id, part in plan.parts {
      expect laid.any(conduit => conduit.to == id)
        == Kind.all.any(from => can_join(medium, from, part.kind))
      expect laid.any(conduit => conduit.from == id)
        == Kind.all.any(to => can_join(medium, part.kind, to))
    }
  }
}

// The plan keeps things apart, but knows nothing of the concrete, and would let a room float.
fn check_parts_are_in_place(dam: Dam) {
  for part in dam.plan.parts {
    cells = part.block.cells()
    is_outdoors = part.kind is :lake | :river | :town | :entrance | :transformer | :pylon
    expect cells.all(cell => dam.shape.is_concrete(cell) != is_outdoors)
    if part.kind is :entrance | :transformer | :pylon {
      feet = cells.filter(cell => cell.y == part.block.y)
      expect feet.all(cell => dam.shape.is_concrete(cell.moved(y: -1)))
    }
  }
}

fn check_conduits_are_buried(dam: Dam) {
  for conduit in dam.plan.conduits {
    is_buried = conduit.cells().all(cell => dam.shape.is_concrete(cell))
    expect is_buried == (conduit.medium is not :spillway | :power_line)
  }
}

fn check_slides_run_downhill(plan: Plan) {
  for slide in plan.conduits.filter(conduit => conduit.medium == :fish_slide) {
    for i in 1..slide.path.size { expect slide.path[i].y <= slide.path[i - 1].y }
  }
}
