import ./plan { Refusal }
import ./samples { at, join, part_at, plan_of }

const column = Block { x: 0, y: 0, z: 0, width: 1, height: 3 }

// Whether a plan takes this conduit between two parts that fill rows 0 to 2 of columns 0 and 3. The
// lake's top row is row 3.
fn takes(medium: Medium, from: Kind, to: Kind, path: [Cell]) -> Bool {
  var plan = plan_of([
    Part { kind: :lake, block: Block { ..column, x: -4, height: 4 } },
    Part { kind: :filter, block: Block { ..column, x: -2 } },
    Part { kind: from, block: column },
    Part { kind: to, block: Block { ..column, x: 3 } },
  ])
  join(edit plan, :water_pipe, 0, 1)
  if from == :canteen { join(edit plan, :water_pipe, 1, 2) }

  plan.lay(Conduit { medium, from: 2, to: 3, path }) catch why {
    expect why == Refusal.uphill
    return false
  }

  true
}

fn level(y: Int) -> List<Cell> { [at(1, y), at(2, y)] }

const under_the_floor: List<Cell> = [at(0, -1), at(1, -1), at(2, -1), at(3, -1)]
const off_the_roof: List<Cell> = [at(0, 3), at(1, 3), at(1, 2), at(2, 2)]
const with_a_dip: List<Cell> = [at(1, 0), at(1, -1), at(2, -1), at(2, 0)]

test "a drain leaves by the floor or the lowest row of any wall, and never rises" {
  expect takes(:drain, :seep_gallery, :pump_room, under_the_floor)
  expect takes(:drain, :seep_gallery, :pump_room, level(0))
  expect takes(:drain, :seep_gallery, :pump_room, List.filled_by(4, x => at(x, 0).moved(z: 1)))
  expect not takes(:drain, :seep_gallery, :pump_room, each(level(1), off_the_roof, with_a_dip))
}

test "a drain enters the sewage works by a wall, and never from beneath" {
  expect takes(:drain, :canteen, :sewage_tank, level(0))
  expect not takes(:drain, :canteen, :sewage_tank, under_the_floor)
}

test "the pump room's drain may leave anywhere, and may climb" {
  var plan = plan_of([
    part_at(:seep_gallery, -2, 0),
    Part { kind: :pump_room, block: column },
    part_at(:river, 1, 4),
  ])
  join(edit plan, :drain, 0, 1)
  expect plan.lay(Conduit { medium: :drain, from: 1, to: 2, path: [at(0, 3), at(0, 4)] }) succeeds
}

test "a water pipe may climb to the lake's top row, and no higher" {
  up_to_row_3 = [at(1, 2), at(1, 3), at(2, 3), at(3, 3)]
  up_to_row_4 = [at(1, 2), at(1, 3), at(1, 4), at(2, 4), at(2, 3), at(3, 3)]
  expect takes(:water_pipe, :lake, :hatchery, up_to_row_3)
  expect not takes(:water_pipe, :lake, :hatchery, up_to_row_4)
}

test "a slide leaves by no roof, never rises, and meets the river in its top row" {
  expect takes(:fish_slide, :hatchery, :river, level(2))
  climbing = [at(1, 1), at(1, 2), at(2, 2)]
  expect not takes(:fish_slide, :hatchery, :river, each(level(1), off_the_roof, climbing))
}

test "a slide never enters the fish screen from beneath" {
  expect takes(:fish_slide, :lake, :fish_screen, level(0))
  expect not takes(:fish_slide, :lake, :fish_screen, under_the_floor)
}
