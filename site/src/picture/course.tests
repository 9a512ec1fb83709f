import ../rules/grid { Cell }
import ./projection { cell_size }

fn cell_at(point: Point, z: Int) -> Cell {
  x = (point.x / cell_size).floor().to_int_clamped(-99, 99)
  Cell { x, y: (-point.y / cell_size).floor().to_int_clamped(-99, 99), z }
}

// The samples are at odd shares of each stretch, so that none is on the line between two cells.
fn cells_under(run: Run) -> List<Cell> {
  var cells = run.holes.map(hole => cell_at(hole.point, run.z))
  for i in 1..run.points.size {
    for sample in 1..101 {
      cells.push(cell_at(run.points[i - 1].toward(run.points[i], F64(sample) / 101.0), run.z))
    }
  }

  cells
}

test "a conduit is drawn through every cell of its path, and through no other" {
  check_cells_drawn(Dam(each(1, 2, 3)))
}

pub fn check_cells_drawn(dam: Dam) {
  for id, conduit in dam.plan.conduits {
    drawn = Set.of(runs_of(dam, id).flat_map(cells_under))
    if conduit.medium != :ladder { expect drawn == Set.of(conduit.path) }
  }
}

test "the ladder is drawn through each pool's water in turn, and only in its own cells" {
  check_ladder_course(Dam(each(1, 2, 3)))
}

// The ladder's line runs under the surface, and turns in the middle of a pool, so it needn't cross
// each cell of the path.
pub fn check_ladder_course(dam: Dam) {
  id = dam.plan.conduits.find_where(conduit => conduit.medium == :ladder) else panic("no ladder")
  (ladder, runs) = (dam.plan.conduits[id], runs_of(dam, id))
  drawn = runs.flat_map(cells_under)
  own = Set.of(ladder.cells())
  expect drawn.all(cell => own.has(cell))
  for cell in ladder.path {
    expect dam.fishway.pools.any(pool => pool.z == cell.z and 0 <= cell.x - pool.x < pool_width)
  }

  // Between the two walls, the line has one point in each pool. A cell is 20 units, or 200 cm.
  points = runs.flat_map(run => run.points.map(point => Waypoint { point, z: run.z }))
  expect points.size == dam.fishway.pools.size + 2
  for i, pool in dam.fishway.pools {
    at = points[i + 1]
    expect at.z == pool.z and at.point.x == F64(pool.x * 20 + 20)
    expect F64(pool.level - pool_depth) < at.point.y * -10.0 < F64(pool.level)
  }
}

test "a conduit is drawn from the wall of its source to the wall of its destination" {
  check_course_ends(Dam(each(1, 2, 3)))
}

pub fn check_course_ends(dam: Dam) {
  for id, conduit in dam.plan.conduits {
    course = course_of(dam, id)
    expect is_on_wall(course[0], dam.plan.parts[conduit.from].block)
    expect is_on_wall(course[course.size - 1], dam.plan.parts[conduit.to].block)
  }
}

fn is_on_wall(at: Waypoint, block: Block) -> Bool {
  (x, y) = (at.point.x / cell_size - F64(block.x), -at.point.y / cell_size - F64(block.y))
  (width, height) = (F64(block.width), F64(block.height))
  is_within = 0.0 <= x <= width and 0.0 <= y <= height and block.z <= at.z < block.z + block.depth
  is_within and (x == 0.0 or x == width or y == 0.0 or y == height)
}

test "where a conduit changes slices, the hole in the nearer one leads back" { check_holes(Dam(1)) }

pub fn check_holes(dam: Dam) {
  for id in 0..dam.plan.conduits.size {
    runs = runs_of(dam, id)
    for i in 1..runs.size {
      expect runs[i - 1].holes.last()?.leads_back == (runs[i].z == runs[i - 1].z + 1)
      expect runs[i].holes[0].leads_back == (runs[i].z == runs[i - 1].z - 1)
    }
  }
}

test "no water is drawn climbing, unless the lake or the pumps push it" {
  check_water_drawn(Dam(each(6, 10, 261, 289, 4242)))
}

pub fn check_water_drawn(dam: Dam) {
  for id, conduit in dam.plan.conduits {
    (from, to) = (dam.plan.parts[conduit.from].kind, dam.plan.parts[conduit.to].kind)
    if conduit.medium.system is :power | :people or from == :pump_room { continue }

    // These are in centimeters. The pumps draw water up the last stretch to their wall.
    var heights = course_of(dam, id).map(waypoint => waypoint.point.y * -10.0)
    if to == :pump_room { heights.pop() }

    // A salmon on its way up swims against the water.
    if conduit.medium is :fish_entrance | :ladder { heights.reverse() }

    expect heights.all(height => height <= F64(dam.shape.lake_level))
    if conduit.medium == :water_pipe { continue }
    for i in 1..heights.size { expect heights[i] <= heights[i - 1] }
  }
}
