// The line along which a conduit is drawn.
import ../build/dam { Dam }
import ../build/fishway { Pool, pool_depth, pool_width }
import ../rules/grid { Block }
import ../rules/plan { Part }
import ./geometry { Point }
import ./projection { area_of, center, level_y, line_through, setback, units }

// A point within slice z.
pub data Waypoint { point: Point, z: Int }

pub fn Waypoint.in_picture(self) -> Point { @point.plus(setback(F64(@z))) }

// The middle of a part. Open water is in every slice, so it's taken to be in the one that shows.
pub fn spot_of(part: Part, front: Int) -> Waypoint {
  point = area_of(part.block).middle()
  Waypoint { point, z: if part.kind.is_open_water() { front } else { part.block.z } }
}

// An unbroken piece of a conduit within one slice. Its holes are where it passes into another.
pub data Run { z: Int, points: List<Point>, holes: List<Hole> = [] }
pub data Hole { point: Point, leads_back: Bool }

// Returns the whole line, from the wall of the source to the wall of the destination.
pub fn course_of(dam: Dam, id: Int) -> List<Waypoint> {
  conduit = dam.plan.conduits[id]
  centers = conduit.path.map(cell => Waypoint { point: center(cell), z: cell.z })
  middle = match conduit.medium {
    :ladder => dam.fishway.pools.map(in_pool)
    :penstock | :spillway => smoothed(centers)
    else => centers
  }

  var course: List<Waypoint> = [on_wall(middle[0], dam.plan.parts[conduit.from].block)]
  course.extend(middle)
  course.push(on_wall(middle[middle.size - 1], dam.plan.parts[conduit.to].block))
  course
}

pub fn halfway_along(dam: Dam, id: Int) -> Waypoint {
  course = course_of(dam, id)
  course[course.size / 2]
}

pub fn in_pool(pool: Pool) -> Waypoint {
  x = units(pool.x) + units(pool_width) / 2.0
  Waypoint { point: Point(x, level_y(pool.level - pool_depth / 2)), z: pool.z }
}

// Going from the middle of each step to the middle of the next turns a staircase into a slope.
fn smoothed(steps: [Waypoint]) -> List<Waypoint> {
  var line: List<Waypoint> = [steps[0]]
  for i in 1..steps.size {
    line.push(Waypoint { point: steps[i - 1].point.toward(steps[i].point, 0.5), z: steps[i].z })
  }

  line.push(steps[steps.size - 1])
  line
}

fn on_wall(near: Waypoint, block: Block) -> Waypoint {
  Waypoint { point: area_of(block).nearest_to(near.point), z: near.z }
}

pub fn runs_in(dam: Dam, id: Int, z: Int) -> List<Run> {
  if not dam.plan.conduits[id].path.any(cell => cell.z == z) { return [] }
  runs_of(dam, id).filter(run => run.z == z)
}

pub fn runs_of(dam: Dam, id: Int) -> List<Run> {
  var runs = List<Run>()
  for next in course_of(dam, id) {
    if runs.is_empty() { runs.push(Run { z: next.z, points: [] }) }
    edit run = runs[runs.size - 1]
    if run.z == next.z {
      run.add(next.point)
    } else {
      leads_back = next.z > run.z
      run.holes.push(Hole { point: run.points[run.points.size - 1], leads_back })
      entry = Hole { point: next.point, leads_back: not leads_back }
      runs.push(Run { z: next.z, points: [next.point], holes: [entry] })
    }
  }

  runs
}

// The last point is repeated, so that a run that only passes through its slice is drawn as a dot.
pub fn Run.line(self) -> Text { line_through(@points + @points[@points.size - 1..]) }

// A level or upright stretch keeps only its two ends.
fn Run.add(edit self, next: Point) {
  if @points.size >= 2 {
    (before, last) = (@points[@points.size - 2], @points[@points.size - 1])
    if before.x == last.x == next.x or before.y == last.y == next.y { @points.pop() }
  }

  @points.push(next)
}
