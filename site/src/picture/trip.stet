// The line that a traveler follows to reach each stop of a journey.
import ../build/dam { Dam }
import ../rules/plan { Thing }
import ./course { Waypoint, course_of, spot_of }
import ./geometry { Point }

// `point` is in the picture, and z is the slice that has to show for the traveler to be seen.
pub data Position { point: Point, z: Int, heads_left: Bool = false, has_arrived: Bool = false }

// Each trip begins where the one before it ends.
pub fn trip_to(dam: Dam, stops: [Thing], stop: Int) -> List<Waypoint> {
  if stop == 0 {
    return [resting_place(dam, stops[0], crossing(dam, stops[1])[0])]
  }

  before = trip_to(dam, stops, stop - 1)
  var trip: List<Waypoint> = [before[before.size - 1]]
  if stops[stop] is :part(_) {
    trip.push(resting_place(dam, stops[stop], trip[0]))
  } else {
    trip.extend(crossing(dam, stops[stop]))
  }

  trip
}

// A traveler rests in the middle of a part, or in open water, just off the conduit's mouth.
fn resting_place(dam: Dam, stop: Thing, mouth: Waypoint) -> Waypoint {
  :part(id) = stop else panic("a journey rests only at parts")
  match dam.plan.parts[id].kind {
    :lake => Waypoint { ..mouth, point: mouth.point.plus(Point(-60.0, 8.0)) }
    :river => Waypoint { ..mouth, point: mouth.point.plus(Point(60.0, 8.0)) }
    else => spot_of(dam.plan.parts[id], mouth.z)
  }
}

fn crossing(dam: Dam, stop: Thing) -> List<Waypoint> {
  :conduit(id) = stop else panic("a journey crosses only conduits")
  course = course_of(dam, id)
  if dam.plan.conduits[id].medium == :ladder { with_leaps(course) } else { course }
}

// Each pair is a share of the way to the next pool, and how high the salmon has leapt by then.
const leap = [(0.25, 4.0), (0.4, 16.0), (0.55, 19.0), (0.7, 14.0)]

fn with_leaps(pools: [Waypoint]) -> List<Waypoint> {
  var line: List<Waypoint> = [pools[0]]
  for i in 1..pools.size {
    (from, to) = (pools[i - 1], pools[i])
    if from.z == to.z {
      for (share, height) in leap {
        line.push(Waypoint {
          ..to,
          point: from.point.toward(to.point, share).plus(Point(0.0, -height)),
        })
      }
    }

    line.push(to)
  }

  line
}

pub fn position_along(trip: [Waypoint], distance: F64) -> Position {
  var left = distance, heads_left = false
  for i in 1..trip.size {
    (from, to) = (trip[i - 1].in_picture(), trip[i].in_picture())
    length = from.distance_to(to)
    if to.x != from.x { heads_left = to.x < from.x }
    if left < length {
      return Position { point: from.toward(to, left / length), z: trip[i].z, heads_left }
    }

    left -= length
  }

  end = trip[trip.size - 1]
  Position { point: end.in_picture(), z: end.z, heads_left, has_arrived: true }
}
