import ../rules/catalog { System }
import ../rules/journey { stops_of }

fn at(x: F64, y: F64, z: Int) -> Waypoint { Waypoint { point: Point(x, y), z } }

test "a traveler turns each corner, goes into the next slice, and stops at the end" {
  trip = [at(10.0, 0.0, 0), at(0.0, 0.0, 0), at(0.0, 0.0, 0), at(0.0, 20.0, 0), at(0.0, 20.0, 1)]
  expect position_along(trip, 15.0) == Position { point: Point(0.0, 5.0), z: 0, heads_left: true }
  expect position_along(trip, 31.0).z == 1
  expect position_along(trip, 999.0)
    == Position { point: Point(34.0, 0.0), z: 1, has_arrived: true }
}

test "the trip to a part ends in that part's slice" { check_trips(Dam(1)) }

pub fn check_trips(dam: Dam) {
  for system in System.all {
    stops = stops_of(dam.plan, system)
    for i, stop in stops {
      :part(id) = stop else continue
      block = dam.plan.parts[id].block
      expect block.z <= position_along(trip_to(dam, stops, i), 9999.0).z < block.z + block.depth
    }
  }
}
