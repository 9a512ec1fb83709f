// The numbers that show which parts a caption names.
import ../rules/plan { Part, Plan }
import ./course { spot_of }
import ./projection { Point, move_to, setback, top_left, units }

const radius = 12.0

// How far across a part, and how far down it, its number may go.
const shares = [0.0, 1.0, 0.5, 0.25, 0.75]

pub view Markers(plan: Plan, parts: [Int], front: Int) {
  places = places_for(plan, parts, front)

  for i, id in parts key id {
    <g class="marker" data-marks={id} transform={move_to(places[i])}>
      <circle r={radius}/>
      <text y="5">{i + 1}</text>
    </g>
  }
}

// Parts in different slices can line up, so a number moves on if an earlier one is in its way.
fn places_for(plan: Plan, parts: [Int], front: Int) -> List<Point> {
  var places = List<Point>()
  for id in parts {
    choices = choices_for(plan.parts[id], front)
    best = choices.min_by(choice => places.count(place => overlap(choice, place)))
    places.push(best else panic("every part has some places for its number"))
  }

  places
}

// The best comes first.
fn choices_for(part: Part, front: Int) -> List<Point> {
  if part.kind.is_open_water() {
    middle = spot_of(part, front).in_picture()
    return [0.0, 30.0, -30.0, 60.0, -60.0].map(across => middle.plus(Point(across, 0.0)))
  }

  origin = top_left(part.block).plus(setback(F64(part.block.z)))
  (width, height) = (units(part.block.width), units(part.block.height))
  shares.flat_map(across => shares.map(down => origin.plus(Point(across * width, down * height))))
}

fn overlap(a: Point, b: Point) -> Bool { (a.x - b.x).hypot(a.y - b.y) < 2.0 * radius }
