// The numbers that show which parts a caption names.
import ../rules/plan { Part, Plan }
import ./course { spot_of }
import ./projection { Point, move_to, setback, top_left }

const radius = 12.0

pub view Markers(plan: Plan, parts: [Int], front: Int) {
  places = places_for(plan, parts, front)

  for i, id in parts key id {
    <g class="marker" data-marks={id} transform={move_to(places[i])}>
      <circle r={radius}/>
      <text y="5">{i + 1}</text>
    </g>
  }
}

// Returns where each of these parts has its number.
fn places_for(plan: Plan, parts: [Int], front: Int) -> List<Point> {
  parts.map(id => place_for(plan.parts[id], front))
}

fn place_for(part: Part, front: Int) -> Point {
  if part.kind.is_open_water() { return spot_of(part, front).in_picture() }
  top_left(part.block).plus(setback(F64(part.block.z)))
}
