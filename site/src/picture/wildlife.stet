// What lives in the water and lies in the rock. Each slice has something different.
import random
import ../build/dam { Dam }
import ./figures { Fish, Person }
import ./geometry { Area, Point }
import ./projection { level_y, units }
import ./props { red, steel, wood, yellow }

pub view LakeLife(dam: Dam, z: Int) {
  surface = level_y(dam.shape.lake_level)

  <Shoal
    spots={scatter(dam, z, 7, Area { x: 20.0, y: surface + 25.0, width: 115.0, height: 310.0 })}
  />
  <Weeds x={14.0}/>
  <Weeds x={128.0}/>
  match (dam.seed + z) % 3 {
    0 => <path d="M52 0 46-20 108-30 102 0ZM49-10l56-6M78-25 73-56" fill={wood}/>
    1 => <path d="M62 0V-14q0-10 16-10t16 10V0Zm0-13H94M75-16h6v7H75Z" fill="#b9772f"/>
    else => <path
      d="M80-2V-32m-9 6H89M62-14Q66-2 80-2T98-14M80-32a4 4 0 1 1 .1 0"
      fill="none"
      stroke={steel}
      stroke-width="3.5"
    />
  }
  <g transform="translate({40 + z % 3 * 18} {surface - 3.0})">
    <g class="bobbing">
      if z % 2 == 0 {
        <path d="M22-8V-52L44-12H22M19-46 4-12H19Z" fill="white"/>
      } else {
        <Person x={20.0} y={0.0} size={0.9} coat={yellow} hat="#3f9142"/>
        <path d="M27-14 54-32V26q-3 4-4-1" fill="none"/>
      }
      <path d="M-2-8H48L39 2H6Z" fill={red}/>
    </g>
  </g>
}

pub view RiverLife(dam: Dam, z: Int) {
  left = units(dam.shape.toe)

  <Shoal spots={scatter(dam, z, 4, Area { x: left + 25.0, y: -78.0, width: 135.0, height: 60.0 })}/>
  <Weeds x={left + 150.0}/>
}

pub view Fossils(dam: Dam, z: Int) {
  for i, spot in scatter(dam, z, 3, Area { x: 40.0, y: 22.0, width: 280.0, height: 20.0 }) key i {
    <path
      transform="translate({spot.x + F64(i) * 350.0} {spot.y})"
      d={if (i + z) % 2 == 0 { ammonite } else { fish_bones }}
      fill="none"
      stroke="#e5d6b8"
      stroke-width="2"
    />
  }
}

const ammonite = "M0 0a2 2 0 0 1 4 0 4 4 0 0 1-8 0A6 6 0 0 1 8 0 8 8 0 0 1-8 0a10 10 0 0 1 20 0"
const fish_bones = "M-24-6-18 0-24 6M-18 0H12M-11-4V4M-5-6V6M1-7V7M7-7V7M12-6 22 0 12 6Z"

// Each spot has its own band of the area's height, so that no two land on each other.
fn scatter(dam: Dam, z: Int, count: Int, area: Area) -> List<Point> {
  var rng = random.stream(dam.seed, z)
  List.filled_by(
    count,
    i => Point(area.x + rng.float() * area.width, area.y + F64(i) * area.height / F64(count)),
  )
}

view Shoal(spots: [Point]) {
  <g class="bobbing">
    for i, spot in spots key i { <Fish x={spot.x} y={spot.y} size={1.3} is_turned/> }
  </g>
}

view Weeds(x: F64) {
  <path
    d="M{x} -1q-7-10 0-20t0-20m8 40q6-8 0-15t1-14m7 29q-4-6 1-16"
    fill="none"
    stroke="#5fb57a"
    stroke-width="3"
  />
}
