// The far side of the valley, which stands behind the last slice.
import random
import ./geometry { Point }
import ./projection { move_to, setback }

pub view Scenery(seed: Int, depth: Int) {
  <g transform={move_to(setback(F64(depth)))}>
    <circle cx="985" cy="-575" r="36" fill="#ffd96b" stroke="none"/>
    <path
      d="M0-440V-522L70-610 130-560 215-642 310-545 380-596 480-490 560-535 690-410 760-440 900-320V-200H0Z"
      fill="#a9bccb"
      stroke="#7f95a8"
    />
    <path
      d="M48-582 70-610 101-584 84-588 72-574 60-588ZM178-606 215-642 256-600 232-608 217-590 200-610ZM350-574 380-596 406-568 386-575 372-564Z"
      fill="#fbfdff"
      stroke="none"
    />
    <Cloud x={610} y={-590}/>
    <Cloud x={850} y={-520}/>
    <path
      d="M0 0V-525Q170-565 340-520T640-410Q800-335 1080-325V0Z"
      fill="#8fb872"
      stroke="#5e8a52"
    />
    <path d="M400-100V-350Q760-330 860-240T1080-200V-60H400Z" fill="#7aa965" stroke="none"/>
    <path
      d="M820-60V-125L870-140 915-120 965-136 1020-116 1080-128V-60Z"
      fill="#b9a98d"
      stroke="#87775f"
    />
    for i, spot in tree_spots(seed) key i {
      <path
        transform={move_to(spot)}
        d="M-1 0V-5H-10L-4-14H-7L0-29 7-14H4L10-5H1V0Z"
        fill={if i % 3 == 0 { "#54905c" } else { "#3f7a52" }}
        stroke="#2f5e42"
      />
    }
    <path
      d="M735-540q7-8 13 0 6-8 13 0M775-562q5-6 10 0 5-6 10 0M770-520q4-5 8 0 4-5 8 0"
      fill="none"
    />
  </g>
}

// A wood follows the ridge, and another lines the river.
fn tree_spots(seed: Int) -> List<Point> {
  var rng = random.new(seed), spots = List<Point>()
  for i in 0..56 {
    x = 14.0 + F64(i) * 13.0
    spots.push(Point(x, -522.0 + max(0.0, x - 330.0) * 0.41 + rng.float() * 48.0))
  }

  for i in 0..12 {
    spots.push(Point(880.0 + F64(i) * 17.0, -138.0 - rng.float() * 45.0))
  }

  spots.sort_with((a, b) => a.y < b.y)
  spots
}

view Cloud(x: Int, y: Int) {
  <path
    transform="translate({x} {y})"
    d="M0 0a14 14 0 0 1 8-26 22 22 0 0 1 40-8 17 17 0 0 1 28 9 13 13 0 0 1 6 25Z"
    fill="white"
    stroke="#cfe0ea"
  />
}
