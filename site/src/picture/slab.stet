// One slice of the valley, with nothing in it yet: rock, concrete and water.
import ../build/shape { Shape, deck, face, valley_width }
import ./geometry { Point }
import ./projection { corner, level_y, line_through, setback, swept, units }

const rock_rows = 3

// The paints that the picture refers to by their ids.
pub view Paints() {
  <defs>
    <linearGradient id="deep" x2="0" y2="1">
      <stop offset="0" stop-color="#7cc6e4"/>
      <stop offset="1" stop-color="#2c73a8"/>
    </linearGradient>
    <pattern id="concrete" width="120" height="80" patternUnits="userSpaceOnUse">
      <rect width="120" height="80" fill="#d9d2c2"/>
      <path d="M0 .5H120M0 40H120M.5 0V40M60 40V80" stroke="#cbc3b1" fill="none"/>
      <path
        d="M14 12h2m27 14h1m31-17h2m25 20h1M25 58h1m24 11h2m30-16h1m25 15h2"
        stroke="#bdb4a0"
        stroke-width="2"
        stroke-linecap="round"
      />
    </pattern>
    <pattern id="rock" width="90" height="60" patternUnits="userSpaceOnUse">
      <rect width="90" height="60" fill="#94795f"/>
      <path
        d="M0 18 25 22 60 14 90 18M0 42 35 37 70 45 90 42M25 22 35 37M60 14 54 0M70 45 64 60"
        stroke="#7a614b"
        fill="none"
      />
    </pattern>
  </defs>
}

// This reaches well past the picture, to fill a frame of any shape.
pub view Backdrop(...rect) {<rect x="-2500" y="-3000" width="6400" height="5400" .../>}

// The concrete's corners, clockwise from its upstream foot.
pub fn outline(shape: Shape) -> List<Point> {
  [
    corner(face, 0),
    corner(face, shape.crest),
    corner(shape.shoulder, shape.crest),
    corner(shape.foot(), deck),
    corner(shape.toe, deck),
    corner(shape.toe, 0),
  ]
}

pub view Lake(shape: Shape) {
  top = level_y(shape.lake_level)

  <Surface from={Point(0.0, top)} to={Point(units(face), top)}/>
  <rect class="depths" x="0" y={top} width={units(face)} height={-top}/>
}

pub view River(shape: Shape) {
  (top, left, right) = (level_y(shape.river_level), units(shape.toe), units(valley_width))

  <Surface from={Point(left, top)} to={Point(right, top)}/>
  <path d={swept([Point(right, top), Point(right, 0.0)])} fill="#3f89b8" stroke="#3f89b8"/>
  <rect class="depths" x={left} y={top} width={right - left} height={-top}/>
}

view Surface(from: Point, to: Point) {
  <path d={swept([from, to])} fill="#9ad8ee" stroke="#9ad8ee"/>
  for i, share in [0.15, 0.6] key i {
    ripple = from.toward(to, share).plus(setback(0.2 + share))
    <path d="M{ripple.x} {ripple.y}q5-3 10 0t10 0 10 0" fill="none" stroke="white"/>
  }
}

pub view Concrete(shape: Shape) {
  edge = outline(shape)
  road = [
    corner(shape.shoulder - 3, shape.crest),
    corner(shape.shoulder, shape.crest).plus(Point(-8.0, 0.0)),
  ]
  stripe = road[0].toward(road[1], 0.5)

  <path d={swept(edge[1..3])} fill="#efe9db" stroke="#a59c89"/>
  <path d={swept(road)} fill="#85868c" stroke="#85868c"/>
  <path
    d={line_through([stripe.plus(setback(0.25)), stripe.plus(setback(0.75))])}
    stroke="#ffe9a3"
    stroke-width="1.5"
  />
  <path d={swept(edge[2..4])} fill="#c4bca9" stroke="#a59c89"/>
  <path d={swept(edge[3..5])} fill="#e9e2d2" stroke="#a59c89"/>
  <path
    d={swept([edge[4], Point(edge[4].x, level_y(shape.river_level))])}
    fill="#aea591"
    stroke="#8f8673"
  />
  <path class="concrete" d="{line_through(edge)}Z"/>
}

pub view Bedrock() {
  <path
    d={swept([corner(valley_width, 0), corner(valley_width, -rock_rows)])}
    fill="#735c47"
    stroke="#614c3a"
  />
  <rect class="rock" width={units(valley_width)} height={units(rock_rows)}/>
}
