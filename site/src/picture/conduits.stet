// Pipes, cables and passages, as they look in one slice.
import ../build/dam { Dam }
import ../build/shape { Shape }
import ../rules/catalog { Medium }
import ../rules/trouble { Flow }
import ./course { Run }
import ./figures { Person }
import ./geometry { Point }
import ./pools { Flight }
import ./projection { line_through, move_to, setback, swept, units }
import ./props { drained }

data Pen { width: F64, color: Literal, flecks: Literal }

table pen_for(medium: Medium) -> Pen {
  :penstock                             => Pen { width: 26.0, color: "#3f9bd3", flecks: "#c8ecfb" }
  :inlet or :tailrace or :fish_entrance => Pen { width: 17.0, color: "#56b0df", flecks: "#e2f6fe" }
  :water_pipe                           => Pen { width: 5.0, color: "#35a7e6", flecks: "#e2f6fe" }
  :drain                                => Pen { width: 5.0, color: "#7f8f4f", flecks: "#cdd8a0" }
  :fish_slide                           => Pen { width: 9.0, color: "#f4a6b4", flecks: "white" }
  :shaft                                => Pen { width: 10.0, color: "#9aa5b1", flecks: "#e8edf2" }
  :cable                                => Pen { width: 6.0, color: "#d9622b", flecks: "#ffe066" }
  else                                  => Pen { width: 2.2, color: "#f2b01e", flecks: "#fff6cf" }
}

// A lit conduit has its system's colors. A drain has its own, or it would pass for drinking water.
pub fn glow_of(medium: Medium) -> Literal {
  if medium == :drain { "#a4b356" } else { medium.system.glow }
}

// This stands for the glow on paper, in a thumbnail or a caption.
pub fn color_of(medium: Medium) -> Literal {
  if medium == :drain { pen_for(medium).color } else { medium.system.color }
}

pub view ConduitRun(dam: Dam, medium: Medium, run: Run, flow: Flow = :moving) {
  // A thin wire is as easy to tap as the whole cell that it runs in.
  <path class="reach" d={run.line()}/>
  for i, hole in run.holes key i {
    <circle cx={hole.point.x} cy={hole.point.y} r="10" fill="transparent" stroke="none"/>
  }
  match medium {
    :passage => <Gallery run={run}/>
    :ladder => <Flight dam={dam} run={run}/>
    :power_line => <PowerLine
      from={run.points[0]}
      to={run.points[run.points.size - 1]}
      is_dead={flow == :empty}
    />
    :spillway => <Spillway shape={dam.shape} line={run.points} is_dry={flow == :empty}/>
    else => <Pipe run={run} pen={pen_for(medium)} flow={flow}/>
  }
}

// Where a pipe goes back there's a dark hole, and where it came from the front there's a cut end.
view Pipe(run: Run, pen: Pen, flow: Flow) {
  line = line_through(run.points)
  color = if flow == :empty { drained } else { pen.color }

  for i, hole in run.holes key i {
    <circle
      cx={hole.point.x}
      cy={hole.point.y}
      r={pen.width / 2.0 + 3.0}
      fill={if hole.leads_back { "#4a4038" } else { "#fffaf0" }}
    />
  }
  <g fill="none" stroke-linecap="butt">
    <path d={line} stroke-width={pen.width * 1.1 + 1.0}/>
    <path d={line} stroke-width={pen.width} stroke={color}/>
    if flow == :moving {
      <path class="flecks" d={line} stroke-width={pen.width.sqrt() * 0.7} stroke={pen.flecks}/>
    }
  </g>
  for i, hole in run.holes key i {
    <circle
      cx={hole.point.x}
      cy={hole.point.y}
      r={pen.width / 2.0 + 1.0}
      fill={color}
      stroke="none"
    />
  }
}

const gallery_color: Literal = "#e3f0c8"

view Gallery(run: Run) {
  <Tunnel run={run} color="#3a322b" width={20.0}/>
  <Tunnel run={run} color={gallery_color} width={17.5}/>
  for i, hole in run.holes key i {
    <g transform={move_to(hole.point)}>
      if hole.leads_back {
        <path d="M-5.5 8.5V-2a5.5 5.5 0 0 1 11 0V8.5Z" fill="#4b5d43"/>
      } else {
        <path d="M-5.5 8.5V-2a5.5 5.5 0 0 1 11 0V8.5" fill="#fffdf2" stroke-dasharray="2 2"/>
      }
    </g>
  }
  for i in 1..run.points.size { <Fittings from={run.points[i - 1]} to={run.points[i]}/> }
}

view Tunnel(run: Run, color: Literal, width: F64) {
  <g stroke={color} stroke-width={width} fill="none" stroke-linejoin="miter">
    <path d={line_through(run.points)} stroke-linecap="butt"/>
    <path
      d={run.holes.map(hole => line_through([hole.point, hole.point])).join("")}
      stroke-linecap="square"
    />
  </g>
}

// An upright stretch has rungs, and a long level one has someone walking in it.
view Fittings(from: Point, to: Point) {
  if from.x == to.x {
    (top, bottom) = (min(from.y, to.y) + 2.0, max(from.y, to.y) + 8.0)
    <path d="M{from.x - 4.0} {top}V{bottom}m8 0V{top}" stroke="#8a6a3c" stroke-width="1.2"/>
    <path
      d="M{from.x} {top}V{bottom}"
      stroke="#8a6a3c"
      stroke-width="8"
      stroke-dasharray="1 3.5"
      stroke-linecap="butt"
    />
  } else if (to.x - from.x).abs() >= 50.0 {
    <g transform={move_to(from.toward(to, 0.5))}>
      <g class="strolling" style.animation-delay="{from.y - from.x / 7.0}s">
        <Person x={0.0} y={8.5} size={0.56}/>
      </g>
    </g>
  }
}

// In the open, the spillway is as wide as its slice.
view Spillway(shape: Shape, line: [Point], is_dry: Bool) {
  points = line.filter(point => point.x >= units(shape.shoulder + 2))

  <path
    d={swept([points[0].plus(Point(-20.0, -20.0)), points[0].plus(Point(6.0, 6.0))])}
    fill="#4a4038"
  />
  if is_dry {
    <DryChute line={line} points={points} lip_x={units(shape.toe)}/>
  } else {
    <Torrent line={line} points={points}/>
  }
}

// The chute runs level to the lip of the deck. Beyond that there's only falling water.
fn up_to_lip(line: [Point], lip_x: F64) -> List<Point> {
  chute = line.filter(point => point.x < lip_x)
  chute + [Point(lip_x, chute[chute.size - 1].y)]
}

view DryChute(line: [Point], points: [Point], lip_x: F64) {
  side = line_through(up_to_lip(line, lip_x))

  <path d={swept(up_to_lip(points, lip_x))} fill={drained} stroke="#8f8673"/>
  <g fill="none" stroke-linecap="butt">
    <path d={side} stroke-width="20"/>
    <path d={side} stroke-width="18" stroke={drained}/>
  </g>
}

view Torrent(line: [Point], points: [Point]) {
  <path d={swept(points)} fill="#8fd3ef" stroke="#4c9cc7"/>
  for i, share in [0.35, 0.6, 0.85] key i {
    <path
      class="flecks"
      style.animation-delay="{-share}s"
      transform={move_to(setback(share))}
      d={line_through(points)}
      fill="none"
      stroke="white"
      stroke-width="2.5"
    />
  }
  <path
    d={line_through(line)}
    fill="none"
    stroke="#62b9e3"
    stroke-width="18"
    stroke-linecap="butt"
  />
  <path class="flecks" d={line_through(line)} fill="none" stroke="white" stroke-width="2.5"/>
  <path
    transform={move_to(line[line.size - 1])}
    d="M-20 9a8 8 0 0 1 7-12 10 10 0 0 1 17-6 10 10 0 0 1 16-8 10 10 0 0 1 19-2 8 8 0 0 1 6 13L18 9Z"
    fill="white"
    stroke="#b5e0f2"
  />
}

view PowerLine(from: Point, to: Point, is_dead: Bool) {
  span = to.x - from.x

  for i, sag in [0.0, 9.0, 18.0] key i {
    line = "M{from.x} {from.y}q{span / 2.0} {sag} {span} 0"
    <path d={line} fill="none" stroke-width={if is_dead { 3.0 } else { 1.2 }}/>
    if is_dead {
      <path d={line} fill="none" stroke-width="2.2" stroke={drained}/>
    }
  }
}
