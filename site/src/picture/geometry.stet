// Points and rectangles, which know nothing of dams. As in any SVG, y runs down.

pub data Point { x: F64, y: F64 }

pub fn Point.new(x: F64, y: F64) -> Point { Point { x, y } }
pub fn Point.plus(self, other: Point) -> Point { Point(@x + other.x, @y + other.y) }

pub fn Point.toward(self, other: Point, share: F64) -> Point {
  Point(@x + (other.x - @x) * share, @y + (other.y - @y) * share)
}

pub fn Point.distance_to(self, other: Point) -> F64 { (other.x - @x).hypot(other.y - @y) }

pub data Area { x: F64, y: F64, width: F64, height: F64 }

// The point that's these shares of the way across and down.
pub fn Area.point_at(self, across: F64, down: F64) -> Point {
  Point(@x + across * @width, @y + down * @height)
}

pub fn Area.middle(self) -> Point { @point_at(0.5, 0.5) }

pub fn Area.plus(self, offset: Point) -> Area {
  Area { ..self, x: @x + offset.x, y: @y + offset.y }
}

pub fn Area.nearest_to(self, point: Point) -> Point {
  Point(point.x.clamp(@x, @x + @width), point.y.clamp(@y, @y + @height))
}

// This is 0 if the point is in the area or on its edge.
pub fn Area.gap_to(self, point: Point) -> F64 {
  across = max(@x - point.x, point.x - (@x + @width))
  down = max(@y - point.y, point.y - (@y + @height))
  max(0.0, max(across, down))
}

// Every point that's a whole number of units across and down, edges included.
pub fn Area.whole_points(self) -> List<Point> {
  var points = List<Point>(), x = @x
  while x <= @x + @width {
    var y = @y
    while y <= @y + @height {
      points.push(Point(x, y))
      y += 1.0
    }

    x += 1.0
  }

  points
}
