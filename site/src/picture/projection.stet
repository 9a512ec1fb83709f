// Where things are drawn. Each slice is drawn flat, a little above and to the right of the one in
// front. The origin is the foot of the lake in the front slice, and y runs down, as in any SVG.
import ../rules/grid { Block, Cell, cell_centimeters }
import ./geometry { Area, Point }

pub const cell_size = 20.0

pub const whole_picture = Area { x: -30.0, y: -790.0, width: 1380.0, height: 880.0 }

// How far something moves in the picture when it goes back by this many slices.
pub fn setback(slices: F64) -> Point { Point(34.0 * slices, -20.0 * slices) }

pub fn units(cells: Int) -> F64 { F64(cells) * cell_size }

// These five give places within a slice.
pub fn corner(x: Int, y: Int) -> Point { Point(units(x), -units(y)) }

pub fn center(cell: Cell) -> Point {
  corner(cell.x, cell.y).toward(corner(cell.x + 1, cell.y + 1), 0.5)
}

pub fn top_left(block: Block) -> Point { corner(block.x, block.y + block.height) }

pub fn area_of(block: Block) -> Area {
  start = top_left(block)
  Area { x: start.x, y: start.y, width: units(block.width), height: units(block.height) }
}

pub fn level_y(centimeters: Int) -> F64 { -F64(centimeters) * cell_size / F64(cell_centimeters) }

pub fn move_to(point: Point) -> Text { "translate({pair(point)})" }

pub fn line_through(points: [Point]) -> Text { "M{points.map(pair).join("L")}" }

// The surface that a line sweeps out as it goes back through one slice.
pub fn swept(points: [Point]) -> Text {
  "{line_through(points + points.reversed().map(point => point.plus(setback(1.0))))}Z"
}

pub fn pair(point: Point) -> Text { "{point.x.to_fixed(1)} {point.y.to_fixed(1)}" }
