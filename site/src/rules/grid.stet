// The dam is cut into cells. x runs downstream, y runs up from the bedrock, and z counts the slices
// from front to back.

pub const cell_centimeters = 200

// No dam is near a thousand cells across, and with a bound, no sum in a claim can overflow.
pub type Cells = Int where -1000 <= it <= 1000

pub data Cell { x: Cells, y: Cells, z: Cells }

// Two cells touch if they share a face. An edge or a corner isn't enough for water to pass.
pub fn Cell.touches(self, other: Cell) -> Bool {
  claim result == is_one_step(other.x - @x, other.y - @y, other.z - @z)

  (@x - other.x).abs() + (@y - other.y).abs() + (@z - other.z).abs() == 1
}

spec fn is_one_step(x: Int, y: Int, z: Int) -> Bool {
  ((x == 1 or x == -1) and y == 0 and z == 0)
    or (x == 0 and (y == 1 or y == -1) and z == 0)
    or (x == 0 and y == 0 and (z == 1 or z == -1))
}

pub fn Cell.moved(self, x: Int = 0, y: Int = 0, z: Int = 0) -> Cell {
  Cell { x: @x + x, y: @y + y, z: @z + z }
}

// A block of cells, given by its corner that's furthest upstream, lowest and nearest the front.
pub data Block { x: Cells, y: Cells, z: Cells, width: Cells, height: Cells, depth: Cells = 1 }

pub fn Block.has(self, cell: Cell) -> Bool {
  @x <= cell.x < @x + @width and @y <= cell.y < @y + @height and @z <= cell.z < @z + @depth
}

pub fn Block.is_empty(self) -> Bool { @width <= 0 or @height <= 0 or @depth <= 0 }

pub fn Block.top_row(self) -> Int { @y + @height - 1 }

// Whether the cell is just outside the block, and shares a face with it.
pub fn Block.touches(self, cell: Cell) -> Bool {
  // That's one step from the block's nearest cell.
  claim if @width > 0 and @height > 0 and @depth > 0 {
    result == is_one_step(
      cell.x - min(max(cell.x, @x), @x + @width - 1),
      cell.y - min(max(cell.y, @y), @y + @height - 1),
      cell.z - min(max(cell.z, @z), @z + @depth - 1),
    )
  }

  gap(cell.x, @x, @width) + gap(cell.y, @y, @height) + gap(cell.z, @z, @depth) == 1
}

fn gap(at: Int, start: Int, size: Int) -> Int { max(0, max(start - at, at - (start + size - 1))) }

// The block with a wall of one cell round it, within its own slices.
pub fn Block.with_walls(self) -> Block {
  Block { ..self, x: @x - 1, y: @y - 1, width: @width + 2, height: @height + 2 }
}

pub fn Block.cells(self) -> List<Cell> {
  claim every cell: Cell { result.has(cell) == @has(cell) }

  var cells = List<Cell>()
  for z in @z..@z + @depth {
    invariant @is_listed_up_to(cells, z, @y, @x)

    for y in @y..@y + @height {
      for x in @x..@x + @width { cells.push(Cell { x, y, z }) }
    }
  }

  cells
}

spec fn Block.is_listed_up_to(self, cells: [Cell], z: Int, y: Int, x: Int) -> Bool {
  every cell: Cell {
    cells.has(cell)
      == (@has(cell)
        and (cell.z < z or (cell.z == z and (cell.y < y or (cell.y == y and cell.x < x)))))
  }
}

pub fn Block.is_clear_of(self, other: Block) -> Bool {
  claim if result {
    every cell: Cell { not (@has(cell) and other.has(cell)) }
  }

  claim if not (result or @is_empty() or other.is_empty()) {
    any cell: Cell { @has(cell) and other.has(cell) }
  }

  spec corner = Cell { x: max(@x, other.x), y: max(@y, other.y), z: max(@z, other.z) }
  prove if @has(corner) and other.has(corner) {
    any cell: Cell { @has(cell) and other.has(cell) }
  }

  are_apart(@x, @width, other.x, other.width)
    or are_apart(@y, @height, other.y, other.height)
    or are_apart(@z, @depth, other.z, other.depth)
}

fn are_apart(start: Int, size: Int, other_start: Int, other_size: Int) -> Bool {
  start + size <= other_start or other_start + other_size <= start
}
