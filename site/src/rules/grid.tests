type Small = Int where -2 <= it <= 5

const block = Block { x: 0, y: 1, z: 2, width: 3, height: 2 }

test "cells touch by a face, and not by an edge" {
  cell = Cell { x: 4, y: 4, z: 4 }
  expect cell.touches(cell.moved(z: -1)) and cell.touches(cell.moved(x: 1))
  expect not cell.touches(cell) and not cell.touches(cell.moved(x: 1, y: -1))
}

test "a block agrees with its list of cells" (x: Small, y: Small, z: Small) {
  cell = Cell { x, y, z }
  cells = block.cells()
  expect cells.size == 6
  expect block.has(cell) == cells.has(cell)
  expect block.touches(cell) == (not cells.has(cell) and cells.any(own => own.touches(cell)))
}

test "blocks are clear of each other if they share no cell" (x: Small, y: Small, z: Small) {
  other = Block { x, y, z, width: 2, height: 1, depth: 2 }
  expect block.is_clear_of(other) == not other.cells().any(cell => block.has(cell))
}
