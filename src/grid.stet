// The shape that every bed has. Cells are numbered row by row, from the top left.

pub const width = 11
pub const height = 7
pub const cell_count = width * height

pub type Cell = Int where 0 <= it < cell_count
pub type Column = Int where 0 <= it < width
pub type Row = Int where 0 <= it < height

// The gate is in the middle of the left side, and the lettuce patch is opposite.
pub const gate: Cell = 3 * width
pub const lettuce: Cell = 4 * width - 1

pub fn cell_at(x: Column, y: Row) -> Cell { y * width + x }
pub fn column_of(cell: Cell) -> Column { cell % width }
pub fn row_of(cell: Cell) -> Row { cell / width }

// Whether two cells share a side.
pub spec fn touch(a: Cell, b: Cell) -> Bool {
  (a % width - b % width).abs() + (a / width - b / width).abs() == 1
}

// Returns the cells to the right, above, below and to the left, in that order.
pub fn neighbors(cell: Cell) -> List<Cell> {
  claim every other: Cell { result.has(other) == touch(cell, other) }

  var found = List<Cell>()
  if column_of(cell) < width - 1 { found.push(cell + 1) }
  if row_of(cell) > 0 { found.push(cell - width) }
  if row_of(cell) < height - 1 { found.push(cell + width) }
  if column_of(cell) > 0 { found.push(cell - 1) }
  found
}

expect neighbors(gate) == [34, 22, 44]
expect neighbors(cell_at(10, 0)) == [21, 9]
