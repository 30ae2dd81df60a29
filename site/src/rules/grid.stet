// The sea is a honeycomb of cells, so two lanes can't cross without sharing one. Odd rows sit half
// a cell to the east, and the centers of neighbors are 1.0 apart.
import shading { Vec2, vec2 }

pub const columns = 64
pub const rows = 47
pub const cell_count = columns * rows
pub const row_height: F32 = 0.8660254

pub type Cell = Int where 0 <= it < cell_count

pub fn cell_at(column: Int, row: Int) -> Cell? {
  if 0 <= column < columns and 0 <= row < rows { row * columns + column } else { none }
}

pub fn neighbors(cell: Cell) -> List<Cell> {
  (column, row) = (cell % columns, cell / columns)
  east = column + row % 2
  [
    (column + 1, row),
    (east, row + 1),
    (east - 1, row + 1),
    (column - 1, row),
    (east - 1, row - 1),
    (east, row - 1),
  ].filter_map(((x, y)) => cell_at(x, y))
}

// The fewest steps from one cell to another, if nothing is in the way.
pub fn steps_between(a: Cell, b: Cell) -> Int {
  down = b / columns - a / columns
  across = diagonal(b) - diagonal(a)
  max(max(down.abs(), across.abs()), (down + across).abs())
}

// Numbers the lines of cells that run to the southeast.
fn diagonal(cell: Cell) -> Int { cell % columns - cell / columns / 2 }

pub fn center(cell: Cell) -> Vec2 {
  row = cell / columns
  vec2(F32(cell % columns) + F32(row % 2) * 0.5, F32(row) * row_height)
}

// The cell under a point. A point that's off the chart gets a cell on its border.
pub fn cell_under(point: Vec2) -> Cell {
  row = (point.y / row_height).round().to_int_clamped(0, rows - 1)
  row * columns + (point.x - F32(row % 2) * 0.5).round().to_int_clamped(0, columns - 1)
}
