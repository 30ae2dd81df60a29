expect neighbors(0) == [1, 64]
expect neighbors(65).sorted() == [1, 2, 64, 66, 129, 130]
expect cell_under(vec2(-9, -9)) == 0
expect cell_under(vec2(900, 900)) == cell_count - 1

test "a cell is under its own center" (cell: Cell) { expect cell_under(center(cell)) == cell }

test "a cell's neighbors are just the cells that are one step away" (cell: Cell) {
  around = neighbors(cell)
  for other in 0..cell_count {
    expect around.has(other) == (steps_between(cell, other) == 1)
  }

  expect around.all(other => ((center(other) - center(cell)).length() - 1).abs() < 0.001)
}
