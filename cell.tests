test "a side has to have a finite length" {
  side = each(0.0, -1.0, F64.infinity(), 0.0 / 0.0)
  expect Cell(side, 1.0) fails :impossible_cell
  expect Cell(1.0, side) fails :impossible_cell
}

test "a flat cell is refused" {
  expect Cell(1.0, 1.0, each(0.0, 180.0, -90.0, 270.0, 0.0 / 0.0)) fails :impossible_cell
}
