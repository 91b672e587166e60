import ../cell { Cell }
import ../point { Point }
import ../tile { Tile }
import ./cells { backward_brick, tiled_cells }

// Expects the page to be scaled by a factor along each axis, and the reported sides to follow it.
fn expect_scaled(before: Cell, after: Cell, along_x: F64, along_y: F64) {
  expect Tile(after).outline == Tile(before).outline
  for (point, length) in [(Point(1, 0), after.a), (Point(0, 1), after.b)] {
    (from, to) = (before.to_page(point), after.to_page(point))
    expect to.x.is_near(from.x * along_x, 1e-12) and to.y.is_near(from.y * along_y, 1e-12)
    expect length.is_near(to.x.hypot(to.y), 1e-12)
  }
}

test "stretching moves places only along the page's y axis" {
  cell = each(tiled_cells())
  stretched = cell.stretched_to(75.0)
  expect (Tile(stretched).width, Tile(stretched).height) == (Tile(cell).width, 75.0)
  expect_scaled(cell, stretched, 1.0, 75.0 / Tile(cell).height)
}

test "scaling a square or hexagonal cell moves places alike both ways" {
  cell = each(tiled_cells().filter(sample => sample.suits(:square) or sample.suits(:hexagonal)))
  factor = 75.0 / Tile(cell).height
  expect_scaled(cell, cell.scaled_to(75.0), factor, factor)
}

test "a stretched hexagonal cell is a half brick that leans the same way" {
  expect Cell(40.0, 40.0, 60.0).stretched_to(70.0) == Cell.brick(40.0, 35.0, 1, over: 2)
  expect Cell(40.0, 40.0, 120.0).stretched_to(40.0) == backward_brick(40.0, 20.0)
  expect backward_brick(40.0, 20.0).degrees.is_near(135.0, 1e-12)
}
