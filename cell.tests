test "a side has to have a finite length" {
  side = each(0.0, -1.0, F64.infinity(), 0.0 / 0.0)
  expect Cell(side, 1.0) fails :impossible_cell
  expect Cell(1.0, side) fails :impossible_cell
}

test "a flat cell is refused" {
  expect Cell(1.0, 1.0, each(0.0, 180.0, -90.0, 270.0, 0.0 / 0.0)) fails :impossible_cell
}

fn staggered(is_drop: Bool, width: F64, height: F64, numerator: Int, over: Int) -> Cell {
  if is_drop {
    Cell.drop(width, height, numerator, over)
  } else {
    Cell.brick(width, height, numerator, over)
  }
}

test "a width and a height have to be finite and above 0" {
  bad = each(0.0, -1.0, F64.infinity(), 0.0 / 0.0)
  (is_drop, numerator) = (each(true, false), each(0, 1))
  expect staggered(is_drop, bad, 1.0, numerator, 2) fails :impossible_width
  expect staggered(is_drop, 1.0, bad, numerator, 2) fails :impossible_height
  expect Cell.diamond(bad, 1.0) fails :impossible_width
  expect Cell.diamond(1.0, bad) fails :impossible_height
}

test "a fraction has to be from 0 to below 1, with a denominator of at most 1,000" {
  is_drop = each(true, false)
  (least, most) = (Int.min_value(), Int.max_value())
  expect staggered(is_drop, 1.0, 1.0, each(0, 1), 0) fails :fraction_over_zero
  for (numerator, over) in [(-1, 2), (1, -2), (1, 1), (3, 2), (least, least), (least, -1)] {
    expect staggered(is_drop, 1.0, 1.0, numerator, over) fails :fraction_out_of_range
  }

  for (numerator, over) in [(1, 1001), (2, 2002), (-1, least), (most - 1, most)] {
    expect staggered(is_drop, 1.0, 1.0, numerator, over) fails :fraction_too_fine
  }
}

test "a cell with several faults is refused for the first" {
  is_drop = each(true, false)
  expect staggered(is_drop, 0.0, 0.0, 1, 0) fails :impossible_width
  expect staggered(is_drop, 60.0, 0.0, 1, 0) fails :impossible_height
}

test "a fraction is judged by its value" {
  is_drop = each(true, false)
  for (numerator, over) in [(2, 4), (-1, -2), (Int.min_value() / 2, Int.min_value())] {
    expect staggered(is_drop, 60.0, 80.0, numerator, over) == staggered(is_drop, 60.0, 80.0, 1, 2)
  }

  expect staggered(is_drop, 60.0, 80.0, 2, 2000) == staggered(is_drop, 60.0, 80.0, 1, 1000)
  expect staggered(is_drop, 60.0, 80.0, 0, each(1, -7, 5000, Int.min_value())) == Cell(60.0, 80.0)
}

fn lattices(cell: Cell) -> List<Lattice> { Lattice.all.filter(lattice => cell.suits(lattice)) }

test "a drop or a brick suits only p1 and p2, whatever it measures" {
  rhombus = Cell.drop(4.0, 5.0, 3, over: 5)
  expect rhombus.a == rhombus.b and lattices(rhombus) == [:oblique]
  upright = Cell.brick(1.0, 1e20, 1, over: 2)
  expect upright.degrees == 90.0 and lattices(upright) == [:oblique]
}

fn expect_measures(cell: Cell, a: F64, b: F64, degrees: F64) {
  for (found, expected) in [(cell.a, a), (cell.b, b), (cell.degrees, degrees)] {
    expect (found - expected).abs() <= 1e-15 * expected
  }
}

test "a drop and a brick report their sides and angle, in any unit" {
  unit = each(1e-300, 1.0, 1e300)
  expect_measures(
    Cell.drop(4.0 * unit, 9.0 * unit, 1, 3),
    5.0 * unit,
    9.0 * unit,
    53.13010235415598,
  )
  expect_measures(
    Cell.brick(6.0 * unit, 3.0 * unit, 2, 3),
    6.0 * unit,
    5.0 * unit,
    36.86989764584402,
  )
}

test "a diamond is a square only if its width is exactly its height, and is never hexagonal" {
  square = lattices(Cell(50.0, 50.0))
  expect lattices(Cell.diamond(50.0, 50.0)) == square
  expect lattices(Cell.brick(50.0, 50.0, 0, over: 1)) == square
  height = each(2.0, 1.0000000000000002, 3.0.sqrt(), 3.0.sqrt().nextafter(2.0), 1.0 / 3.0.sqrt())
  expect lattices(Cell.diamond(1.0, height)) == [:oblique, :rhombic]
}

test "a diamond reports its sides and angle, in any unit" {
  unit = each(0.0.nextafter(1.0), 1.0, 2e307)
  expect_measures(Cell.diamond(6.0 * unit, 8.0 * unit), 5.0 * unit, 5.0 * unit, 73.73979529168804)
  expect_measures(Cell.diamond(unit, unit), 0.5.sqrt() * unit, 0.5.sqrt() * unit, 90.0)
}
