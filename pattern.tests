// Whether the operation keeps the lengths of the cell's sides and diagonal, by the law of cosines.
fn is_rigid(operation: Operation, cell: Cell) -> Bool {
  [(1, 0), (0, 1), (1, 1)].all(((x, y)) => {
    moved_x = operation.xx * x + operation.xy * y
    moved_y = operation.yx * x + operation.yy * y
    (length(cell, moved_x, moved_y) - length(cell, x, y)).abs() < 1e-9
  })
}

fn length(cell: Cell, x: Int, y: Int) -> F64 {
  (a, b) = (F64(x) * cell.a, F64(y) * cell.b)
  (a * a + b * b + 2.0 * a * b * cell.degrees.to_radians().cos()).sqrt()
}

test "a cell is refused exactly when the group would stretch or skew a copy in it" {
  for group in Group.all {
    for b in [2.0, 2.001, 3.0] {
      for degrees in [45.0, 60.0, 89.999, 90.0, 119.999, 120.0] {
        cell = Cell(2.0, b, degrees)
        pattern = Pattern(group, cell) catch problem {
          expect problem == :unsuitable_cell(group)
          generators = group.generators()
          expect not generators.all(operation => is_rigid(operation, cell))
          expect not generators.all(each => is_rigid(with_second_side_reversed(each), cell))
          continue
        }

        expect pattern.operations.all(operation => is_rigid(operation, cell))
      }
    }
  }
}

test "a refusal says what the group needs" {
  expect Pattern(:p4g, Cell(2.0, 3.0)) fails :unsuitable_cell(:p4g)
  expect "{Problem.unsuitable_cell(:p4g)}" == "p4g needs a cell with equal sides and a right angle"
}

test "p31m has a mirror along the cell's side and p3m1 doesn't, at either angle" {
  cell = Cell(1.0, 1.0, each(60.0, 120.0))
  for group in [Group.p31m, :p3m1] {
    keeping_side = Pattern(group, cell).operations.count(each => each.xx == 1 and each.yx == 0)
    expect keeping_side == if group == :p31m { 2 } else { 1 }
  }
}

test "a pattern has its own glide, but not the mirror beside it" {
  pattern = Pattern(:pg, Cell(2.0, 3.0))
  expect pattern.has(Transform { operation: Operation { xx: -1, yy: 1, halves_y: 1 }, column: 5 })
  expect not pattern.has(Transform { operation: Operation { xx: -1, yy: 1 } })
}
