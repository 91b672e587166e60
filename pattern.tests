import ./tests/samples { pattern_of }

// Whether the operation keeps the lengths of the cell's sides and diagonal, by the law of cosines.
fn is_rigid(operation: Operation, cell: Cell) -> Bool {
  [(1, 0), (0, 1), (1, 1)].all(((x, y)) => {
    moved_x = operation.xx * x + operation.xy * y
    moved_y = operation.yx * x + operation.yy * y
    (length(cell, moved_x, moved_y) - length(cell, x, y)).abs() < 1e-9
  })
}

fn length(cell: Cell, x: Int, y: Int) -> F64 {
  (a, b) = (F64(x) * cell.a, F64(y) * cell.b)
  (a * a + b * b + 2.0 * a * b * cell.degrees.to_radians().cos()).sqrt()
}

test "a cell is refused exactly when the group would stretch or skew a copy in it" {
  for group in Group.all {
    for b in [1.0, 1.999, 2.0, 2.001, 3.0] {
      for degrees in [
        45.0, 59.999, 60.0, 60.001, 89.999, 90.0, 90.001, 119.999, 120.0, 120.001, 150.0,
      ] {
        cell = Cell(2.0, b, degrees)
        pattern = Pattern(group, cell) catch problem {
          expect problem == :unsuitable_cell(group)
          generators = group.generators()
          expect not generators.all(operation => is_rigid(operation, cell))
          expect not generators.all(each => is_rigid(with_second_side_reversed(each), cell))
          continue
        }

        expect pattern.operations.all(operation => is_rigid(operation, cell))
      }
    }
  }
}

// Returns the float that's next above or below a positive one.
fn nudged(number: F64, is_up: Bool) -> F64 {
  F64.from_bits(if is_up { number.bits() + 1 } else { number.bits() - 1 })
}

test "sides that have to be equal can't differ by the least amount" {
  (group, degrees) = each((Group.cm, 70.0), (Group.p4, 90.0), (Group.p3, 60.0), (Group.p6, 120.0))
  side = each(1e-300, 2.0, 1e300)
  expect Pattern(group, Cell(side, side, degrees)) succeeds
  expect Pattern(
    group,
    Cell(side, nudged(side, each(true, false)), degrees),
  ) fails :unsuitable_cell(_)
}

test "an angle can't be off by the least amount" {
  (group, degrees) = each((Group.pm, 90.0), (Group.p4, 90.0), (Group.p3, 60.0), (Group.p6, 120.0))
  expect Pattern(group, Cell(2.0, 2.0, nudged(degrees, each(true, false)))) fails :unsuitable_cell(
    _
  )
}

test "a group is matched with a staggered cell's exact shape" {
  expect Pattern(:p4m, Cell.diamond(50.0, 50.0)) succeeds
  expect Pattern(:p4m, Cell.brick(50.0, 50.0, 0, over: 1)) succeeds
  expect Pattern(:p4m, Cell.diamond(1.0, 1.0000000000000002)) fails :unsuitable_cell(:p4m)
  expect Pattern(:cm, Cell.drop(4.0, 5.0, 3, over: 5)) fails :unsuitable_cell(:cm)
  expect Pattern(:pm, Cell.drop(60.0, 80.0, 1, over: 2)) fails :unsuitable_cell(:pm)
}

test "p31m has a mirror along the cell's side and p3m1 doesn't, at either angle" {
  cell = Cell(1.0, 1.0, each(60.0, 120.0))
  for group in [Group.p31m, :p3m1] {
    keeping_side = Pattern(group, cell).operations.count(each => each.xx == 1 and each.yx == 0)
    expect keeping_side == if group == :p31m { 2 } else { 1 }
  }
}

test "a pattern has its own glide, but not the mirror beside it" {
  pattern = Pattern(:pg, Cell(2.0, 3.0))
  expect pattern.has(Transform { operation: Operation { xx: -1, yy: 1, halves_y: 1 }, column: 5 })
  expect not pattern.has(Transform { operation: Operation { xx: -1, yy: 1 } })
}

// Returns the group's signature in Conway's notation, leaving out its o and x and any second *.
// That's the order of each kind of center that's on no mirror, then a * if there are mirrors, and
// then the order of each kind of center that's on one. Twelfths of a cell include every center.
fn signature(pattern: Pattern) -> Text {
  var off_mirrors = List<Int>(), on_mirrors = List<Int>(), has_mirrors = false
  for n in 0..144 {
    point = Point(n % 12, n / 12, over: 12)
    if pattern.fold(point) != point { continue }

    fixing = pattern.operations.filter(operation => operation.image(point) == point)
    order = fixing.count(operation => operation.handedness() == :same)
    is_on_mirror = order < fixing.size
    if is_on_mirror { has_mirrors = true }
    if order > 1 and is_on_mirror { on_mirrors.push(order) }
    if order > 1 and not is_on_mirror { off_mirrors.push(order) }
  }

  digits(off_mirrors) + (if has_mirrors { "*" } else { "" }) + digits(on_mirrors)
}

fn digits(orders: [Int]) -> Text { orders.sorted().reversed().map(order => "{order}").join("") }

table expected_signature(group: Group) -> Str {
  :p1 or :pg => ""
  :pm or :cm => "*"
  :p2        => "2222"
  :pmm       => "*2222"
  :pmg       => "22*"
  :pgg       => "22"
  :cmm       => "2*22"
  :p4        => "442"
  :p4m       => "*442"
  :p4g       => "4*2"
  :p3        => "333"
  :p3m1      => "*333"
  :p31m      => "3*3"
  :p6        => "632"
  :p6m       => "*632"
}

test "each pattern has the centers and mirrors that its name stands for" {
  group = each(Group.all)
  expect signature(pattern_of(group, each(false, true))) == expected_signature(group)
}

test "a pattern has its group's operations, with the second side reversed at 60 degrees" {
  group = each(Group.all)
  operations = generate(group.generators())
  expect pattern_of(group).operations == operations
  if group.lattice != :hexagonal { return }

  flip = Operation { xx: 1, yy: -1 }
  flipped = operations.filter_map(operation => flip.then(operation)?.then(flip))
  expect Set.of(pattern_of(group, is_acute: true).operations) == Set.of(flipped)
}
