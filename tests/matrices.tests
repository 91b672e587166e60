// The matrices that do on the page what a transform does in the cell.

import random

import ../cell { Cell }
import ../group { Group }
import ../page { PageMatrix }
import ../pattern { Pattern }
import ../point { Point }
import ../transform { Operation, Transform }
import ./cells {
  Sizes, at_each_turn, cells_of, everyday_cells, plainest_cell, random_angled_cell, staggered_forms,
  suited, turned,
}
import ./samples { Near, at }

test "a glide's matrix is in SVG's order" {
  glide = Transform { operation: Operation { xx: -1, yy: 1, halves_y: 1 }, column: 1 }
  expected = PageMatrix { a: -1.0, b: 0.0, c: 0.0, d: 1.0, e: 32.0, f: 4.0 }
  expect Cell(32.0, 8.0).matrix(glide) == expected
}

fn numbers(m: PageMatrix) -> Text { "{m.a} {m.b} {m.c} {m.d} {m.e} {m.f}" }

test "a quarter turn lays pm's mirror level" {
  cell = Cell(80.0, 60.0).turned()
  expect cell.to_page(Point(1, 0)) == at(0.0, 80.0)
  mirror = Transform { operation: Operation { xx: -1, yy: 1 } }
  expect numbers(cell.matrix(mirror)) == "1 0 0 -1 0 0"
}

test "a diamond's mirror is upright" {
  cell = Cell.diamond(60.0, 100.0)
  expect cell.to_page(Point(1, 0)) == at(30.0, 50.0)
  expect cell.to_page(Point(0, 1)) == at(-30.0, 50.0)
  mirror = Transform { operation: Operation { xy: 1, yx: 1 } }
  expect Pattern(:cm, cell).has(mirror)
  expect numbers(cell.matrix(mirror)) == "-1 0 0 1 0 0"
}

fn expect_follows(cell: Cell, transform: Transform, point: Point) {
  m = cell.matrix(transform)
  (from, to) = (cell.to_page(point), cell.to_page(transform.apply(point)))
  expect (m.a * from.x + m.c * from.y + m.e).is_near(to.x, 1e-9)
  expect (m.b * from.x + m.d * from.y + m.f).is_near(to.y, 1e-9)
}

test "a matrix is rigid, and does what its transform does" (group: Group, near: Near, slide: i8) {
  cell = plainest_cell(group)
  for operation in Pattern(group, cell).operations {
    transform = Transform { operation, column: slide, row: 3 }
    expect_follows(cell, transform, near.point())

    m = cell.matrix(transform)
    sign = if transform.handedness() == :same { 1.0 } else { -1.0 }
    expect (m.a * m.a + m.b * m.b).is_near(1.0, 1e-9)
    expect (m.c * m.c + m.d * m.d).is_near(1.0, 1e-9)
    expect (m.a * m.d - m.b * m.c).is_near(sign, 1e-9)
  }
}

test "a matrix follows a transform that's no symmetry of its cell" (
  operation: Operation,
  near: Near,
) {
  expect_follows(Cell(30.0, 50.0, 70.0), Transform { operation }, near.point())
}

test "turned or not, a matrix follows any transform" (operation: Operation, near: Near, slide: i8) {
  for cell in at_each_turn(everyday_cells()) {
    expect_follows(cell, Transform { operation, column: slide, row: 3 }, near.point())
  }
}

test "the identity's matrix leaves a copy alone in a nearly flat or a tiny cell" {
  cell = each(Cell(5.0, 3.0, 1e-14), Cell(1e-310, 1e-310))
  unmoved = PageMatrix { a: 1.0, b: 0.0, c: 0.0, d: 1.0, e: 0.0, f: 0.0 }
  expect cell.matrix(Transform { operation: Operation { xx: 1, yy: 1 } }) == unmoved
}

fn expect_rigid(pattern: Pattern) {
  for operation in pattern.operations {
    m = pattern.cell.matrix(Transform { operation })
    sign = if operation.handedness() == :same { 1.0 } else { -1.0 }
    expect (m.a * m.a + m.b * m.b - 1.0).abs() < 1e-14
    expect (m.c + sign * m.b).abs() < 1e-14 and (m.d - sign * m.a).abs() < 1e-14
  }
}

test "in any angled cell, a matrix is rigid, and moves the cell's sides as its transform does" (
  seed: u64,
) {
  var rng = random.new(seed)
  for group in Group.all {
    cell = suited(random_angled_cell(edit rng), group)
    pattern = Pattern(group, cell)
    expect_rigid(pattern)
    for operation in pattern.operations {
      m = cell.matrix(Transform { operation })
      for point in [Point(1, 0), Point(0, 1)] {
        (from, to) = (cell.to_page(point), cell.to_page(Transform { operation }.apply(point)))
        expect (m.a * from.x + m.c * from.y + m.e - to.x).abs() < 1e-14 * (cell.a + cell.b)
        expect (m.b * from.x + m.d * from.y + m.f - to.y).abs() < 1e-14 * (cell.a + cell.b)
      }
    }
  }
}

test "in any angled cell that's turned, a matrix is rigid" (seed: u64) {
  var rng = random.new(seed)
  for group in Group.all {
    cell = suited(random_angled_cell(edit rng), group)
    expect_rigid(Pattern(group, turned(cell, 1 + rng.below(3))))
  }
}

test "a matrix is rigid at the ends of what an angled cell accepts" {
  least = 0.0.nextafter(1.0)
  for a in [least, 1.0, F64.max_value()] {
    for b in [least, 1.0, F64.max_value()] {
      for degrees in [least, 1e-300, 70.0, 180.0.nextafter(0.0)] {
        for group in Group.all {
          expect_rigid(Pattern(group, suited(Cell(a, b, degrees), group)))
        }
      }
    }
  }
}

test "a matrix is rigid at the ends of what a staggered cell accepts, turned or not" {
  lengths = [0.0.nextafter(1.0), 0.1, 3.0, F64.max_value()]
  sizes = Sizes { width: each(lengths), height: each(lengths), fraction: each((1, 3), (999, 1000)) }
  for cell in cells_of(staggered_forms(), sizes, times: each(0..4)) {
    for group in Group.all.filter(group => cell.suits(group.lattice)) {
      expect_rigid(Pattern(group, cell))
    }
  }
}
