import ../cell { Cell, PageMatrix, PagePoint }
import ../group { Group }
import ../pattern { Pattern }
import ../point { Point }
import ../shape { Shape }
import ../transform { Operation, Transform }
import ./samples { Near }

fn at(x: F64, y: F64) -> PagePoint { PagePoint { x, y } }

fn is_near(a: F64, b: F64) -> Bool { (a - b).abs() < 1e-9 }

// A cell with no more symmetry than the group needs.
fn plainest_cell(group: Group) -> Cell {
  match group.lattice {
    :oblique => Cell(30.0, 50.0, 70.0)
    :rectangular => Cell(30.0, 50.0)
    :rhombic => Cell(40.0, 40.0, 25.0)
    :square => Cell(40.0, 40.0)
    :hexagonal => Cell(40.0, 40.0, 120.0)
  }
}

test "the first side is along x, and the second is turned toward y" {
  expect Cell(30.0, 50.0).to_page(Point(1, 3, over: 2)) == at(15.0, 75.0)
  corner = Cell(2.0, 2.0, 120.0).to_page(Point(0, 1))
  expect is_near(corner.x, -1.0) and is_near(corner.y, 3.0.sqrt())
}

test "a place snaps to the nearest step" {
  expect Cell(30.0, 50.0).snap(at(10.4, -24.0), over: 12) == Point(4, -6, over: 12)
}

test "a point comes back from the page" (group: Group, near: Near) {
  cell = plainest_cell(group)
  expect cell.snap(cell.to_page(near.point()), over: 84_000) == near.point()
}

test "a place that has no point is refused" {
  cell = Cell(1.0, 1.0)
  bad = each(F64.infinity(), 0.0 / 0.0)
  expect cell.snap(at(0.0, bad), over: 12) fails :not_finite
  expect cell.window(at(0.0, 0.0), at(bad, 1.0)) fails :not_finite
  expect cell.snap(at(1e300, 0.0), over: 12) fails :out_of_range
  expect cell.snap(at(1.0, 0.0), over: 0) fails :zero_denominator
}

test "a glide's matrix is in SVG's order" {
  glide = Transform { operation: Operation { xx: -1, yy: 1, halves_y: 1 }, column: 1 }
  expected = PageMatrix { a: -1.0, b: 0.0, c: 0.0, d: 1.0, e: 32.0, f: 4.0 }
  expect Cell(32.0, 8.0).matrix(glide) == expected
}

test "a matrix is rigid, and does what its transform does" (group: Group, near: Near, slide: i8) {
  cell = plainest_cell(group)
  from = cell.to_page(near.point())
  for operation in Pattern(group, cell).operations {
    transform = Transform { operation, column: slide, row: 3 }
    m = cell.matrix(transform)
    to = cell.to_page(transform.apply(near.point()))
    expect is_near(m.a * from.x + m.c * from.y + m.e, to.x)
    expect is_near(m.b * from.x + m.d * from.y + m.f, to.y)
    expect is_near(m.a * m.a + m.b * m.b, 1.0) and is_near(m.c * m.c + m.d * m.d, 1.0)
    expect is_near(m.a * m.d - m.b * m.c, if transform.handedness() == :same { 1.0 } else { -1.0 })
  }
}

test "a window keeps a point on its corner" (group: Group, near: Near, column: Int, row: i32) {
  cell = plainest_cell(group)
  slide = Transform { operation: Operation { xx: 1, yy: 1 }, column: column % 100_000_000_000, row }
  point = slide.apply(near.point())
  place = cell.to_page(point)
  for (width, height) in [(0.0, 0.0), (99.0, 70.0), (-99.0, 70.0), (99.0, -70.0), (-99.0, -70.0)] {
    expect cell.window(place, at(place.x + width, place.y + height)).meets(Shape.dot(point))
  }
}

test "a window leaves out a point that's just outside" (group: Group, near: Near) {
  cell = plainest_cell(group)
  place = cell.to_page(near.point())
  window = cell.window(at(place.x + 0.001, place.y - 50.0), at(place.x + 99.0, place.y + 50.0))
  expect not window.meets(Shape.dot(near.point()))
}
