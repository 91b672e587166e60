import random

import ../cell { Cell }
import ../group { Group }
import ../page { PageMatrix, PagePoint }
import ../pattern { Pattern }
import ../point { Point }
import ../shape { Shape }
import ../transform { Operation, Transform }
import ./cells {
  Sizes, cells_of, everyday_cells, extreme_sizes, plainest_cell, random_angled_cell,
  staggered_forms, suited, turned,
}
import ./samples { Near }

fn at(x: F64, y: F64) -> PagePoint { PagePoint { x, y } }

fn is_near(a: F64, b: F64) -> Bool { (a - b).abs() < 1e-9 }

test "the first side is along x, and the second is turned toward y" {
  expect Cell(30.0, 50.0).to_page(Point(1, 3, over: 2)) == at(15.0, 75.0)
  corner = Cell(2.0, 2.0, 120.0).to_page(Point(0, 1))
  expect is_near(corner.x, -1.0) and is_near(corner.y, 3.0.sqrt())
}

test "a place snaps to the nearest step" {
  expect Cell(30.0, 50.0).snap(at(10.4, -24.0), over: 12) == Point(4, -6, over: 12)
}

test "a point comes back from the page" (group: Group, near: Near) {
  cell = plainest_cell(group)
  expect cell.snap(cell.to_page(near.point()), over: 84_000) == near.point()
}

test "a place that has no point is refused" {
  cell = Cell(1.0, 1.0)
  bad = each(F64.infinity(), 0.0 / 0.0)
  expect cell.snap(at(0.0, bad), over: 12) fails :not_finite
  expect cell.snap(at(bad, 0.0), over: 12) fails :not_finite
  expect cell.window(at(0.0, 0.0), at(bad, 1.0)) fails :not_finite
  expect cell.window(at(0.0, 0.0), at(1.0, bad)) fails :not_finite
  expect cell.window(at(bad, 0.0), at(1.0, 1.0)) fails :not_finite
  expect cell.window(at(0.0, bad), at(1.0, 1.0)) fails :not_finite
  expect cell.snap(at(1e300, 0.0), over: 12) fails :out_of_range
  expect cell.snap(at(1.0, 0.0), over: 0) fails :zero_denominator
}

test "a glide's matrix is in SVG's order" {
  glide = Transform { operation: Operation { xx: -1, yy: 1, halves_y: 1 }, column: 1 }
  expected = PageMatrix { a: -1.0, b: 0.0, c: 0.0, d: 1.0, e: 32.0, f: 4.0 }
  expect Cell(32.0, 8.0).matrix(glide) == expected
}

test "a matrix is rigid, and does what its transform does" (group: Group, near: Near, slide: i8) {
  cell = plainest_cell(group)
  from = cell.to_page(near.point())
  for operation in Pattern(group, cell).operations {
    transform = Transform { operation, column: slide, row: 3 }
    m = cell.matrix(transform)
    to = cell.to_page(transform.apply(near.point()))
    expect is_near(m.a * from.x + m.c * from.y + m.e, to.x)
    expect is_near(m.b * from.x + m.d * from.y + m.f, to.y)
    expect is_near(m.a * m.a + m.b * m.b, 1.0) and is_near(m.c * m.c + m.d * m.d, 1.0)
    expect is_near(m.a * m.d - m.b * m.c, if transform.handedness() == :same { 1.0 } else { -1.0 })
  }
}

fn expect_kept_on_corners(cell: Cell, near: Near, column: Int, row: Int) {
  slide = Transform { operation: Operation { xx: 1, yy: 1 }, column: column % 100_000_000_000, row }
  point = slide.apply(near.point())
  place = cell.to_page(point)
  for (width, height) in [(0.0, 0.0), (99.0, 70.0), (-99.0, 70.0), (99.0, -70.0), (-99.0, -70.0)] {
    expect cell.window(place, at(place.x + width, place.y + height)).meets(Shape.dot(point))
  }
}

test "a window keeps a point on its corner" (group: Group, near: Near, column: Int, row: i32) {
  expect_kept_on_corners(plainest_cell(group), near, column, row)
}

test "so does one in a long, tall or nearly flat cell" (near: Near, column: Int, row: Int) {
  for (a, b) in [(1.0, 1.0), (1000.0, 1.0), (1.0, 1000.0)] {
    for degrees in [0.01, 45.0, 90.0, 179.99] {
      expect_kept_on_corners(Cell(a, b, degrees), near, 0, 0)
      expect_kept_on_corners(Cell(a, b, degrees), near, column % 100_000_000, row % 100_000_000)
    }
  }
}

// Far along the short diagonal, large columns and rows cancel to a small place on the page.
test "so does one far along a flat cell's short diagonal" (near: Near, seed: u64) {
  var rng = random.new(seed)
  row = rng.below(100_000_000_000)
  expect_kept_on_corners(Cell(1.0, 1.0, 0.01), near, -row, row)
  expect_kept_on_corners(Cell(1.0, 1.0, 179.99), near, row, row)
}

test "a window is at most two millionths of the cell's sides too large, on each side" (
  group: Group,
) {
  cell = plainest_cell(group)
  slack = 2e-6 * (cell.a + cell.b)
  window = cell.window(at(-7.3, 11.1), at(92.9, 60.7))
  for place in window.points.map(corner => cell.to_page(corner)) {
    expect -7.3 - slack < place.x < -7.3 or 92.9 < place.x < 92.9 + slack
    expect 11.1 - slack < place.y < 11.1 or 60.7 < place.y < 60.7 + slack
  }
}

test "a window leaves out a point that's just outside" (group: Group, near: Near) {
  cell = plainest_cell(group)
  place = cell.to_page(near.point())
  window = cell.window(at(place.x + 0.001, place.y - 50.0), at(place.x + 99.0, place.y + 50.0))
  expect not window.meets(Shape.dot(near.point()))
}

// Counts the copies of a dot at the origin that a viewport gets.
fn dots_in_view(cell: Cell, corner: PagePoint, opposite: PagePoint) -> Int {
  Pattern(:p1, cell).copies(Shape.dot(Point(0, 0)), cell.window(corner, opposite)).size
}

test "nine rows of a very long cell have nine copies, and so do nine columns of a very tall one" {
  expect dots_in_view(Cell(1e9, 1.0), at(-0.5, 0.5), at(0.5, 9.5)) == 9
  expect dots_in_view(Cell(1.0, 1e9), at(0.5, -0.5), at(9.5, 0.5)) == 9
}

test "a window keeps a distant point when the cell is tiny" {
  cell = Cell(1e-200, 1e-200)
  point = Point(700_000_000_001, 1, over: 7)
  expect cell.window(cell.to_page(point), cell.to_page(point)).meets(Shape.dot(point))
}

test "a huge cell has a window" {
  side = each(1e200, 1e308)
  expect dots_in_view(Cell(side, side), at(0.5 * side, 0.5 * side), at(1.5 * side, 1.5 * side)) == 1
}

// A point that may be a hundred billion cells out.
fn random_point(edit rng: random.Rng) -> Point {
  far = 7 * 10.pow(rng.below(12))
  Point(rng.below(2 * far) - far, rng.below(2 * far) - far, over: 7)
}

// The height of a row. It doesn't come from the package, and it's accurate in a flat cell too.
fn row_height(cell: Cell) -> F64 {
  acute = if cell.degrees > 90.0 { 180.0 - cell.degrees } else { cell.degrees }
  cell.b * acute.to_radians().sin()
}

// Returns the far corner of a viewport that's up to ten columns wide and ten rows high.
fn random_opposite(edit rng: random.Rng, cell: Cell, corner: PagePoint) -> PagePoint {
  at(
    corner.x + F64(rng.below(21) - 10) * cell.a,
    corner.y + F64(rng.below(21) - 10) * row_height(cell),
  )
}

test "in any cell, a window keeps a point on its corner" (seed: u64) {
  var rng = random.new(seed)
  for _ in 0..50 {
    cell = random_angled_cell(edit rng)
    point = random_point(edit rng)
    place = cell.to_page(point)
    for corner in [place, at(place.x, F64(point.y) / F64(point.denominator()) * row_height(cell))] {
      expect cell.window(corner, random_opposite(edit rng, cell, corner)).meets(Shape.dot(point))
    }
  }
}

test "in any cell, a window adds at most two millionths of a column or a row" (seed: u64) {
  var rng = random.new(seed)
  for _ in 0..50 {
    cell = random_angled_cell(edit rng)
    point = random_point(edit rng)
    corner = cell.to_page(point)
    opposite = random_opposite(edit rng, cell, corner)

    // Far from the origin, floats only have about fourteen digits to spare.
    rows = F64(point.y.abs()) / F64(point.denominator()) + 11.0
    lean = cell.b * cell.degrees.to_radians().cos().abs()
    slack_x = 2e-6 * cell.a + 1e-14 * (corner.x.abs() + rows * lean)
    slack_y = (2e-6 + 1e-14 * rows) * row_height(cell)
    for place in cell.window(corner, opposite).points.map(each => cell.to_page(each)) {
      expect min((place.x - corner.x).abs(), (place.x - opposite.x).abs()) <= slack_x
      expect min((place.y - corner.y).abs(), (place.y - opposite.y).abs()) <= slack_y
    }
  }
}

test "the identity's matrix leaves a copy alone in a nearly flat or a tiny cell" {
  cell = each(Cell(5.0, 3.0, 1e-14), Cell(1e-310, 1e-310))
  unmoved = PageMatrix { a: 1.0, b: 0.0, c: 0.0, d: 1.0, e: 0.0, f: 0.0 }
  expect cell.matrix(Transform { operation: Operation { xx: 1, yy: 1 } }) == unmoved
}

fn expect_rigid(pattern: Pattern) {
  for operation in pattern.operations {
    m = pattern.cell.matrix(Transform { operation })
    sign = if operation.handedness() == :same { 1.0 } else { -1.0 }
    expect (m.a * m.a + m.b * m.b - 1.0).abs() < 1e-14
    expect (m.c + sign * m.b).abs() < 1e-14 and (m.d - sign * m.a).abs() < 1e-14
  }
}

test "in any cell, a matrix is rigid, and moves the cell's sides as its transform does" (
  seed: u64,
) {
  var rng = random.new(seed)
  for group in Group.all {
    cell = suited(random_angled_cell(edit rng), group)
    pattern = Pattern(group, cell)
    expect_rigid(pattern)
    for operation in pattern.operations {
      m = cell.matrix(Transform { operation })
      for point in [Point(1, 0), Point(0, 1)] {
        (from, to) = (cell.to_page(point), cell.to_page(Transform { operation }.apply(point)))
        expect (m.a * from.x + m.c * from.y + m.e - to.x).abs() < 1e-14 * (cell.a + cell.b)
        expect (m.b * from.x + m.d * from.y + m.f - to.y).abs() < 1e-14 * (cell.a + cell.b)
      }
    }
  }
}

test "a matrix is rigid at the ends of what a cell accepts" {
  least = 0.0.nextafter(1.0)
  for a in [least, 1.0, F64.max_value()] {
    for b in [least, 1.0, F64.max_value()] {
      for degrees in [least, 1e-300, 70.0, 180.0.nextafter(0.0)] {
        for group in Group.all {
          expect_rigid(Pattern(group, suited(Cell(a, b, degrees), group)))
        }
      }
    }
  }
}

test "a matrix follows a transform that's no symmetry of its cell" (
  operation: Operation,
  near: Near,
) {
  cell = Cell(30.0, 50.0, 70.0)
  m = cell.matrix(Transform { operation })
  from = cell.to_page(near.point())
  to = cell.to_page(Transform { operation }.apply(near.point()))
  expect is_near(m.a * from.x + m.c * from.y + m.e, to.x)
  expect is_near(m.b * from.x + m.d * from.y + m.f, to.y)
}

fn numbers(m: PageMatrix) -> Text { "{m.a} {m.b} {m.c} {m.d} {m.e} {m.f}" }

test "a quarter turn lays pm's mirror level" {
  cell = Cell(80.0, 60.0).turned()
  expect cell.to_page(Point(1, 0)) == at(0.0, 80.0)
  mirror = Transform { operation: Operation { xx: -1, yy: 1 } }
  expect numbers(cell.matrix(mirror)) == "1 0 0 -1 0 0"
}

test "each turn takes (x, y) to (-y, x), and four give back the cell" (near: Near) {
  for cell in everyday_cells() {
    for times in 1..=4 {
      before = turned(cell, times - 1).to_page(near.point())
      expect turned(cell, times).to_page(near.point()) == at(-before.y, before.x)
      expect (turned(cell, times) == cell) == (times == 4)
    }
  }
}

test "turned or not, snaps, matrices and windows agree with places" (
  operation: Operation,
  near: Near,
  slide: i8,
) {
  transform = Transform { operation, column: slide, row: 3 }
  for unturned in everyday_cells() {
    for times in 0..4 {
      cell = turned(unturned, times)
      from = cell.to_page(near.point())
      expect cell.snap(from, over: 84_000) == near.point()

      m = cell.matrix(transform)
      to = cell.to_page(transform.apply(near.point()))
      expect is_near(m.a * from.x + m.c * from.y + m.e, to.x)
      expect is_near(m.b * from.x + m.d * from.y + m.f, to.y)

      expect_kept_on_corners(cell, near, slide, 3)
      beside = cell.window(at(from.x + 0.001, from.y - 50.0), at(from.x + 99.0, from.y + 50.0))
      expect not beside.meets(Shape.dot(near.point()))
    }
  }
}

test "in any cell, a viewport that turns with it keeps its window" (seed: u64) {
  var rng = random.new(seed)
  var cell = random_angled_cell(edit rng)
  var corner = cell.to_page(random_point(edit rng))
  var opposite = random_opposite(edit rng, cell, corner)
  window = cell.window(corner, opposite)
  for _ in 0..3 {
    cell = cell.turned()
    corner = at(-corner.y, corner.x)
    opposite = at(-opposite.y, opposite.x)
    expect cell.window(corner, opposite) == window
  }
}

test "in any turned cell, a matrix is rigid, and nothing that's exact changes" (
  seed: u64,
  near: Near,
) {
  var rng = random.new(seed)
  (dot, window) = (Shape.dot(near.point()), Shape.box(0, 0, 2, 1))
  for group in Group.all {
    before = Pattern(group, suited(random_angled_cell(edit rng), group))
    after = Pattern(group, turned(before.cell, 1 + rng.below(3)))
    expect_rigid(after)
    expect after.operations == before.operations
    expect after.fold(near.point()) == before.fold(near.point())
    expect after.copies(dot, window) == before.copies(dot, window)
  }
}

test "a half-drop on the page" {
  cell = Cell.drop(60.0, 80.0, 1, over: 2)
  expect cell.to_page(Point(1, 0)) == at(60.0, 40.0)
  expect cell.to_page(Point(0, 1)) == at(0.0, 80.0)
  expect cell.snap(at(90.0, 100.0), over: 12) == Point(3, 1, over: 2)
  expect dots_in_view(cell, at(0.0, 0.0), at(240.0, 160.0)) == 13
}

test "a brick on the page" {
  cell = Cell.brick(90.0, 30.0, 1, over: 3)
  expect cell.to_page(Point(1, 0)) == at(90.0, 0.0)
  expect cell.to_page(Point(0, 1)) == at(30.0, 30.0)
  expect cell.to_page(Point(-1_000_000_000_000_001, 3_000_000_000_000_003, over: 7)).x == 0.0
}

test "a diamond's mirror is upright" {
  cell = Cell.diamond(60.0, 100.0)
  expect cell.to_page(Point(1, 0)) == at(30.0, 50.0)
  expect cell.to_page(Point(0, 1)) == at(-30.0, 50.0)
  mirror = Transform { operation: Operation { xy: 1, yx: 1 } }
  expect Pattern(:cm, cell).has(mirror)
  expect numbers(cell.matrix(mirror)) == "-1 0 0 1 0 0"
}

// A width and a height may differ by more than a float can hold.
fn random_length(edit rng: random.Rng) -> F64 {
  (1.0 + rng.float()) * 10.0.powi(rng.below(561) - 280)
}

test "in any repeat, a window covers its viewport, and two millionths more at most" (seed: u64) {
  var rng = random.new(seed)
  forms = staggered_forms()
  for n in 0..50 * forms.size {
    (form, sizes) = (forms[n % forms.size], extreme_sizes(edit rng))
    (width, height) =
      (sizes.width, if form == :square_diamond { sizes.width } else { sizes.height })
    cell = form.cell(sizes)
    point = random_point(edit rng)
    corner = cell.to_page(point)
    expect cell.snap(corner, over: 7) == point

    opposite = random_opposite(edit rng, Cell(width, height), corner)
    window = cell.window(corner, opposite)
    expect window.meets(Shape.dot(point))

    slack = 2e-6 + 1e-14 * (corner.x.abs() / width + corner.y.abs() / height)
    for place in window.points.map(each => cell.to_page(each)) {
      expect min((place.x - corner.x).abs(), (place.x - opposite.x).abs()) <= slack * width
      expect min((place.y - corner.y).abs(), (place.y - opposite.y).abs()) <= slack * height
      expect not (min(corner.x, opposite.x) <= place.x <= max(corner.x, opposite.x))
      expect not (min(corner.y, opposite.y) <= place.y <= max(corner.y, opposite.y))
    }
  }
}

test "a matrix is rigid at the ends of what a repeat accepts, turned or not" {
  lengths = [0.0.nextafter(1.0), 0.1, 3.0, F64.max_value()]
  sizes = Sizes { width: each(lengths), height: each(lengths), fraction: each((1, 3), (999, 1000)) }
  for cell in cells_of(staggered_forms(), sizes, times: each(0..4)) {
    for group in Group.all.filter(group => cell.suits(group.lattice)) {
      expect_rigid(Pattern(group, cell))
    }
  }
}
