// The windows that cover a viewport on the page.

import random

import ../cell { Cell }
import ../group { Group }
import ../page { PagePoint }
import ../pattern { Pattern }
import ../point { Point }
import ../shape { Shape }
import ../transform { Operation, Transform }
import ./cells {
  at_each_turn, everyday_cells, extreme_sizes, plainest_cell, random_angled_cell, staggered_forms,
  turned,
}
import ./samples { Near, at }

fn expect_kept_on_corners(cell: Cell, near: Near, column: Int, row: Int) {
  slide = Transform { operation: Operation { xx: 1, yy: 1 }, column: column % 100_000_000_000, row }
  point = slide.apply(near.point())
  place = cell.to_page(point)
  for (width, height) in [(0.0, 0.0), (99.0, 70.0), (-99.0, 70.0), (99.0, -70.0), (-99.0, -70.0)] {
    expect cell.window(place, at(place.x + width, place.y + height)).meets(Shape.dot(point))
  }
}

test "a window keeps a point on its corner" (group: Group, near: Near, column: Int, row: i32) {
  expect_kept_on_corners(plainest_cell(group), near, column, row)
}

test "a window keeps a point on its corner in a long, tall or nearly flat cell" (
  near: Near,
  column: Int,
  row: Int,
) {
  for (a, b) in [(1.0, 1.0), (1000.0, 1.0), (1.0, 1000.0)] {
    for degrees in [0.01, 45.0, 90.0, 179.99] {
      expect_kept_on_corners(Cell(a, b, degrees), near, 0, 0)
      expect_kept_on_corners(Cell(a, b, degrees), near, column % 100_000_000, row % 100_000_000)
    }
  }
}

// Far along the short diagonal, large columns and rows cancel to a small place on the page.
test "a window keeps a point on its corner far along a flat cell's short diagonal" (
  near: Near,
  seed: u64,
) {
  var rng = random.new(seed)
  row = rng.below(100_000_000_000)
  expect_kept_on_corners(Cell(1.0, 1.0, 0.01), near, -row, row)
  expect_kept_on_corners(Cell(1.0, 1.0, 179.99), near, row, row)
}

test "a window is at most two millionths of the cell's sides too large, on each side" (
  group: Group,
) {
  cell = plainest_cell(group)
  slack = 2e-6 * (cell.a + cell.b)
  window = cell.window(at(-7.3, 11.1), at(92.9, 60.7))
  for place in window.points.map(corner => cell.to_page(corner)) {
    expect -7.3 - slack < place.x < -7.3 or 92.9 < place.x < 92.9 + slack
    expect 11.1 - slack < place.y < 11.1 or 60.7 < place.y < 60.7 + slack
  }
}

fn expect_left_out_beside(cell: Cell, near: Near) {
  place = cell.to_page(near.point())
  window = cell.window(at(place.x + 0.001, place.y - 50.0), at(place.x + 99.0, place.y + 50.0))
  expect not window.meets(Shape.dot(near.point()))
}

test "a window leaves out a point that's just outside" (group: Group, near: Near) {
  expect_left_out_beside(plainest_cell(group), near)
}

test "turned or not, a window keeps a point on its corner, and leaves out one beside it" (
  near: Near,
  slide: i8,
) {
  for cell in at_each_turn(everyday_cells()) {
    expect_kept_on_corners(cell, near, slide, 3)
    expect_left_out_beside(cell, near)
  }
}

test "a viewport that isn't finite is refused" {
  cell = Cell(1.0, 1.0)
  bad = each(F64.infinity(), 0.0 / 0.0)
  expect cell.window(at(0.0, 0.0), at(bad, 1.0)) fails :not_finite
  expect cell.window(at(0.0, 0.0), at(1.0, bad)) fails :not_finite
  expect cell.window(at(bad, 0.0), at(1.0, 1.0)) fails :not_finite
  expect cell.window(at(0.0, bad), at(1.0, 1.0)) fails :not_finite
}

// Counts the copies of a dot at the origin that a viewport gets.
fn dots_in_view(cell: Cell, corner: PagePoint, opposite: PagePoint) -> Int {
  Pattern(:p1, cell).copies(Shape.dot(Point(0, 0)), cell.window(corner, opposite)).size
}

test "a half-drop's viewport has each dot that's in it or on its edge" {
  expect dots_in_view(Cell.drop(60.0, 80.0, 1, over: 2), at(0.0, 0.0), at(240.0, 160.0)) == 13
}

test "nine rows of a very long cell have nine copies, and so do nine columns of a very tall one" {
  expect dots_in_view(Cell(1e9, 1.0), at(-0.5, 0.5), at(0.5, 9.5)) == 9
  expect dots_in_view(Cell(1.0, 1e9), at(0.5, -0.5), at(9.5, 0.5)) == 9
}

test "a window keeps a distant point when the cell is tiny" {
  cell = Cell(1e-200, 1e-200)
  point = Point(700_000_000_001, 1, over: 7)
  expect cell.window(cell.to_page(point), cell.to_page(point)).meets(Shape.dot(point))
}

test "a huge cell has a window" {
  side = each(1e200, 1e308)
  expect dots_in_view(Cell(side, side), at(0.5 * side, 0.5 * side), at(1.5 * side, 1.5 * side)) == 1
}

// A point that may be a hundred billion cells out.
fn random_point(edit rng: random.Rng) -> Point {
  far = 7 * 10.pow(rng.below(12))
  Point(rng.below(2 * far) - far, rng.below(2 * far) - far, over: 7)
}

// The height of a row. It doesn't come from the package, and it's accurate in a flat cell too.
fn row_height(cell: Cell) -> F64 {
  acute = if cell.degrees > 90.0 { 180.0 - cell.degrees } else { cell.degrees }
  cell.b * acute.to_radians().sin()
}

// Returns the far corner of a viewport that's up to ten columns wide and ten rows high.
fn random_opposite(edit rng: random.Rng, cell: Cell, corner: PagePoint) -> PagePoint {
  at(
    corner.x + F64(rng.below(21) - 10) * cell.a,
    corner.y + F64(rng.below(21) - 10) * row_height(cell),
  )
}

test "in any angled cell, a window keeps a point on its corner" (seed: u64) {
  var rng = random.new(seed)
  for _ in 0..50 {
    cell = random_angled_cell(edit rng)
    point = random_point(edit rng)
    place = cell.to_page(point)
    for corner in [place, at(place.x, F64(point.y) / F64(point.denominator()) * row_height(cell))] {
      expect cell.window(corner, random_opposite(edit rng, cell, corner)).meets(Shape.dot(point))
    }
  }
}

test "in any angled cell, a window adds at most two millionths of a column or a row" (seed: u64) {
  var rng = random.new(seed)
  for _ in 0..50 {
    cell = random_angled_cell(edit rng)
    point = random_point(edit rng)
    corner = cell.to_page(point)
    opposite = random_opposite(edit rng, cell, corner)

    // Far from the origin, floats only have about fourteen digits to spare.
    rows = F64(point.y.abs()) / F64(point.denominator()) + 11.0
    lean = cell.b * cell.degrees.to_radians().cos().abs()
    slack_x = 2e-6 * cell.a + 1e-14 * (corner.x.abs() + rows * lean)
    slack_y = (2e-6 + 1e-14 * rows) * row_height(cell)
    for place in cell.window(corner, opposite).points.map(each => cell.to_page(each)) {
      expect min((place.x - corner.x).abs(), (place.x - opposite.x).abs()) <= slack_x
      expect min((place.y - corner.y).abs(), (place.y - opposite.y).abs()) <= slack_y
    }
  }
}

test "in any angled cell, a viewport that turns with it keeps its window" (seed: u64) {
  var rng = random.new(seed)
  var cell = random_angled_cell(edit rng)
  var corner = cell.to_page(random_point(edit rng))
  var opposite = random_opposite(edit rng, cell, corner)
  window = cell.window(corner, opposite)
  for _ in 0..3 {
    cell = cell.turned()
    corner = at(-corner.y, corner.x)
    opposite = at(-opposite.y, opposite.x)
    expect cell.window(corner, opposite) == window
  }
}

test "in any staggered cell, a window covers its viewport, and two millionths more at most" (
  seed: u64,
) {
  var rng = random.new(seed)
  forms = staggered_forms()
  for n in 0..50 * forms.size {
    (form, sizes) = (forms[n % forms.size], extreme_sizes(edit rng))
    (width, height) =
      (sizes.width, if form == :square_diamond { sizes.width } else { sizes.height })
    cell = form.cell(sizes)
    point = random_point(edit rng)
    corner = cell.to_page(point)
    expect cell.snap(corner, over: 7) == point

    opposite = random_opposite(edit rng, Cell(width, height), corner)
    window = cell.window(corner, opposite)
    expect window.meets(Shape.dot(point))

    slack = 2e-6 + 1e-14 * (corner.x.abs() / width + corner.y.abs() / height)
    for place in window.points.map(each => cell.to_page(each)) {
      expect min((place.x - corner.x).abs(), (place.x - opposite.x).abs()) <= slack * width
      expect min((place.y - corner.y).abs(), (place.y - opposite.y).abs()) <= slack * height
      expect not (min(corner.x, opposite.x) <= place.x <= max(corner.x, opposite.x))
      expect not (min(corner.y, opposite.y) <= place.y <= max(corner.y, opposite.y))
    }
  }
}
