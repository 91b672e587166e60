import random

import ../cell { Cell }
import ../group { Group }
import ../page { PagePoint }
import ../pattern { Pattern }
import ../point { Point }
import ../transform { Operation, Transform, identity }
import ./cells { Form, at_each_turn, cells_of, everyday_cells, plainest_cell, typed_sizes }
import ./samples { Near, at }

fn snapped(cell: Cell, x: F64, y: F64, over: Int) -> Point { cell.snap(PagePoint { x, y }, over) }

test "a place snaps to the nearest step" {
  expect Cell(30.0, 50.0).snap(at(10.4, -24.0), over: 12) == Point(4, -6, over: 12)
}

test "a point comes back from the page" (group: Group, near: Near) {
  cell = plainest_cell(group)
  expect cell.snap(cell.to_page(near.point()), over: 84_000) == near.point()
}

test "turned or not, a point comes back from the page" (near: Near) {
  for cell in at_each_turn(everyday_cells()) {
    expect cell.snap(cell.to_page(near.point()), over: 84_000) == near.point()
  }
}

test "a place that has no point is refused" {
  cell = Cell(1.0, 1.0)
  bad = each(F64.infinity(), 0.0 / 0.0)
  expect cell.snap(at(0.0, bad), over: 12) fails :not_finite
  expect cell.snap(at(bad, 0.0), over: 12) fails :not_finite
  expect cell.snap(at(1e300, 0.0), over: 12) fails :out_of_range
  expect cell.snap(at(1.0, 0.0), over: 0) fails :zero_denominator
}

test "a click on a dot's copy finds the dot" {
  cell = Cell(64.0, 64.0)
  (p1, pm) = (Pattern(:p1, cell), Pattern(:pm, cell))
  dot = snapped(cell, 1.0, 0.0, 12_000)
  expect p1.fold(snapped(cell, -63.0, 0.0, 12_000)) == p1.fold(dot)
  expect pm.fold(snapped(cell, 63.0, 0.0, 12_000)) == pm.fold(dot)
}

fn along_square(side: F64, x: F64) -> Text { "{snapped(Cell(side, side), x, 0.0, 12_000)}" }

test along_square {
  64.0, 1.0     => "(47/3000, 0)"
  64.0, -63.0   => "(-2953/3000, 0)"
  64.0, 63.0    => "(2953/3000, 0)"
  64.0, 3.0     => "(281/6000, 0)"
  320.0, 41.0   => "(769/6000, 0)"
  320.0, 361.0  => "(6769/6000, 0)"
  320.0, -279.0 => "(-5231/6000, 0)"
}

fn within(edit rng: random.Rng, reach: Int) -> Int { rng.below(2 * reach + 1) - reach }

test "each coordinate goes to its nearest step, and from halfway to the even one" (seed: u64) {
  var rng = random.new(seed)
  for cell in cells_of(Form.all, typed_sizes(edit rng), times: rng.below(4)) {
    // These steps are no multiple of 12, so mirrors play no part.
    over = 12 * within(edit rng, 1000) + 1 + rng.below(11)
    reach = over.abs() * 10.pow(rng.below(4))
    for _ in 0..20 {
      // These are in thousandths of a step.
      x = 1000 * within(edit rng, reach) + [0, 499, 500, 501][rng.below(4)]
      y = 1000 * within(edit rng, reach) + [0, 499, 500, 501][rng.below(4)]
      expect cell.snap(cell.to_page(Point(x, y, 1000 * over)), over)
        == Point(whole_steps(x), whole_steps(y), over)
    }
  }
}

fn whole_steps(thousandths: Int) -> Int {
  thousandths.mul_div(1, 1000, :half_even) else panic("the divisor is positive")
}

test "in an even number of steps, places that are whole cells apart stay so" (seed: u64) {
  var rng = random.new(seed)
  for cell in cells_of(Form.all, typed_sizes(edit rng), times: rng.below(4)) {
    over = [2, 12, -12][rng.below(3)] * (1 + rng.below(1000))
    for _ in 0..20 {
      halves = 2 * over.abs()
      from = cell.to_page(Point(within(edit rng, halves), within(edit rng, halves), halves))
      reach = 10.pow(rng.below(7))
      (column, row) = (within(edit rng, reach), within(edit rng, reach))
      slide = cell.to_page(Point(column, row))
      expect snapped(cell, from.x + slide.x, from.y + slide.y, over)
        == Transform { operation: identity, column, row }.apply(cell.snap(from, over))
    }
  }
}

test "a place that misses a tie by more than the tolerance goes to its nearest step" {
  expect along_square(64.0, 1.0 - 4e-13) == "(47/3000, 0)"
  expect along_square(64.0, 1.0 - 5e-13) == "(187/12000, 0)"
}

test "a tie keeps its step when it's brought back by a row of a tall, slanted cell" {
  cell = Cell(1.0, 1000.0, 45.0)
  n = each(0..50)
  (from, row) = (cell.to_page(Point(4 * n + 1, 200, over: 200)), cell.to_page(Point(0, 1)))
  expect snapped(cell, from.x - row.x, from.y - row.y, 100) == Point(2 * n, 0, over: 100)
}

test "a place on an odd step stays there, where floats can barely tell steps apart" {
  cell = Cell(64.0, 64.0)
  point = each(Point((1 << 51) + 1, 1, over: 1 << 20), Point(3, 1, over: 12 << 50))
  expect cell.snap(cell.to_page(point), point.denominator()) == point
}

test "a dot that's drawn on a mirror isn't doubled" {
  p3m1 = Pattern(:p3m1, Cell(60.0, 60.0, 120.0))
  x = each(0.0, 30.0)
  for y in 0..1000 {
    expect p3m1.orbit(snapped(p3m1.cell, x, F64(y), 1200)).size <= 3
  }

  expect p3m1.orbit(snapped(p3m1.cell, x, 1.0, 1200)).size == 3
}

test "a place on a hexagonal cell's mirror snaps along it, and one beside it doesn't" {
  cell = Cell(60.0, 60.0, 120.0)
  expect "{snapped(cell, 0.0, 1.0, 1200)}" == "(1/100, 1/50)"
  expect "{snapped(cell, 30.0, 1.0, 1200)}" == "(51/100, 1/50)"
  expect "{snapped(cell, 0.01, 1.0, 1200)}" == "(1/100, 23/1200)"
  expect "{snapped(cell.turned(), -1.0, 0.0, 1200)}" == "(1/100, 1/50)"
  expect "{snapped(Cell(60.0, 60.0, 60.0), 0.0, 1.0, 1200)}" == "(-1/100, 1/50)"
}

test "a tie on a damask's mirror goes to the even steps" {
  cell = Cell.diamond(60.0, 100.0)
  expect snapped(cell, 0.0, 12.5, 12) == Point(1, 1, over: 6)
  expect snapped(cell, 7.5, 50.0, 12) == Point(2, 1, over: 3)
}

// The mirrored operations of every group that the cell suits.
fn reflections(cell: Cell) -> List<Operation> {
  groups = Group.all.filter(group => cell.suits(group.lattice))
  operations = groups.flat_map(group => Pattern(group, cell).operations)
  Set.of(operations).keys().filter(operation => operation.handedness() == :mirrored)
}

fn is_on_mirror(point: Point, reflection: Operation) -> Bool {
  reflection.image(point) == identity.image(point)
}

// Searches the grid around a place that's given in eighths of a step. Of the points on all of the
// place's mirrors, it returns the nearest, and then the one with the fewest odd coordinates.
fn search(mirrored: [Operation], x: Int, y: Int, over: Int) -> Point? {
  mirrors = mirrored.filter(each => is_on_mirror(Point(x, y, 8 * over), each))
  around = List.filled_by(25, n => (x / 8 + n % 5 - 2, y / 8 + n / 5 - 2))
  kept = around.filter(((i, j)) => mirrors.all(each => is_on_mirror(Point(i, j, over), each)))
  best = try kept.min_by(((i, j)) => {
    ((8 * i - x).pow(2) + (8 * j - y).pow(2), i.floor_mod(2) + j.floor_mod(2))
  })

  Point(best.0, best.1, over)
}

// Every mirror runs one of these ways, through a point in twelfths of the cell.
const directions = [(1, 0), (0, 1), (1, 1), (1, -1), (1, 2), (2, 1), (1, -2), (2, -1)]

test "a place goes to the nearest point on all of its mirrors, and no other line draws it" (
  seed: u64,
) {
  var rng = random.new(seed)
  for cell in cells_of(Form.all, typed_sizes(edit rng), times: rng.below(4)) {
    mirrored = reflections(cell)
    twelfth = [1, -1, 100, 1 + rng.below(10_000)][rng.below(4)]
    (over, reach) = (12 * twelfth, 12 * 10.pow(rng.below(6)))
    for (across, up) in directions {
      along = within(edit rng, [0, 20, 8 * over.abs()][rng.below(3)])
      x = 8 * twelfth * within(edit rng, reach) + along * across
      y = 8 * twelfth * within(edit rng, reach) + along * up
      expect search(mirrored, x, y, over) == cell.snap(cell.to_page(Point(x, y, 8 * over)), over)
    }
  }
}

test "a place stays on its mirrors, even in steps that floats can't tell apart" (seed: u64) {
  var rng = random.new(seed)
  for cell in cells_of(Form.all, typed_sizes(edit rng), times: rng.below(4)) {
    mirrored = reflections(cell)
    digits = rng.below(12)
    (over, reach) = (12 * 10.pow(15 - digits), 12 * 10.pow(digits))
    for (across, up) in directions {
      along = within(edit rng, [0, 84][rng.below(2)])
      (x, y) = (7 * within(edit rng, reach), 7 * within(edit rng, reach))
      before = Point(x + along * across, y + along * up, over: 84)
      after = cell.snap(cell.to_page(before), over)
      expect mirrored.all(each => is_on_mirror(after, each) or not is_on_mirror(before, each))
    }
  }
}

test "a place that misses a mirror by more than the tolerance isn't drawn to it" {
  cell = Cell(60.0, 60.0, 120.0)
  expect snapped(cell, 2e-13, 1.0, 1200) == Point(12, 24, over: 1200)
  expect snapped(cell, 7e-13, 1.0, 1200) == Point(12, 23, over: 1200)
}

test "a mirror plays no part unless the steps are a multiple of 12" {
  expect snapped(Cell(60.0, 60.0, 120.0), 0.0, 1.0, 1206) == Point(12, 23, over: 1206)
}

test "a place far along one side of a rectangle keeps its digits along the other" {
  (cell, over) = (Cell(1.0, 2.0), 12_000_000)
  (near, steps) = each((0.500001, 6_000_012), (1.49 / 12e6, 1))
  expect snapped(cell, 1e9, 2.0 * near, over) == Point(1_000_000_000 * over, steps, over)
  expect snapped(cell, near, 2e9, over) == Point(steps, 1_000_000_000 * over, over)

  // In a square, this place is also on the diagonal mirrors, to the rounding of its x.
  expect snapped(Cell(1.0, 1.0), 1e9, 0.500001, over) == Point(2_000_000_000, 1, over: 2)
}
