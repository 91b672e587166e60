// Exact slides, turns and reflections, in fractions of the cell.

part proofs/transform

import ./point { Point, max_number, share_no_factor, slid_share_no_factor, turned_share_no_factor }
import ./problem { Problem }

pub type Entry = Int where -1 <= it <= 1
pub type Halves = Int where 0 <= it <= 1
pub type Handedness = same | mirrored

// A symmetry, leaving aside slides by whole cells. It takes (x, y) to
// (xx * x + xy * y + halves_x / 2, yx * x + yy * y + halves_y / 2).
pub data Operation {
  xx: Entry = 0,
  xy: Entry = 0,
  yx: Entry = 0,
  yy: Entry = 0,
  halves_x: Halves = 0,
  halves_y: Halves = 0,
} where xx * yy - xy * yx == 1 or xx * yy - xy * yx == -1

// An operation, and then a slide by whole cells along the first and second sides.
pub data Transform { operation: Operation, column: Int = 0, row: Int = 0 }

pub const identity = Operation { xx: 1, yy: 1 }

fn Operation.determinant(self) -> Int { @xx * @yy - @xy * @yx }

pub fn Operation.handedness(self) -> Handedness {
  if @determinant() == 1 { :same } else { :mirrored }
}

// A way to measure, by which the square of the length of (x, y) is aa * x² + ab * x * y + bb * y².
pub spec data Metric { aa: Int, ab: Int, bb: Int }

pub spec fn Metric.square(self, x: Int, y: Int) -> Int { @aa * x * x + @ab * x * y + @bb * y * y }

// Whether the operation keeps the lengths of the cell's sides and diagonal, and so every length.
pub spec fn Operation.keeps(self, metric: Metric) -> Bool {
  metric.square(@xx, @yx) == metric.square(1, 0)
    and metric.square(@xy, @yy) == metric.square(0, 1)
    and metric.square(@xx + @xy, @yx + @yy) == metric.square(1, 1)
}

// Returns the numerators of the moved point, over the denominator that it had.
internal fn Operation.numerators(self, point: Point) -> (Int, Int) {
  claim share_no_factor(result.0, result.1, point.half)

  proof turned_share_no_factor(point.x, point.y, point.half, @xx, @xy, @yx, @yy)
  proof slid_share_no_factor(
    @xx * point.x + @xy * point.y,
    @yx * point.x + @yy * point.y,
    point.half,
    @halves_x,
    @halves_y,
  )
  x = @xx * point.x + @xy * point.y + @halves_x * point.half
  y = @yx * point.x + @yy * point.y + @halves_y * point.half
  (x, y)
}

// Returns the moved point, slid by whole cells into the home cell.
internal fn Operation.image(self, point: Point) -> Point {
  (x, y) = @numerators(point)
  point.with_wrapped_numerators(x, y)
}

// Returns the column and the row of the cell that the moved point is in.
internal fn Operation.cell_of(self, point: Point) -> (Int, Int) {
  (x, y) = @numerators(point)
  (x.floor_div(point.denominator()), y.floor_div(point.denominator()))
}

// Returns the operation that does this one and then `next`. That may be none for operations of
// different groups, whose product can be a shear.
internal fn Operation.then(self, next: Operation) -> Operation? {
  Operation {
    xx: try Entry.of(next.xx * @xx + next.xy * @yx),
    xy: try Entry.of(next.xx * @xy + next.xy * @yy),
    yx: try Entry.of(next.yx * @xx + next.yy * @yx),
    yy: try Entry.of(next.yx * @xy + next.yy * @yy),
    halves_x: (next.xx * @halves_x + next.xy * @halves_y + next.halves_x).floor_mod(2),
    halves_y: (next.yx * @halves_x + next.yy * @halves_y + next.halves_y).floor_mod(2),
  }
}

internal fn Operation.inverse(self) -> Operation {
  sign = @determinant()
  Operation {
    xx: sign * @yy,
    xy: -sign * @xy,
    yx: -sign * @yx,
    yy: sign * @xx,
    halves_x: (@yy * @halves_x + @xy * @halves_y).floor_mod(2),
    halves_y: (@yx * @halves_x + @xx * @halves_y).floor_mod(2),
  }
}

// Whether the transform takes `from` exactly onto `to`.
pub spec fn Transform.carries(self, from: Point, to: Point) -> Bool {
  to.half == from.half and to.x == @exact_x(from) and to.y == @exact_y(from)
}

// The moved point's numerators, with no limit on their size.
pub spec fn Transform.exact_x(self, point: Point) -> Int {
  o = @operation
  o.xx * point.x + o.xy * point.y + (o.halves_x + 2 * @column) * point.half
}

pub spec fn Transform.exact_y(self, point: Point) -> Int {
  o = @operation
  o.yx * point.x + o.yy * point.y + (o.halves_y + 2 * @row) * point.half
}

pub spec fn Transform.keeps_in_range(self, point: Point) -> Bool {
  -max_number <= @exact_x(point) <= max_number and -max_number <= @exact_y(point) <= max_number
}

pub fn Transform.apply(self, point: Point) -> Point fails Problem {
  claim succeeds == @keeps_in_range(point)
  claim if succeeds { @carries(point, result) }
  claim if fails {
    every to: Point { not @carries(point, to) }
  }

  (x, y) = @operation.numerators(point)
  denominator = i128(point.denominator())
  proof slid_share_no_factor(x, y, point.half, 2 * @column, 2 * @row)
  point.with_numerators(x + @column * denominator, y + @row * denominator)
}

pub fn Transform.handedness(self) -> Handedness { @operation.handedness() }

// Returns the transform that does this one and then `next`. Both should come from one pattern.
pub fn Transform.then(self, next: Transform) -> Transform fails Problem {
  claim if @operation.then(next.operation) is none {
    fails :unrelated_transforms
  } else if @is_modest() and next.is_modest() {
    succeeds
  }

  operation = @operation.then(next.operation) else fail Problem.unrelated_transforms
  (x, y) = next.operation.turned(@slide_in_halves())
  (next_x, next_y) = next.slide_in_halves()
  with_slide(operation, x + next_x, y + next_y)
}

// Returns the transform that undoes this one, which takes an edit of a copy back to the motif.
pub fn Transform.inverse(self) -> Transform fails Problem {
  claim if succeeds { result.undoes(self) and @undoes(result) }
  claim if @is_modest() { succeeds }

  operation = @operation.inverse()
  (x, y) = operation.turned(@slide_in_halves())
  proof slide_comes_back(self, operation, x, y)
  with_slide(operation, -x, -y)
}

// Whether doing `first` and then this transform leaves everything where it was.
pub spec fn Transform.undoes(self, first: Transform) -> Bool {
  (a, b) = (first.operation, @operation)
  (x, y) = (a.halves_x + 2 * first.column, a.halves_y + 2 * first.row)
  multiply_to_identity(a, b)
    and b.xx * x + b.xy * y + b.halves_x + 2 * @column == 0
    and b.yx * x + b.yy * y + b.halves_y + 2 * @row == 0
}

spec fn multiply_to_identity(a: Operation, b: Operation) -> Bool {
  b.xx * a.xx + b.xy * a.yx == 1
    and b.xx * a.xy + b.xy * a.yy == 0
    and b.yx * a.xx + b.yy * a.yx == 0
    and b.yx * a.xy + b.yy * a.yy == 1
}

// Whether it slides by at most 10^18 cells each way.
pub spec fn Transform.is_modest(self) -> Bool {
  -max_number <= @column <= max_number and -max_number <= @row <= max_number
}

// Any transform's slide along one side, in half cells.
internal type Slide = i128 where 2 * i128(Int.min_value()) <= it <= 2 * i128(Int.max_value()) + 1

// Returns where the origin goes, in half cells.
internal fn Transform.slide_in_halves(self) -> (Slide, Slide) {
  (2 * i128(@column) + @operation.halves_x, 2 * i128(@row) + @operation.halves_y)
}

fn Operation.turned(self, slide: (Slide, Slide)) -> (i128, i128) {
  (@xx * slide.0 + @xy * slide.1, @yx * slide.0 + @yy * slide.1)
}

// The operation already holds the odd half of each slide.
fn with_slide(operation: Operation, halves_x: i128, halves_y: i128) -> Transform fails Problem {
  Transform {
    operation,
    column: Int.of(halves_x.floor_div(2)) else fail Problem.out_of_range,
    row: Int.of(halves_y.floor_div(2)) else fail Problem.out_of_range,
  }
}

pub Operation is Shown {
  fn text(self) -> Text { "{Transform { operation: self }}" }
}

// Prints where (x, y) goes, as in "(-y+1/2, x-3)".
pub Transform is Shown {
  fn text(self) -> Text {
    o = @operation
    (x, y) = @slide_in_halves()
    "({formula(o.xx, o.xy, x)}, {formula(o.yx, o.yy, y)})"
  }
}

fn formula(x: Entry, y: Entry, halves: Slide) -> Text {
  slide = if halves % 2 == 0 { "{halves.abs() / 2}" } else { "{halves.abs()}/2" }
  (term(x, "x") + term(y, "y") + term(halves, slide)).trim_prefix("+")
}

fn term(factor: i128, text: Str) -> Text {
  if factor == 0 { "" } else if factor > 0 { "+{text}" } else { "-{text}" }
}
