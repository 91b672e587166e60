// Exact points, in fractions of the cell.

part proofs/point

import ./problem { Problem }

// This leaves room in an Int for the few sums that a turn or a reflection takes.
pub const max_number = 1_000_000_000_000_000_000

pub type Numerator = Int where -max_number <= it <= max_number
type HalfDenominator = Int where 1 <= it <= max_number / 2

// The place that's x / denominator of the way along the cell's first side, and y / denominator
// along its second.
//
// The denominator is the smallest even one that will do, so `==` compares places. It's even because
// glides move by half a cell, and so no transform ever has to change it.
pub type Point {
  pub readonly x: Numerator,
  pub readonly y: Numerator,
  internal readonly half: HalfDenominator,  // The numerator of half a cell.
}
  claim share_no_factor(@x, @y, @half)

pub Point is Equal

// Returns the point (x / over, y / over).
pub fn Point.new(x: Int, y: Int, over: Int = 1) -> Point fails Problem {
  decreases max(over, -over)
  claim if succeeds { result.is_at(x, y, over) }
  claim if over != 0 and [x, y, over].all(n => -max_number <= 2 * n <= max_number) { succeeds }

  // It only refuses a place that no Point can hold.
  claim if fails and over != 0 {
    every point: Point { not point.is_at(x, y, over) }
  }

  if over == 0 { fail Problem.zero_denominator }

  // gcd can't take the least Int. That's a power of two, so the fraction halves or doesn't reduce.
  if min(min(x, y), over) == Int.min_value() {
    if x % 2 == 0 and y % 2 == 0 and over % 2 == 0 { return Point(x / 2, y / 2, over / 2) }
    prove every point: Point { not point.is_at(x, y, over) } by {
      least_int_needs_halving(point, x, y, over)
    }

    fail Problem.out_of_range
  }

  common = x.gcd(y).gcd(over) * over.sign()
  lowest = over / common
  scale: i128 = if lowest % 2 == 0 { 1 } else { 2 }
  proof divides_in_turn(x, x.gcd(y), common)
  proof divides_in_turn(y, x.gcd(y), common)
  proof quotients_share_no_factor(x, y, over, common)
  proof evened_share_no_factor(x / common, y / common, lowest, scale)
  (new_x, new_y, half) = (x / common * scale, y / common * scale, lowest * scale / 2)
  prove half > 0 and 2 * half == lowest * scale
  prove new_x * over == x * 2 * half and new_y * over == y * 2 * half
  prove every point: Point {
    if point.is_at(x, y, over) { point.is_no_smaller_than(new_x, new_y, half) }
  } by {
    lowest_terms_are_least(point, new_x, new_y, half)
  }

  Point {
    x: Numerator.of(new_x) else fail Problem.out_of_range,
    y: Numerator.of(new_y) else fail Problem.out_of_range,
    half: HalfDenominator.of(half) else fail Problem.out_of_range,
  }
}

// Whether it's the place (x / over, y / over).
pub spec fn Point.is_at(self, x: Int, y: Int, over: Int) -> Bool {
  @x * over == x * @denominator() and @y * over == y * @denominator()
}

pub fn Point.denominator(self) -> Int { 2 * @half }

// Returns another point with this one's denominator.
internal fn Point.with_numerators(self, x: i128, y: i128) -> Point fails Problem {
  proved require share_no_factor(x, y, @half)

  Point {
    x: Numerator.of(x) else fail Problem.out_of_range,
    y: Numerator.of(y) else fail Problem.out_of_range,
    half: @half,
  }
}

// The same, but it slides the point by whole cells into the home cell, so it can't fail.
internal fn Point.with_wrapped_numerators(self, x: Int, y: Int) -> Point {
  proved require share_no_factor(x, y, @half)

  proof slid_share_no_factor(x, y, @half, -2 * x.floor_div(2 * @half), -2 * y.floor_div(2 * @half))
  Point { x: x.floor_mod(@denominator()), y: y.floor_mod(@denominator()), half: @half }
}

// Whether the point is in the home cell, where 0 <= x < 1 and 0 <= y < 1.
pub spec fn Point.is_home(self) -> Bool { 0 <= @x < 2 * @half and 0 <= @y < 2 * @half }

// Orders the points that have one denominator, by y and then by x.
internal fn Point.is_before(self, other: Point) -> Bool {
  @y < other.y or (@y == other.y and @x < other.x)
}

// Prints each coordinate in its lowest terms, as in "(1/3, -2)".
pub Point is Shown {
  fn text(self) -> Text {
    "({fraction_text(@x, @denominator())}, {fraction_text(@y, @denominator())})"
  }
}

fn fraction_text(numerator: Numerator, denominator: Int) -> Text {
  require denominator > 0

  common = numerator.gcd(denominator)
  if common == denominator { return "{numerator / common}" }
  "{numerator / common}/{denominator / common}"
}

// Numbers share no factor exactly when some multiples of them add up to 1.
pub spec fn share_no_factor(a: Int, b: Int, c: Int) -> Bool {
  opaque
  any weights: Weights { weights.total(a, b, c) == 1 }
}

pub spec data Weights { a: Int, b: Int, c: Int }

pub spec fn Weights.total(self, a: Int, b: Int, c: Int) -> Int { @a * a + @b * b + @c * c }
