// From a pointer's place on the page to a point on a grid of steps.

part of cell

// Going to the page and back rounds several times. This share of a distance allows for them all.
const rounding = 8.0 * F64.epsilon()

// In steps. Where floats can barely tell steps apart, a place on an odd step mustn't pass for a
// tie.
const max_tie_tolerance = 1.0 / 16.0

// Returns the point at a place on the page, with each coordinate rounded to a multiple of 1 / over,
// and a tie to the even one. A multiple of 12 keeps every center of rotation on that grid.
pub fn Cell.snap(self, place: PagePoint, over: Int) -> Point fails Problem {
  if not (place.x.is_finite() and place.y.is_finite()) { fail Problem.not_finite }

  (x, y) = @fractions(@unturned(place))
  tolerance = @tolerance_at(x, y, over)
  Point(nearest_step(x, over, tolerance), nearest_step(y, over, tolerance), over)
}

// Returns how far rounding may have moved either fraction, in cells.
fn Cell.tolerance_at(self, x: F64, y: F64, over: Int) -> F64 {
  // A place by the origin may have been worked out from one a few cells away, and has its error. In
  // the very finest steps, allowing for all of that would blur one step into the next.
  nearby = min(4.0, 1e13 / F64(over).abs())

  // One row of a tall, slanted cell passes many columns, and so does its error.
  lean = if @repeat is none { @second_side().x.abs() / @a } else { 0.0 }
  rounding * (x.abs() + y.abs() + nearby) * max(1.0, lean)
}

// A tie goes to the even step, which is the same step in every cell if `over` is even.
fn nearest_step(cells: F64, over: Int, tolerance: F64) -> Int fails Problem {
  steps = cells * F64(over)
  halfway = steps.floor() + 0.5
  is_tie = steps.is_near(halfway, min(tolerance * F64(over).abs(), max_tie_tolerance))
  nearest(if is_tie { halfway.round_half_even() } else { steps })
}
