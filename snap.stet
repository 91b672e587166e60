// From a pointer's place on the page to a point on a grid of steps.

part of cell

// Going to the page and back rounds several times. This share of a distance allows for them all.
const rounding = 8.0 * F64.epsilon()

// In steps. Where floats can barely tell steps apart, a place on an odd step mustn't pass for a
// tie.
const max_tie_tolerance = 1.0 / 16.0

// Returns the point at a place on the page, with each coordinate rounded to a multiple of 1 / over,
// and a tie to the even one. A multiple of 12 keeps every center of rotation on that grid, and
// takes a place on a mirror of any group that the cell suits to the nearest point on that mirror.
pub fn Cell.snap(self, place: PagePoint, over: Int) -> Point fails Problem {
  if not (place.x.is_finite() and place.y.is_finite()) { fail Problem.not_finite }

  (x, y) = @coordinates(place, over)
  steps = (x.nearest_step(over), y.nearest_step(over))
  if over == 0 or over % 12 != 0 { return Point(steps.0, steps.1, over) }

  match @mirrors().filter(mirrors => mirrors.pass_through(x, y)) {
    [] => Point(steps.0, steps.1, over)
    [mirrors] => mirrors.point_on(nearest(mirrors.position(x, y)), steps, over)
    // Mirrors only cross at twelfths of the cell.
    else => Point(x.nearest_step(12), y.nearest_step(12), over: 12)
  }
}

// How far a place is along one side of the cell, and how much rounding may have changed that.
data Coordinate { cells: F64, tolerance: F64 }

fn Cell.coordinates(self, place: PagePoint, over: Int) -> (Coordinate, Coordinate) {
  (x, y) = @kind.from_page(@unturned(place))

  // A place by the origin may have been worked out from one a few cells away, and has its error. In
  // the very finest steps, allowing for all of that would blur one step into the next.
  nearby = min(4.0, 1e13 / F64(over).abs())
  (from_x, from_y) = (rounding * (x.abs() + nearby), rounding * (y.abs() + nearby))

  // A side that leans mixes the coordinates on the page, and so mixes their errors.
  (rows, columns) = @kind.leans()
  (
    Coordinate { cells: x, tolerance: from_x + columns * from_y },
    Coordinate { cells: y, tolerance: from_y + rows * from_x },
  )
}

// A tie goes to the even step, which is the same step in every cell if `over` is even.
fn Coordinate.nearest_step(self, over: Int) -> Int fails Problem {
  steps = @cells * F64(over)
  halfway = steps.floor() + 0.5
  is_tie = steps.is_near(halfway, min(@tolerance * F64(over).abs(), max_tie_tolerance))
  nearest(if is_tie { halfway.round_half_even() } else { steps })
}

type Weight = Int where -2 <= it <= 2
type Parts = Int where 1 <= it <= 4

// Parallel mirrors, one for each whole number n, on which of_x * x + of_y * y is n / parts.
data Mirrors { of_x: Weight, of_y: Weight, parts: Parts = 1 } where of_x == 1 or of_y == 1

// Returns the mirrors of all the groups that the cell suits.
fn Cell.mirrors(self) -> List<Mirrors> {
  if @suits(:hexagonal) {
    steep = if @kind.is_acute_hexagonal() { 2 } else { -2 }
    across_sides = [Mirrors { of_x: steep, of_y: 1 }, Mirrors { of_x: 1, of_y: steep }]
    return along_sides(1, 1) + along_diagonals(1) + across_sides
  }

  // pmg has mirrors at quarters of the first side, and p4g halfway between the diagonals.
  if @suits(:square) { return along_sides(4, 2) + along_diagonals(2) }
  if @suits(:rectangular) { return along_sides(4, 2) }
  if @suits(:rhombic) { along_diagonals(1) } else { [] }
}

fn along_sides(x_parts: Parts, y_parts: Parts) -> List<Mirrors> {
  [Mirrors { of_x: 1, of_y: 0, parts: x_parts }, Mirrors { of_x: 0, of_y: 1, parts: y_parts }]
}

fn along_diagonals(parts: Parts) -> List<Mirrors> {
  [Mirrors { of_x: 1, of_y: 1, parts }, Mirrors { of_x: -1, of_y: 1, parts }]
}

// This is n on the nth mirror.
fn Mirrors.position(self, x: Coordinate, y: Coordinate) -> F64 {
  (F64(@of_x) * x.cells + F64(@of_y) * y.cells) * F64(@parts)
}

// Whether moving either coordinate within its tolerance would put the place on one of them.
fn Mirrors.pass_through(self, x: Coordinate, y: Coordinate) -> Bool {
  tolerance = max(F64(@of_x).abs() * x.tolerance, F64(@of_y).abs() * y.tolerance)
  position = @position(x, y)
  position.is_near(position.round(), tolerance * F64(@parts))
}

// Returns the point of the nth mirror that's nearest to a place on it, given the place's nearest
// steps. Along a mirror, one coordinate moves a step at a time, and the other follows from it.
fn Mirrors.point_on(self, n: Int, steps: (Int, Int), over: Int) -> Point fails Problem {
  total = i128(n) * (over / @parts)
  if @of_y == 1 {
    y = Int.of(total - i128(steps.0) * @of_x) else fail Problem.out_of_range
    return Point(steps.0, y, over)
  }

  x = Int.of(total - i128(steps.1) * @of_y) else fail Problem.out_of_range
  Point(x, steps.1, over)
}
