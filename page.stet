// Between fractions of the cell and the page that an editor draws on. Nothing in fractions of the
// cell is rounded anywhere but here and in snap.stet.
//
// The page has the cell's units and origin. Before any quarter turns, a cell that's given by its
// sides and angle has the first along the x axis, and the second turned from that toward the y
// axis. Only the public calls know of quarter turns, and their helpers work on the page as it was
// before.

part of cell

pub data PagePoint { x: F64, y: F64 }

// Takes (x, y) to (a * x + c * y + e, b * x + d * y + f), as in SVG, PDF and a canvas.
pub data PageMatrix { a: F64, b: F64, c: F64, d: F64, e: F64, f: F64 }

// A window's corners are on a grid with this many steps to a side.
const window_steps = 1 << 20

pub fn Cell.to_page(self, point: Point) -> PagePoint {
  if @repeat is some(repeat) {
    return place_in(repeat, point.x, point.y, point.denominator()).turned(@turns)
  }

  denominator = F64(point.denominator())
  @place(F64(point.x) / denominator, F64(point.y) / denominator).turned(@turns)
}

fn nearest(number: F64) -> Int fails Problem {
  number.round().to_int() else fail Problem.out_of_range
}

// Returns what the transform does on the page.
pub fn Cell.matrix(self, transform: Transform) -> PageMatrix {
  var matrix = @unturned_matrix(transform)
  for _ in 0..@turns { matrix = matrix.turned() }
  matrix
}

fn Cell.unturned_matrix(self, transform: Transform) -> PageMatrix {
  if @repeat is some(repeat) { return matrix_in(repeat, transform) }

  o = transform.operation
  origin = @place(
    F64(transform.column) + F64(o.halves_x) / 2.0,
    F64(transform.row) + F64(o.halves_y) / 2.0,
  )

  // These are the operation's entries for sides of length 1.
  (xx, xy, yx, yy) = (F64(o.xx), F64(o.xy) * @a / @b, F64(o.yx) * @b / @a, F64(o.yy))
  (cos, sin) = @cos_and_sin()

  // A flat cell's sine is tiny or even 0, but there this is exactly 0 for every symmetry.
  skew = xy - yx + (yy - xx) * cos
  PageMatrix {
    a: xx + yx * cos,
    b: yx * sin,
    c: yx * sin + if skew == 0.0 { 0.0 } else { skew / sin },
    d: yy - yx * cos,
    e: origin.x,
    f: origin.y,
  }
}

// Returns a window that covers the upright rectangle between two corners. It's larger by about a
// millionth of a column and of a row, so that rounding never loses a copy.
pub fn Cell.window(self, corner: PagePoint, opposite: PagePoint) -> Shape fails Problem {
  numbers = [corner.x, corner.y, opposite.x, opposite.y]
  if not numbers.all(number => number.is_finite()) { fail Problem.not_finite }

  (from, to) = (@unturned(corner), @unturned(opposite))
  (left, right) = (min(from.x, to.x), max(from.x, to.x))
  (top, bottom) = (min(from.y, to.y), max(from.y, to.y))
  Shape.polygon([
    @just_beyond(PagePoint { x: left, y: top }, -1.0, -1.0),
    @just_beyond(PagePoint { x: right, y: top }, 1.0, -1.0),
    @just_beyond(PagePoint { x: right, y: bottom }, 1.0, 1.0),
    @just_beyond(PagePoint { x: left, y: bottom }, -1.0, 1.0),
  ])
}

// Returns a point of the window's grid that's just past the place, in the directions of the signs.
fn Cell.just_beyond(self, place: PagePoint, sign_x: F64, sign_y: F64) -> Point fails Problem {
  if @repeat is some(repeat) { return just_beyond_in(repeat, place, sign_x, sign_y) }

  side = @second_side()
  steps = F64(window_steps)
  rows = place.y / side.y
  y = nearest((rows + sign_y * margin(rows.abs())) * steps)

  // This is for the y that was chosen, since one step up a tall, slanted cell passes many columns.
  lean = F64(y) / steps * side.x / @a
  columns = place.x / @a
  x = nearest((columns - lean + sign_x * margin(columns.abs() + lean.abs())) * steps)
  Point(x, y, window_steps)
}

// One step of the grid, and the floats' own error, which grows with the distance from the origin.
// Both the distance and the margin are in cells.
fn margin(distance: F64) -> F64 { 1.0 / F64(window_steps) + 16.0 * F64.epsilon() * distance }

fn Cell.place(self, x: F64, y: F64) -> PagePoint {
  side = @second_side()
  PagePoint { x: x * @a + y * side.x, y: y * side.y }
}

fn Cell.fractions(self, place: PagePoint) -> (F64, F64) {
  if @repeat is some(repeat) {
    return fractions_in(repeat, place.x / repeat.width, place.y / repeat.height)
  }

  side = @second_side()
  y = place.y / side.y
  ((place.x - y * side.x) / @a, y)
}

fn Cell.second_side(self) -> PagePoint {
  (cos, sin) = @cos_and_sin()
  PagePoint { x: @b * cos, y: @b * sin }
}

// Each is the sine of an angle that's small when the answer is, so it keeps all of its digits in an
// upright cell and in a flat one.
fn Cell.cos_and_sin(self) -> (F64, F64) {
  from_upright = 90.0 - @degrees
  from_flat = min(@degrees, 180.0 - @degrees)
  (from_upright.to_radians().sin(), from_flat.to_radians().sin())
}

// Returns where the place was before the cell was turned.
fn Cell.unturned(self, place: PagePoint) -> PagePoint { place.turned((4 - @turns) % 4) }

fn PagePoint.turned(self, turns: QuarterTurns) -> PagePoint {
  match turns {
    0 => self
    1 => PagePoint { x: negated(@y), y: @x }
    2 => PagePoint { x: negated(@x), y: negated(@y) }
    3 => PagePoint { x: @y, y: negated(@x) }
  }
}

// Returns the matrix that does the same on a page that's had a quarter turn.
fn PageMatrix.turned(self) -> PageMatrix {
  PageMatrix { a: @d, b: negated(@c), c: negated(@b), d: @a, e: negated(@f), f: @e }
}

// Unlike -number, this leaves a 0 with no minus sign to print.
fn negated(number: F64) -> F64 { 0.0 - number }
