// Between fractions of the cell and the page that an editor draws on. Nothing else in the package
// rounds.
//
// The page has the cell's units and origin. The cell's first side lies along the x axis, and its
// second is turned from that toward the y axis.

part of cell

pub data PagePoint { x: F64, y: F64 }

// Takes (x, y) to (a * x + c * y + e, b * x + d * y + f), as in SVG, PDF and a canvas.
pub data PageMatrix { a: F64, b: F64, c: F64, d: F64, e: F64, f: F64 }

// A window's corners are on a grid with this many steps to a side.
const window_steps = 1 << 20

pub fn Cell.to_page(self, point: Point) -> PagePoint {
  denominator = F64(point.denominator())
  @place(F64(point.x) / denominator, F64(point.y) / denominator)
}

// Returns the point at a place on the page, with each coordinate rounded to a multiple of 1 / over.
// A multiple of 12 keeps every center of rotation on that grid.
pub fn Cell.snap(self, place: PagePoint, over: Int) -> Point fails Problem {
  if not (place.x.is_finite() and place.y.is_finite()) { fail Problem.not_finite }

  (x, y) = @fractions(place)
  Point(nearest(x * F64(over)), nearest(y * F64(over)), over)
}

fn nearest(number: F64) -> Int fails Problem {
  number.round().to_int() else fail Problem.out_of_range
}

// Returns what the transform does on the page.
pub fn Cell.matrix(self, transform: Transform) -> PageMatrix {
  o = transform.operation
  x_axis = @turned(o, PagePoint { x: 1.0, y: 0.0 })
  y_axis = @turned(o, PagePoint { x: 0.0, y: 1.0 })
  origin = @place(
    F64(transform.column) + F64(o.halves_x) / 2.0,
    F64(transform.row) + F64(o.halves_y) / 2.0,
  )
  PageMatrix { a: x_axis.x, b: x_axis.y, c: y_axis.x, d: y_axis.y, e: origin.x, f: origin.y }
}

// Returns a window that covers the upright rectangle between two corners. It's larger by about a
// millionth of the cell's sides, so that rounding never loses a copy.
pub fn Cell.window(self, corner: PagePoint, opposite: PagePoint) -> Shape fails Problem {
  numbers = [corner.x, corner.y, opposite.x, opposite.y]
  if not numbers.all(number => number.is_finite()) { fail Problem.not_finite }

  // The floats' own error grows with the distance from the origin, and as the cell gets flatter.
  float_error = 8.0 * F64.epsilon() * numbers.sum(number => number.abs()) * @b / @second_side().y
  margin = (@a + @b) / F64(window_steps) + float_error
  (left, right) = (min(corner.x, opposite.x) - margin, max(corner.x, opposite.x) + margin)
  (top, bottom) = (min(corner.y, opposite.y) - margin, max(corner.y, opposite.y) + margin)
  corners = [(left, top), (right, top), (right, bottom), (left, bottom)]
  Shape.polygon(corners.map(((x, y)) => @snap(PagePoint { x, y }, window_steps)))
}

fn Cell.turned(self, operation: Operation, direction: PagePoint) -> PagePoint {
  (x, y) = @fractions(direction)
  @place(
    F64(operation.xx) * x + F64(operation.xy) * y,
    F64(operation.yx) * x + F64(operation.yy) * y,
  )
}

fn Cell.place(self, x: F64, y: F64) -> PagePoint {
  side = @second_side()
  PagePoint { x: x * @a + y * side.x, y: y * side.y }
}

fn Cell.fractions(self, place: PagePoint) -> (F64, F64) {
  side = @second_side()
  y = place.y / side.y
  ((place.x - y * side.x) / @a, y)
}

fn Cell.second_side(self) -> PagePoint {
  // It's measured from upright, so that a right angle leaves no rounding error.
  lean = (90.0 - @degrees).to_radians()
  PagePoint { x: @b * lean.sin(), y: @b * lean.cos() }
}
