// The page calls for a cell that's given by its width and height, before any quarter turns. They
// work from its exact shape, and never from its rounded sides and angle.

part of cell

// Returns the place of the point (x / over, y / over). The sums are exact, so a point that's on an
// axis of the page comes out on it.
fn place_in(repeat: Repeat, x: Slide, y: Slide, over: Int) -> PagePoint {
  s = repeat.layout.sides()
  whole = F64(i128(over) * s.over)
  PagePoint {
    x: F64(s.xx * x + s.xy * y) / whole * repeat.width,
    y: F64(s.yx * x + s.yy * y) / whole * repeat.height,
  }
}

// Returns the fractions of the cell at the place that's so many widths and heights from the origin.
fn fractions_in(repeat: Repeat, widths: F64, heights: F64) -> (F64, F64) {
  s = repeat.layout.sides()
  scale = F64(s.determinant()) / F64(s.over)
  (
    (F64(s.yy) * widths - F64(s.xy) * heights) / scale,
    (F64(s.xx) * heights - F64(s.yx) * widths) / scale,
  )
}

fn matrix_in(repeat: Repeat, transform: Transform) -> PageMatrix {
  (s, o) = (repeat.layout.sides(), transform.operation)
  (x, y) = transform.slide_in_halves()
  origin = place_in(repeat, x, y, over: 2)

  // These are the sides after the operation, and the matrix takes the cell's own onto them. All
  // that cancels does so in whole numbers, so a symmetry's entries are exactly 0, 1 or -1.
  (xx, xy) = (s.xx * o.xx + s.xy * o.yx, s.xx * o.xy + s.xy * o.yy)
  (yx, yy) = (s.yx * o.xx + s.yy * o.yx, s.yx * o.xy + s.yy * o.yy)
  whole = F64(s.determinant())
  PageMatrix {
    a: F64(xx * s.yy - xy * s.yx) / whole,
    b: times_ratio(F64(yx * s.yy - yy * s.yx) / whole, repeat.height, repeat.width),
    c: times_ratio(F64(xy * s.xx - xx * s.xy) / whole, repeat.width, repeat.height),
    d: F64(yy * s.xx - yx * s.xy) / whole,
    e: origin.x,
    f: origin.y,
  }
}

// A 0 stays 0, even if the ratio is too large for a float.
fn times_ratio(entry: F64, top: F64, bottom: F64) -> F64 {
  if entry == 0.0 { 0.0 } else { entry * (top / bottom) }
}

// Rounding both fractions to the window's grid moves a place by less than one step of the width and
// of the height, which the margin allows for.
fn just_beyond_in(repeat: Repeat, place: PagePoint, sign_x: F64, sign_y: F64) -> Point
    fails Problem {
  (widths, heights) = (place.x / repeat.width, place.y / repeat.height)
  extra = margin(widths.abs() + heights.abs())
  (x, y) = fractions_in(repeat, widths + sign_x * extra, heights + sign_y * extra)
  steps = F64(window_steps)
  Point(nearest(x * steps), nearest(y * steps), window_steps)
}
