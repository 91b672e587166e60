// The geometry of a drop, a brick or a diamond, which textile designers give by an upright width
// and height.

import ./frame { Frame, frame_of }
import ./group { Lattice }
import ./layout { Layout }
import ./page { Axis, PageMatrix, PagePoint, margin, nearest, window_steps }
import ./point { Point }
import ./problem { Problem }
import ./transform { Slide, Transform }

internal data Staggered { width: F64, height: F64, layout: Layout }

internal fn Staggered.rounded_sides_and_angle(self) -> (F64, F64, F64) {
  s = @layout.sides()
  if s.xy == 0 {
    (first, degrees) = leaning_side(F64(s.yx) / F64(s.over), along: @height, across: @width)
    return (first, @height, degrees)
  }

  if s.yx == 0 {
    (second, degrees) = leaning_side(F64(s.xy) / F64(s.over), along: @width, across: @height)
    return (@width, second, degrees)
  }

  // Neither side is along an axis, so they mirror each other in the y axis. Scaling by a power of
  // two keeps a tiny side from rounding to 0, and a huge one finite.
  (x, y) = (F64(s.xx) * @width, F64(s.yx) * @height)
  (_, power) = max(x, y).frexp()
  side = (x.ldexp(-power).hypot(y.ldexp(-power)) / F64(s.over)).ldexp(power)
  (side, side, 2.0 * x.atan2(y).to_degrees())
}

// Where one side of a cell runs `along` an axis, the other goes `across` it and leans by a fraction
// of that side. Returns the leaning side's length, and the angle between the two.
fn leaning_side(lean: F64, along: F64, across: F64) -> (F64, F64) {
  (across.hypot(lean * along), (across / along).atan2(lean).to_degrees())
}

internal fn Staggered.suits(self, lattice: Lattice) -> Bool {
  match lattice {
    :oblique => true
    :rhombic => @layout is :diamond
    :rectangular | :square => @layout is :diamond and @width == @height
    :hexagonal => false
  }
}

internal fn Staggered.to_page(self, point: Point) -> PagePoint {
  @page_point(point.x, point.y, point.denominator())
}

// Returns the place of the point (x / over, y / over). The sums are exact, so a point that's on an
// axis of the page comes out on it.
fn Staggered.page_point(self, x: Slide, y: Slide, over: Int) -> PagePoint {
  s = @layout.sides()
  whole = F64(i128(over) * s.over)
  PagePoint {
    x: F64(s.xx * x + s.xy * y) / whole * @width,
    y: F64(s.yx * x + s.yy * y) / whole * @height,
  }
}

internal fn Staggered.from_page(self, place: PagePoint) -> (F64, F64) {
  @fractions_at(place.x / @width, place.y / @height)
}

// Returns the fractions of the cell at the place that's so many widths and heights from the origin.
fn Staggered.fractions_at(self, widths: F64, heights: F64) -> (F64, F64) {
  s = @layout.sides()
  scale = F64(s.determinant()) / F64(s.over)
  (
    (F64(s.yy) * widths - F64(s.xy) * heights) / scale,
    (F64(s.xx) * heights - F64(s.yx) * widths) / scale,
  )
}

internal fn Staggered.leans(self) -> (F64, F64) {
  s = @layout.sides()
  (F64(s.yx) / F64(s.yy), F64(s.xy).abs() / F64(s.xx))
}

internal fn Staggered.matrix(self, transform: Transform) -> PageMatrix {
  (s, o) = (@layout.sides(), transform.operation)
  (x, y) = transform.slide_in_halves()
  origin = @page_point(x, y, over: 2)

  // These are the sides after the operation, and the matrix takes the cell's own onto them. All
  // that cancels does so in whole numbers, so a symmetry's entries are exactly 0, 1 or -1.
  (xx, xy) = (s.xx * o.xx + s.xy * o.yx, s.xx * o.xy + s.xy * o.yy)
  (yx, yy) = (s.yx * o.xx + s.yy * o.yx, s.yx * o.xy + s.yy * o.yy)
  whole = F64(s.determinant())
  PageMatrix {
    a: F64(xx * s.yy - xy * s.yx) / whole,
    b: times_ratio(F64(yx * s.yy - yy * s.yx) / whole, @height, @width),
    c: times_ratio(F64(xy * s.xx - xx * s.xy) / whole, @width, @height),
    d: F64(yy * s.xx - yx * s.xy) / whole,
    e: origin.x,
    f: origin.y,
  }
}

// A 0 stays 0, even if the ratio is too large for a float.
fn times_ratio(entry: F64, top: F64, bottom: F64) -> F64 {
  if entry == 0.0 { 0.0 } else { entry * (top / bottom) }
}

// Rounding both fractions to the window's grid moves a place by less than one step of the width and
// of the height, which the margin allows for.
internal fn Staggered.just_beyond(self, place: PagePoint, sign_x: F64, sign_y: F64) -> Point
    fails Problem {
  (widths, heights) = (place.x / @width, place.y / @height)
  extra = margin(widths.abs() + heights.abs())
  (x, y) = @fractions_at(widths + sign_x * extra, heights + sign_y * extra)
  steps = F64(window_steps)
  Point(nearest(x * steps), nearest(y * steps), window_steps)
}

// A side of the cell that's along an axis is a side of the tile too. Otherwise the tile's side
// takes as many of each as cancel across that axis, and no fewer will, since an offset is in lowest
// terms.
internal fn Staggered.frame(self) -> Frame {
  s = @layout.sides()
  frame_of(
    along_x: if s.yx == 0 { (1, 0) } else { (s.yy, -s.yx) },
    along_y: if s.xy == 0 { (0, 1) } else { (-s.xy, s.xx) },
  )
}

internal fn Staggered.stretched_to(self, length: F64, axis: Axis) -> Staggered {
  (s, frame) = (@layout.sides(), @frame())
  match axis {
    :x => {
      widths = F64(s.xx * frame.along_x.columns + s.xy * frame.along_x.rows) / F64(s.over)
      Staggered { ..self, width: length / widths }
    }
    :y => {
      heights = F64(s.yx * frame.along_y.columns + s.yy * frame.along_y.rows) / F64(s.over)
      Staggered { ..self, height: length / heights }
    }
  }
}

// This is for a square diamond, whose tile is as wide and as high as it is.
internal fn Staggered.scaled_to(self, length: F64) -> Staggered {
  Staggered { ..self, width: length, height: length }
}
