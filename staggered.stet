// The geometry of a drop, a brick or a diamond, which textile designers give by an upright width
// and height.

import ./frame { Frame, frame_of }
import ./group { Lattice }
import ./layout { Layout }
import ./page { Axis, PageMatrix, PagePoint, margin, nearest, window_steps }
import ./point { Point }
import ./problem { Problem }
import ./transform { Slide, Transform }

internal data Staggered { width: F64, height: F64, layout: Layout }

internal fn Staggered.rounded_sides_and_angle(self) -> (F64, F64, F64) {
  (width, height) = (@width, @height)
  match @layout {
    :drop(offset) => {
      f = F64(offset.numerator) / F64(offset.denominator)
      (width.hypot(f * height), height, (width / height).atan2(f).to_degrees())
    }
    :brick(offset) => {
      f = F64(offset.numerator) / F64(offset.denominator)
      (width, height.hypot(f * width), (height / width).atan2(f).to_degrees())
    }
    :backward_half_brick =>
      (width, height.hypot(0.5 * width), (height / width).atan2(-0.5).to_degrees())
    :diamond => {
      // Scaling by a power of two keeps a tiny side from rounding to 0, and a huge one finite.
      (_, power) = max(width, height).frexp()
      side = width.ldexp(-power).hypot(height.ldexp(-power)).ldexp(power - 1)
      (side, side, 2.0 * width.atan2(height).to_degrees())
    }
  }
}

internal fn Staggered.suits(self, lattice: Lattice) -> Bool {
  match lattice {
    :oblique => true
    :rhombic => @layout is :diamond
    :rectangular | :square => @layout is :diamond and @width == @height
    :hexagonal => false
  }
}

internal fn Staggered.to_page(self, point: Point) -> PagePoint {
  @page_point(point.x, point.y, point.denominator())
}

// Returns the place of the point (x / over, y / over). The sums are exact, so a point that's on an
// axis of the page comes out on it.
fn Staggered.page_point(self, x: Slide, y: Slide, over: Int) -> PagePoint {
  s = @layout.sides()
  whole = F64(i128(over) * s.over)
  PagePoint {
    x: F64(s.xx * x + s.xy * y) / whole * @width,
    y: F64(s.yx * x + s.yy * y) / whole * @height,
  }
}

internal fn Staggered.from_page(self, place: PagePoint) -> (F64, F64) {
  @fractions_at(place.x / @width, place.y / @height)
}

// Returns the fractions of the cell at the place that's so many widths and heights from the origin.
fn Staggered.fractions_at(self, widths: F64, heights: F64) -> (F64, F64) {
  s = @layout.sides()
  scale = F64(s.determinant()) / F64(s.over)
  (
    (F64(s.yy) * widths - F64(s.xy) * heights) / scale,
    (F64(s.xx) * heights - F64(s.yx) * widths) / scale,
  )
}

internal fn Staggered.leans(self) -> (F64, F64) {
  s = @layout.sides()
  (F64(s.yx) / F64(s.yy), F64(s.xy).abs() / F64(s.xx))
}

internal fn Staggered.matrix(self, transform: Transform) -> PageMatrix {
  (s, o) = (@layout.sides(), transform.operation)
  (x, y) = transform.slide_in_halves()
  origin = @page_point(x, y, over: 2)

  // These are the sides after the operation, and the matrix takes the cell's own onto them. All
  // that cancels does so in whole numbers, so a symmetry's entries are exactly 0, 1 or -1.
  (xx, xy) = (s.xx * o.xx + s.xy * o.yx, s.xx * o.xy + s.xy * o.yy)
  (yx, yy) = (s.yx * o.xx + s.yy * o.yx, s.yx * o.xy + s.yy * o.yy)
  whole = F64(s.determinant())
  PageMatrix {
    a: F64(xx * s.yy - xy * s.yx) / whole,
    b: times_ratio(F64(yx * s.yy - yy * s.yx) / whole, @height, @width),
    c: times_ratio(F64(xy * s.xx - xx * s.xy) / whole, @width, @height),
    d: F64(yy * s.xx - yx * s.xy) / whole,
    e: origin.x,
    f: origin.y,
  }
}

// A 0 stays 0, even if the ratio is too large for a float.
fn times_ratio(entry: F64, top: F64, bottom: F64) -> F64 {
  if entry == 0.0 { 0.0 } else { entry * (top / bottom) }
}

// Rounding both fractions to the window's grid moves a place by less than one step of the width and
// of the height, which the margin allows for.
internal fn Staggered.just_beyond(self, place: PagePoint, sign_x: F64, sign_y: F64) -> Point
    fails Problem {
  (widths, heights) = (place.x / @width, place.y / @height)
  extra = margin(widths.abs() + heights.abs())
  (x, y) = @fractions_at(widths + sign_x * extra, heights + sign_y * extra)
  steps = F64(window_steps)
  Point(nearest(x * steps), nearest(y * steps), window_steps)
}

internal fn Staggered.frame(self) -> Frame {
  match @layout {
    :drop(f) => frame_of((Int(f.denominator), -Int(f.numerator)), (0, 1))
    :brick(f) => frame_of((1, 0), (-Int(f.numerator), Int(f.denominator)))
    :backward_half_brick => frame_of((1, 0), (1, 2))
    :diamond => frame_of((1, -1), (1, 1))
  }
}

internal fn Staggered.stretched_to(self, length: F64, axis: Axis) -> Staggered {
  (columns, rows) = @layout.columns_and_rows()
  match axis {
    :x => Staggered { ..self, width: length / F64(columns) }
    :y => Staggered { ..self, height: length / F64(rows) }
  }
}

// This is for a square diamond, whose tile is as wide and as high as it is.
internal fn Staggered.scaled_to(self, length: F64) -> Staggered {
  Staggered { ..self, width: length, height: length }
}
