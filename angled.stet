// The geometry of a cell that's given by its two sides and the angle between them. The first side
// is along the page's x axis, and the second is turned from that toward the y axis.

import ./frame { Frame, frame_of }
import ./group { Lattice }
import ./layout { one_half }
import ./page { Axis, PageMatrix, PagePoint, margin, nearest, window_steps }
import ./point { Point }
import ./problem { Problem }
import ./staggered { Staggered }
import ./transform { Transform }

internal data Angled { a: F64, b: F64, degrees: F64 }

internal fn Angled.suits(self, lattice: Lattice) -> Bool {
  match lattice {
    :oblique => true
    :rectangular => @degrees == 90.0
    :rhombic => @a == @b
    :square => @a == @b and @degrees == 90.0
    :hexagonal => @a == @b and (@degrees == 120.0 or @degrees == 60.0)
  }
}

internal fn Angled.to_page(self, point: Point) -> PagePoint {
  denominator = F64(point.denominator())
  @page_point(F64(point.x) / denominator, F64(point.y) / denominator)
}

fn Angled.page_point(self, x: F64, y: F64) -> PagePoint {
  side = @second_side()
  PagePoint { x: x * @a + y * side.x, y: y * side.y }
}

internal fn Angled.from_page(self, place: PagePoint) -> (F64, F64) {
  side = @second_side()
  y = place.y / side.y
  ((place.x - y * side.x) / @a, y)
}

internal fn Angled.leans(self) -> (F64, F64) { (0.0, @second_side().x.abs() / @a) }

internal fn Angled.matrix(self, transform: Transform) -> PageMatrix {
  o = transform.operation
  origin = @page_point(
    F64(transform.column) + F64(o.halves_x) / 2.0,
    F64(transform.row) + F64(o.halves_y) / 2.0,
  )

  // These are the operation's entries for sides of length 1.
  (xx, xy, yx, yy) = (F64(o.xx), F64(o.xy) * @a / @b, F64(o.yx) * @b / @a, F64(o.yy))
  (cos, sin) = @cos_and_sin()

  // A flat cell's sine is tiny or even 0, but there this is exactly 0 for every symmetry.
  skew = xy - yx + (yy - xx) * cos
  PageMatrix {
    a: xx + yx * cos,
    b: yx * sin,
    c: yx * sin + if skew == 0.0 { 0.0 } else { skew / sin },
    d: yy - yx * cos,
    e: origin.x,
    f: origin.y,
  }
}

internal fn Angled.just_beyond(self, place: PagePoint, sign_x: F64, sign_y: F64) -> Point
    fails Problem {
  side = @second_side()
  steps = F64(window_steps)
  rows = place.y / side.y
  y = nearest((rows + sign_y * margin(rows.abs())) * steps)

  // This is for the y that was chosen, since one step up a tall, slanted cell passes many columns.
  lean = F64(y) / steps * side.x / @a
  columns = place.x / @a
  x = nearest((columns - lean + sign_x * margin(columns.abs() + lean.abs())) * steps)
  Point(x, y, window_steps)
}

fn Angled.second_side(self) -> PagePoint {
  (cos, sin) = @cos_and_sin()
  PagePoint { x: @b * cos, y: @b * sin }
}

// Each is the sine of an angle that's small when the answer is, so it keeps all of its digits in an
// upright cell and in a flat one.
fn Angled.cos_and_sin(self) -> (F64, F64) {
  from_upright = 90.0 - @degrees
  from_flat = min(@degrees, 180.0 - @degrees)
  (from_upright.to_radians().sin(), from_flat.to_radians().sin())
}

internal fn Angled.frame(self) -> Frame? {
  if @suits(:rectangular) { return frame_of((1, 0), (0, 1)) }
  if @suits(:hexagonal) {
    return frame_of((1, 0), (if @degrees == 60.0 { -1 } else { 1 }, 2))
  }

  none
}

// This is for a rectangle.
internal fn Angled.stretched_to(self, length: F64, axis: Axis) -> Angled {
  match axis {
    :x => Angled { ..self, a: length }
    :y => Angled { ..self, b: length }
  }
}

// Once a hexagonal cell is stretched, its sides and angle can't say that each row slides by exactly
// a half, and it would lose its tile. So it's stretched as this brick.
internal fn Angled.as_half_brick(self) -> Staggered {
  Staggered {
    width: @a,
    height: @second_side().y,
    layout: :brick(one_half, if @degrees == 60.0 { :forward } else { :backward }),
  }
}

// This is for a square or a hexagonal cell.
internal fn Angled.scaled_to(self, length: F64, axis: Axis) -> Angled {
  side = if @degrees == 90.0 or axis == :x { length } else { length / 3.0.sqrt() }
  Angled { ..self, a: side, b: side }
}
