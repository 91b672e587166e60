// The parallelogram that a pattern repeats.

part page, repeat_page, resize, snap

import ./group { Lattice }
import ./point { Point }
import ./problem { Problem }
import ./repeat { Repeat, check_size, is_length, is_offset, offset_of, one_half }
import ./shape { Shape }
import ./transform { Metric, Slide, Transform }

internal type QuarterTurns = Int where 0 <= it <= 3

// The lengths of the first and second sides, in any unit, and the angle between them. In a cell
// that's given by its width and height, those three are rounded, and decide nothing.
pub type Cell {
  pub readonly a: F64,
  pub readonly b: F64,
  pub readonly degrees: F64,
  internal readonly repeat: Repeat? = none,
  internal readonly turns: QuarterTurns = 0,
}

pub Cell is Equal

pub fn Cell.new(a: F64, b: F64, degrees: F64 = 90.0) -> Cell fails Problem {
  claim succeeds
    == (0.0 < a < F64.infinity() and 0.0 < b < F64.infinity() and 0.0 < degrees < 180.0)
  claim if succeeds {
    result.a == a and result.b == b and result.degrees == degrees and result.repeat is none
  }

  has_area = a > 0.0 and b > 0.0 and 0.0 < degrees < 180.0
  if not (has_area and a.is_finite() and b.is_finite()) { fail Problem.impossible_cell }
  Cell { a, b, degrees }
}

// Returns the cell whose sides are (width, f * height) and (0, height), where f is numerator /
// over.
pub fn Cell.drop(width: F64, height: F64, numerator: Int, over: Int) -> Cell fails Problem {
  claim succeeds == (is_length(width) and is_length(height) and is_offset(numerator, over))
  claim if succeeds and numerator == 0 { Cell(width, height) returns plain and result == plain }
  claim if succeeds and numerator != 0 {
    result.repeat?.layout is some(:drop(f)) and f.is_equal_to(numerator, over)
  }

  check_size(width, height)
  offset = offset_of(numerator, over)
  if numerator == 0 { return Cell(width, height) }
  cell_of(Repeat { width, height, layout: :drop(offset) })
}

// Returns the cell whose sides are (width, 0) and (f * width, height), where f is numerator / over.
pub fn Cell.brick(width: F64, height: F64, numerator: Int, over: Int) -> Cell fails Problem {
  claim succeeds == (is_length(width) and is_length(height) and is_offset(numerator, over))
  claim if succeeds and numerator == 0 { Cell(width, height) returns plain and result == plain }
  claim if succeeds and numerator != 0 {
    result.repeat?.layout is some(:brick(f)) and f.is_equal_to(numerator, over)
  }

  check_size(width, height)
  offset = offset_of(numerator, over)
  if numerator == 0 { return Cell(width, height) }
  cell_of(Repeat { width, height, layout: :brick(offset) })
}

// Returns the cell whose sides are (width / 2, height / 2) and (-width / 2, height / 2). The
// mirrors of cm and cmm are on its diagonals, and so are upright.
pub fn Cell.diamond(width: F64, height: F64) -> Cell fails Problem {
  claim succeeds == (is_length(width) and is_length(height))
  claim if succeeds { result.repeat == Repeat { width, height, layout: :diamond } }

  check_size(width, height)
  cell_of(Repeat { width, height, layout: :diamond })
}

fn cell_of(repeat: Repeat, turns: QuarterTurns = 0) -> Cell {
  (a, b, degrees) = sides_and_angle(repeat)
  Cell { a, b, degrees, repeat, turns }
}

fn sides_and_angle(repeat: Repeat) -> (F64, F64, F64) {
  (width, height) = (repeat.width, repeat.height)
  match repeat.layout {
    :drop(offset) => {
      f = F64(offset.numerator) / F64(offset.denominator)
      (width.hypot(f * height), height, (width / height).atan2(f).to_degrees())
    }
    :brick(offset) => {
      f = F64(offset.numerator) / F64(offset.denominator)
      (width, height.hypot(f * width), (height / width).atan2(f).to_degrees())
    }
    :backward_half_brick =>
      (width, height.hypot(0.5 * width), (height / width).atan2(-0.5).to_degrees())
    :diamond => {
      // Scaling by a power of two keeps a tiny side from rounding to 0, and a huge one finite.
      (_, power) = max(width, height).frexp()
      side = width.ldexp(-power).hypot(height.ldexp(-power)).ldexp(power - 1)
      (side, side, 2.0 * width.atan2(height).to_degrees())
    }
  }
}

// Returns the cell after a quarter turn on the page, which takes the place (x, y) to (-y, x).
pub fn Cell.turned(self) -> Cell { Cell { ..self, turns: (@turns + 1) % 4 } }

// There's no tolerance, because in a cell that's nearly right every turn would skew the motif.
pub fn Cell.suits(self, lattice: Lattice) -> Bool {
  if @repeat is some(repeat) { return repeat.suits(lattice) }

  match lattice {
    :oblique => true
    :rectangular => @degrees == 90.0
    :rhombic => @a == @b
    :square => @a == @b and @degrees == 90.0
    :hexagonal => @a == @b and (@degrees == 120.0 or @degrees == 60.0)
  }
}

// Whether the metric agrees with all that's known exactly of the cell's own, in which aa is a², bb
// is b², and ab is 2 * a * b * cos(degrees).
pub spec fn Cell.may_have(self, metric: Metric) -> Bool {
  if @repeat is some(repeat) {
    if repeat.layout is not :diamond { return true }
    return metric.aa == metric.bb and if repeat.width == repeat.height { metric.ab == 0 }
  }

  (if @a == @b { metric.aa == metric.bb })
    and (if @degrees == 90.0 { metric.ab == 0 })
    and (if @a == @b and @degrees == 60.0 { metric.ab == metric.aa })
    and (if @a == @b and @degrees == 120.0 { metric.ab == -metric.aa })
}
