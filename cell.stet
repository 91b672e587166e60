// The parallelogram that a pattern repeats.

part drawing, resize, snap

import ./angled { Angled }
import ./group { Lattice }
import ./kind { Kind }
import ./layout { Layout, Offset, is_offset, offset_of }
import ./page { Axis, PageMatrix, PagePoint, QuarterTurns, nearest }
import ./point { Point }
import ./problem { Problem }
import ./shape { Shape }
import ./staggered { Staggered }
import ./transform { Metric, Transform }

pub type Cell {
  // The lengths of the first and second sides, in any unit, and the angle between them. These are
  // only for callers to read, since they're rounded in a drop, a brick or a diamond.
  pub readonly a: F64,
  pub readonly b: F64,
  pub readonly degrees: F64,
  // The package works from these two alone.
  internal readonly kind: Kind,
  internal readonly turns: QuarterTurns,
}
  claim if @kind is :angled(given) { identical(given, Angled { a: @a, b: @b, degrees: @degrees }) }

pub Cell is Equal

pub fn Cell.new(a: F64, b: F64, degrees: F64 = 90.0) -> Cell fails Problem {
  claim succeeds
    == (0.0 < a < F64.infinity() and 0.0 < b < F64.infinity() and 0.0 < degrees < 180.0)
  claim if succeeds {
    result.a == a and result.b == b and result.degrees == degrees and result.kind is :angled(_)
  }

  has_area = a > 0.0 and b > 0.0 and 0.0 < degrees < 180.0
  if not (has_area and a.is_finite() and b.is_finite()) { fail Problem.impossible_cell }
  Cell { a, b, degrees, kind: :angled(Angled { a, b, degrees }), turns: 0 }
}

// Returns the cell whose sides are (width, f * height) and (0, height), where f is numerator /
// over.
pub fn Cell.drop(width: F64, height: F64, numerator: Int, over: Int) -> Cell fails Problem {
  claim succeeds == (is_length(width) and is_length(height) and is_offset(numerator, over))
  claim if succeeds and numerator == 0 { Cell(width, height) returns plain and result == plain }
  claim if succeeds and numerator != 0 {
    result.kind is :staggered(given) and given.layout is :drop(f) and f.is_equal_to(numerator, over)
  }

  offset_cell(width, height, numerator, over, offset => :drop(offset))
}

// Returns the cell whose sides are (width, 0) and (f * width, height), where f is numerator / over.
pub fn Cell.brick(width: F64, height: F64, numerator: Int, over: Int) -> Cell fails Problem {
  claim succeeds == (is_length(width) and is_length(height) and is_offset(numerator, over))
  claim if succeeds and numerator == 0 { Cell(width, height) returns plain and result == plain }
  claim if succeeds and numerator != 0 {
    result.kind is :staggered(given)
      and given.layout is :brick(f, :forward)
      and f.is_equal_to(numerator, over)
  }

  offset_cell(width, height, numerator, over, offset => :brick(offset, :forward))
}

// Returns a drop or a brick, which by 0 is just a rectangle.
fn offset_cell(
  width: F64,
  height: F64,
  numerator: Int,
  over: Int,
  layout_by: pure fn(Offset) -> Layout,
) -> Cell fails Problem {
  check_size(width, height)
  offset = offset_of(numerator, over)
  if numerator == 0 { return Cell(width, height) }
  cell_of(:staggered(Staggered { width, height, layout: layout_by(offset) }))
}

// Returns the cell whose sides are (width / 2, height / 2) and (-width / 2, height / 2). The
// mirrors of cm and cmm are on its diagonals, and so are upright.
pub fn Cell.diamond(width: F64, height: F64) -> Cell fails Problem {
  claim succeeds == (is_length(width) and is_length(height))
  claim if succeeds {
    result.kind == :staggered(Staggered { width, height, layout: :diamond })
  }

  check_size(width, height)
  cell_of(:staggered(Staggered { width, height, layout: :diamond }))
}

internal fn cell_of(kind: Kind, turns: QuarterTurns = 0) -> Cell {
  (a, b, degrees) = kind.sides_and_angle()
  Cell { a, b, degrees, kind, turns }
}

pub spec fn is_length(length: F64) -> Bool { 0.0 < length < F64.infinity() }

fn check_size(width: F64, height: F64) fails Problem {
  if not (width > 0.0 and width.is_finite()) { fail Problem.impossible_width }
  if not (height > 0.0 and height.is_finite()) { fail Problem.impossible_height }
}

// Returns the cell after a quarter turn on the page, which takes the place (x, y) to (-y, x).
pub fn Cell.turned(self) -> Cell { Cell { ..self, turns: (@turns + 1) % 4 } }

// There's no tolerance, because in a cell that's nearly right every turn would skew the motif.
pub fn Cell.suits(self, lattice: Lattice) -> Bool { @kind.suits(lattice) }

// Whether the metric agrees with all that's known exactly of the cell's own, in which aa is a², bb
// is b², and ab is 2 * a * b * cos(degrees).
pub spec fn Cell.may_have(self, metric: Metric) -> Bool {
  match @kind {
    :angled(Angled { a, b, degrees }) => (if a == b { metric.aa == metric.bb })
      and (if degrees == 90.0 { metric.ab == 0 })
      and (if a == b and degrees == 60.0 { metric.ab == metric.aa })
      and (if a == b and degrees == 120.0 { metric.ab == -metric.aa })
    :staggered(Staggered { width, height, layout }) => if layout is :diamond {
      metric.aa == metric.bb and if width == height { metric.ab == 0 }
    }
  }
}
