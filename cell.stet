// The parallelogram that a pattern repeats.

part page

import ./group { Lattice }
import ./point { Point }
import ./problem { Problem }
import ./shape { Shape }
import ./transform { Metric, Transform }

internal type QuarterTurns = Int where 0 <= it <= 3

// The lengths of the first and second sides, in any unit, and the angle between them.
pub type Cell {
  pub readonly a: F64,
  pub readonly b: F64,
  pub readonly degrees: F64,
  internal readonly turns: QuarterTurns = 0,
}

pub Cell is Equal

pub fn Cell.new(a: F64, b: F64, degrees: F64 = 90.0) -> Cell fails Problem {
  claim succeeds
    == (0.0 < a < F64.infinity() and 0.0 < b < F64.infinity() and 0.0 < degrees < 180.0)
  claim if succeeds {
    result.a == a and result.b == b and result.degrees == degrees
  }

  has_area = a > 0.0 and b > 0.0 and 0.0 < degrees < 180.0
  if not (has_area and a.is_finite() and b.is_finite()) { fail Problem.impossible_cell }
  Cell { a, b, degrees }
}

// Returns the cell after a quarter turn on the page, which takes the place (x, y) to (-y, x).
pub fn Cell.turned(self) -> Cell { Cell { ..self, turns: (@turns + 1) % 4 } }

// There's no tolerance, because in a cell that's nearly right every turn would skew the motif.
pub fn Cell.suits(self, lattice: Lattice) -> Bool {
  match lattice {
    :oblique => true
    :rectangular => @degrees == 90.0
    :rhombic => @a == @b
    :square => @a == @b and @degrees == 90.0
    :hexagonal => @a == @b and (@degrees == 120.0 or @degrees == 60.0)
  }
}

// Whether the metric agrees with all that's known exactly of the cell's own, in which aa is a², bb
// is b², and ab is 2 * a * b * cos(degrees).
pub spec fn Cell.may_have(self, metric: Metric) -> Bool {
  (if @a == @b { metric.aa == metric.bb })
    and (if @degrees == 90.0 { metric.ab == 0 })
    and (if @a == @b and @degrees == 60.0 { metric.ab == metric.aa })
    and (if @a == @b and @degrees == 120.0 { metric.ab == -metric.aa })
}
