// The parallelogram that a pattern repeats.

part page

import ./group { Lattice }
import ./point { Point }
import ./problem { Problem }
import ./shape { Shape }
import ./transform { Operation, Transform }

// The lengths of the first and second sides, in any unit, and the angle between them.
pub type Cell { pub readonly a: F64, pub readonly b: F64, pub readonly degrees: F64 }

pub Cell is Equal

pub fn Cell.new(a: F64, b: F64, degrees: F64 = 90.0) -> Cell fails Problem {
  claim succeeds
    == (0.0 < a < F64.infinity() and 0.0 < b < F64.infinity() and 0.0 < degrees < 180.0)
  claim if succeeds {
    result.a == a and result.b == b and result.degrees == degrees
  }

  has_area = a > 0.0 and b > 0.0 and 0.0 < degrees < 180.0
  if not (has_area and a.is_finite() and b.is_finite()) { fail Problem.impossible_cell }
  Cell { a, b, degrees }
}

// There's no tolerance, because in a cell that's nearly right every turn would skew the motif.
pub fn Cell.suits(self, lattice: Lattice) -> Bool {
  match lattice {
    :oblique => true
    :rectangular => @degrees == 90.0
    :rhombic => @a == @b
    :square => @a == @b and @degrees == 90.0
    :hexagonal => @a == @b and (@degrees == 120.0 or @degrees == 60.0)
  }
}
