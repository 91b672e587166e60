// Values for generated tests.

import ../cell { Cell }
import ../group { Group }
import ../pattern { Pattern }
import ../point { Point }

type Twelfths = Int where -30 <= it <= 30

// A point near the origin. Its denominator is small, so it's often on a mirror or a center.
pub type Near { x: Twelfths, y: Twelfths, over: Over }
type Over = twelve | six | four | seven

pub fn Near.point(self) -> Point {
  over = match @over {
    :twelve => 12
    :six => 6
    :four => 4
    :seven => 7
  }

  Point(@x, @y, over)
}

// The group on a cell that suits it. Only the hexagonal groups have both an acute and an obtuse
// one.
pub fn pattern_of(group: Group, is_acute: Bool = false) -> Pattern {
  degrees = if group.lattice != :hexagonal { 90.0 } else if is_acute { 60.0 } else { 120.0 }
  Pattern(group, Cell(1.0, 1.0, degrees))
}
