// Values for generated tests.

import ./point { Point }

type Twelfths = Int where -30 <= it <= 30

// A point near the origin. Its denominator is small, so it's often on a mirror or a center.
pub type Near { x: Twelfths, y: Twelfths, over: Over }
type Over = twelve | six | four | seven

pub fn Near.point(self) -> Point {
  over = match @over {
    :twelve => 12
    :six => 6
    :four => 4
    :seven => 7
  }

  Point(@x, @y, over)
}
