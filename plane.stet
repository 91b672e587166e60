// What it means for a place to be on a line. Only claims use this file, and it calls none of the
// code that they judge.

part proofs/signs, proofs/segments

import ./point { Point }

// Any place with rational coordinates, which are x / (2 * half) and y / (2 * half). Unlike a
// Point's, its numbers have no limit and needn't be in lowest terms.
pub spec data Spot { x: Int, y: Int, half: Int } where half > 0

pub spec fn spot(point: Point) -> Spot { Spot { x: point.x, y: point.y, half: point.half } }

// These three are only used for their signs. This is positive if `to` is further right.
pub spec fn Spot.run(self, to: Spot) -> Int {
  opaque
  to.x * @half - @x * to.half
}

// Positive if `to` is higher.
pub spec fn Spot.rise(self, to: Spot) -> Int {
  opaque
  to.y * @half - @y * to.half
}

// Positive if c is to the left of the line from a to b, and 0 if it's on that line.
pub spec fn turn(a: Spot, b: Spot, c: Spot) -> Int {
  opaque
  (a.x * b.y - a.y * b.x) * c.half
    + (b.x * c.y - b.y * c.x) * a.half
    + (c.x * a.y - c.y * a.x) * b.half
}

// Whether the spot is on the segment from a to b, including its ends.
pub spec fn Spot.is_between(self, a: Spot, b: Spot) -> Bool {
  turn(a, b, self) == 0
    and not have_one_sign(@run(a), @run(b))
    and not have_one_sign(@rise(a), @rise(b))
}

pub spec fn have_one_sign(a: Int, b: Int) -> Bool { (a > 0 and b > 0) or (a < 0 and b < 0) }

pub spec fn segments_touch(a: Spot, b: Spot, c: Spot, d: Spot) -> Bool {
  opaque
  any s: Spot { s.is_between(a, b) and s.is_between(c, d) }
}
