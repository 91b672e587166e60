// What it means for a place to be in a shape. Only claims use this file, and it calls none of the
// code that they judge.

part proofs/signs, proofs/segments, proofs/winding, proofs/overlap, proofs/moving, proofs/bounds

import ./point { Point }
import ./transform { Operation, Transform }

// Any place with rational coordinates, which are x / (2 * half) and y / (2 * half). Unlike a
// Point's, its numbers have no limit and needn't be in lowest terms.
pub spec data Spot { x: Int, y: Int, half: Int } where half > 0

pub spec fn spot(point: Point) -> Spot { Spot { x: point.x, y: point.y, half: point.half } }

// These three are only used for their signs. This is positive if `to` is further right.
pub spec fn Spot.run(self, to: Spot) -> Int {
  opaque
  to.x * @half - @x * to.half
}

// Positive if `to` is higher.
pub spec fn Spot.rise(self, to: Spot) -> Int {
  opaque
  to.y * @half - @y * to.half
}

// Positive if c is to the left of the line from a to b, and 0 if it's on that line.
pub spec fn turn(a: Spot, b: Spot, c: Spot) -> Int {
  opaque
  (a.x * b.y - a.y * b.x) * c.half
    + (b.x * c.y - b.y * c.x) * a.half
    + (c.x * a.y - c.y * a.x) * b.half
}

// Whether the spot is on the segment from a to b, including its ends.
pub spec fn Spot.is_between(self, a: Spot, b: Spot) -> Bool {
  turn(a, b, self) == 0
    and not have_one_sign(@run(a), @run(b))
    and not have_one_sign(@rise(a), @rise(b))
}

pub spec fn have_one_sign(a: Int, b: Int) -> Bool { (a > 0 and b > 0) or (a < 0 and b < 0) }

pub spec fn segments_touch(a: Spot, b: Spot, c: Spot, d: Spot) -> Bool {
  opaque
  any s: Spot { s.is_between(a, b) and s.is_between(c, d) }
}

// The spots of a dot, a stroke or a polygon. Each corner is the end of one edge.
pub spec data Region { corners: [Spot], is_filled: Bool } where corners.size > 0

// Returns the start of the edge that ends at a corner. A stroke's first edge has no length.
pub spec fn Region.start(self, index: Int) -> Spot {
  require 0 <= index <= @corners.size

  @corners[if index > 0 { index - 1 } else if @is_filled { @corners.size - 1 } else { 0 }]
}

pub spec fn Region.has_on_outline(self, s: Spot) -> Bool {
  any index in 0..@corners.size { s.is_between(@start(index), @corners[index]) }
}

// SVG's nonzero rule counts the edges that cross a ray from the spot. This ray goes to the right,
// and an edge counts 1 if it crosses going up, and -1 going down.
pub spec fn crossing(from: Spot, to: Spot, s: Spot) -> Int {
  if s.rise(from) <= 0 < s.rise(to) and turn(from, to, s) > 0 { return 1 }
  if s.rise(to) <= 0 < s.rise(from) and turn(from, to, s) < 0 { return -1 }
  0
}

// Returns the total for the first `count` edges.
pub spec fn Region.crossings(self, s: Spot, count: Int) -> Int {
  require 0 <= count <= @corners.size

  if count == 0 { return 0 }
  @crossings(s, count - 1) + crossing(@start(count - 1), @corners[count - 1], s)
}

pub spec fn Region.surrounds(self, s: Spot) -> Bool {
  @is_filled and @crossings(s, @corners.size) != 0
}

pub spec fn Region.covers(self, s: Spot) -> Bool {
  opaque
  @has_on_outline(s) or @surrounds(s)
}

// Whether the two regions share a spot.
pub spec fn Region.overlaps(self, other: Region) -> Bool {
  opaque
  any s: Spot { @covers(s) and other.covers(s) }
}

// A transform with no limit on its slide.
pub spec data Motion { operation: Operation, column: Int, row: Int }

pub spec fn motion_of(transform: Transform) -> Motion {
  Motion { operation: transform.operation, column: transform.column, row: transform.row }
}

pub spec fn Spot.moved(self, motion: Motion) -> Spot {
  opaque
  o = motion.operation
  Spot {
    x: o.xx * @x + o.xy * @y + (o.halves_x + 2 * motion.column) * @half,
    y: o.yx * @x + o.yy * @y + (o.halves_y + 2 * motion.row) * @half,
    half: @half,
  }
}

pub spec fn Region.moved(self, motion: Motion) -> Region {
  Region { corners: @corners.map(corner => corner.moved(motion)), is_filled: @is_filled }
}
