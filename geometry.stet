// Exact tests on points and line segments. A change of cell doesn't alter their answers, so they
// work in fractions of the cell.

import big

import ./plane { Region, segments_touch, side_is_turn, sign, spot, test_is_right, turn }
import ./point { Point }

// Whether two segments share a point. Either may have no length.
internal fn segments_meet(a: Point, b: Point, c: Point, d: Point) -> Bool {
  claim result == segments_touch(spot(a), spot(b), spot(c), spot(d))

  proof test_is_right(spot(a), spot(b), spot(c), spot(d))
  not (is_below(a, b, c, d) or is_below(c, d, a, b) or is_left(a, b, c, d) or is_left(c, d, a, b))
    and side(a, b, c) * side(a, b, d) <= 0
    and side(c, d, a) * side(c, d, b) <= 0
}

// Whether a and b are both lower than c and d.
fn is_below(a: Point, b: Point, c: Point, d: Point) -> Bool {
  rise(a, c) > 0 and rise(a, d) > 0 and rise(b, c) > 0 and rise(b, d) > 0
}

// Whether a and b are both to the left of c and d.
fn is_left(a: Point, b: Point, c: Point, d: Point) -> Bool {
  run(a, c) > 0 and run(a, d) > 0 and run(b, c) > 0 and run(b, d) > 0
}

// Whether the polygon winds around the point. For a point on its edge, either answer may come.
internal fn winds_around(corners: [Point], point: Point) -> Bool {
  require corners.size > 0
  claim result == Region { corners: corners.map(spot), is_filled: true }.surrounds(spot(point))

  var turns = 0, from = corners[corners.size - 1]
  var starts_above = rise(point, from) > 0
  spec region = Region { corners: corners.map(spot), is_filled: true }
  for index, to in corners {
    invariant spot(from) == region.start(index) and turns == region.crossings(spot(point), index)
    invariant starts_above == (spot(point).rise(spot(from)) > 0)

    ends_above = rise(point, to) > 0
    if ends_above and not starts_above and side(from, to, point) > 0 { turns += 1 }
    if starts_above and not ends_above and side(from, to, point) < 0 { turns -= 1 }
    from = to
    starts_above = ends_above
  }

  turns != 0
}

// Returns 1 if the point is to the left of the line from `from` to `to`, -1 if it's to the right,
// and 0 if it's on the line.
fn side(from: Point, to: Point, point: Point) -> Int {
  claim result == sign(turn(spot(from), spot(to), spot(point)))

  proof side_is_turn(spot(from), spot(to), spot(point))

  // Both products are scaled by the same positive denominators.
  compare_products(run(from, to), rise(from, point), rise(from, to), run(from, point))
}

// The differences in x and in y, times 2 * from.half * to.half.
fn run(from: Point, to: Point) -> i128 {
  claim result == spot(from).run(spot(to))

  i128(to.x) * from.half - i128(from.x) * to.half
}

fn rise(from: Point, to: Point) -> i128 {
  claim result == spot(from).rise(spot(to))

  i128(to.y) * from.half - i128(from.y) * to.half
}

// Returns the sign of a * b - c * d.
fn compare_products(a: i128, b: i128, c: i128, d: i128) -> Int {
  claim result == if a * b < c * d { -1 } else if a * b == c * d { 0 } else { 1 }

  if a.checked_mul(b) is some(left) and c.checked_mul(d) is some(right) {
    return if left < right { -1 } else if left == right { 0 } else { 1 }
  }

  big_product(a, b).compare(big_product(c, d))
}

fn big_product(a: i128, b: i128) -> big.Integer {
  big.Integer.from_i128(a).mul(big.Integer.from_i128(b))
}
