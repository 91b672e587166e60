// Why two segments share a spot exactly when the usual test says so.

part of plane

// The usual test: their bounds overlap, and neither is all on one side of the other's line.
pub spec fn pass_test(a: Spot, b: Spot, c: Spot, d: Spot) -> Bool {
  not (is_under(a, b, c, d)
      or is_under(c, d, a, b)
      or is_left_of(a, b, c, d)
      or is_left_of(c, d, a, b))
    and not have_one_sign(turn(a, b, c), turn(a, b, d))
    and not have_one_sign(turn(c, d, a), turn(c, d, b))
}

spec fn is_under(a: Spot, b: Spot, c: Spot, d: Spot) -> Bool {
  a.rise(c) > 0 and a.rise(d) > 0 and b.rise(c) > 0 and b.rise(d) > 0
}

spec fn is_left_of(a: Spot, b: Spot, c: Spot, d: Spot) -> Bool {
  a.run(c) > 0 and a.run(d) > 0 and b.run(c) > 0 and b.run(d) > 0
}

pub proof fn test_is_right(a: Spot, b: Spot, c: Spot, d: Spot) {
  claim pass_test(a, b, c, d) == segments_touch(a, b, c, d)

  prove every s: Spot {
    if s.is_between(a, b) and s.is_between(c, d) { pass_test(a, b, c, d) }
  } by {
    shared_spot_passes(a, b, c, d, s)
  }

  if pass_test(a, b, c, d) {
    if turn(a, b, c) == 0 and turn(a, b, d) == 0 and turn(c, d, a) == 0 and turn(c, d, b) == 0 {
      in_line_touch(a, b, c, d)
    } else {
      crossed_touch(a, b, c, d)
    }
  }
}

proof fn shared_spot_passes(a: Spot, b: Spot, c: Spot, d: Spot, s: Spot) {
  require s.is_between(a, b), s.is_between(c, d)
  claim pass_test(a, b, c, d)

  round_trip(s, a, c)
  round_trip(s, a, d)
  round_trip(s, b, c)
  round_trip(s, b, d)

  // Each segment has a spot on the other's line.
  ends_straddle(a, b, c, d, s)
  ends_straddle(c, d, a, b, s)
}

proof fn ends_straddle(a: Spot, b: Spot, c: Spot, d: Spot, s: Spot) {
  require turn(a, b, s) == 0, s.is_between(c, d)
  claim not have_one_sign(turn(a, b, c), turn(a, b, d))

  turn_from(a, b, s, c)
  turn_from(a, b, s, d)
  between_straddles(s, c, d, -a.rise(b), a.run(b))
}

proof fn between_straddles(s: Spot, a: Spot, b: Spot, m: Int, n: Int) {
  require s.is_between(a, b)
  claim not have_one_sign(m * s.run(a) + n * s.rise(a), m * s.run(b) + n * s.rise(b))
}

// Segments on one line meet at an end of one of them.
proof fn in_line_touch(a: Spot, b: Spot, c: Spot, d: Spot) {
  require pass_test(a, b, c, d)
  require turn(a, b, c) == 0, turn(a, b, d) == 0, turn(c, d, a) == 0, turn(c, d, b) == 0
  claim segments_touch(a, b, c, d)

  // Each end is in line with the other segment.
  triangle(a, b, c)
  triangle(a, b, d)
  triangle(c, d, a)
  triangle(c, d, b)
  prove a.is_between(c, d) or b.is_between(c, d) or c.is_between(a, b) or d.is_between(a, b)
}

proof fn ends_are_between(a: Spot, b: Spot) { claim a.is_between(a, b) and b.is_between(a, b) }

// Otherwise they meet where their lines cross, which is a mix of the ends of either.
proof fn crossed_touch(a: Spot, b: Spot, c: Spot, d: Spot) {
  require not have_one_sign(turn(a, b, c), turn(a, b, d))
  require not have_one_sign(turn(c, d, a), turn(c, d, b))
  require turn(a, b, c) != 0 or turn(a, b, d) != 0 or turn(c, d, a) != 0 or turn(c, d, b) != 0
  claim segments_touch(a, b, c, d)

  spec (ta, tb, tc, td) = (turn(c, d, a), turn(c, d, b), turn(a, b, c), turn(a, b, d))
  prove tb * a.x - ta * b.x == tc * d.x - td * c.x
  prove tb * a.y - ta * b.y == tc * d.y - td * c.y
  prove tb * a.half - ta * b.half == tc * d.half - td * c.half
  signs_multiply(a.half, tb)
  signs_multiply(b.half, ta)
  signs_multiply(c.half, td)
  signs_multiply(d.half, tc)
  if tb > ta {
    mixes_touch(a, b, c, d, tb, -ta, -td, tc)
  } else {
    mixes_touch(a, b, c, d, -tb, ta, td, -tc)
  }
}

proof fn mixes_touch(
  a: Spot,
  b: Spot,
  c: Spot,
  d: Spot,
  of_a: Int,
  of_b: Int,
  of_c: Int,
  of_d: Int,
) {
  require of_a >= 0, of_b >= 0, of_a + of_b > 0, of_c >= 0, of_d >= 0, of_c + of_d > 0
  require of_a * a.x + of_b * b.x == of_c * c.x + of_d * d.x
  require of_a * a.y + of_b * b.y == of_c * c.y + of_d * d.y
  require of_a * a.half + of_b * b.half == of_c * c.half + of_d * d.half
  claim segments_touch(a, b, c, d)

  mix_is_between(a, b, of_a, of_b)
  mix_is_between(c, d, of_c, of_d)
}

// A weighted average of two spots.
spec fn mix(a: Spot, b: Spot, of_a: Int, of_b: Int) -> Spot {
  require of_a >= 0, of_b >= 0, of_a + of_b > 0

  Spot {
    x: of_a * a.x + of_b * b.x,
    y: of_a * a.y + of_b * b.y,
    half: of_a * a.half + of_b * b.half,
  }
}

proof fn mix_is_between(a: Spot, b: Spot, of_a: Int, of_b: Int) {
  require of_a >= 0, of_b >= 0, of_a + of_b > 0
  claim mix(a, b, of_a, of_b).is_between(a, b)

  spec s = mix(a, b, of_a, of_b)
  products_cancel(of_a, s.run(a), of_b, s.run(b), 0, 0)
  products_cancel(of_a, s.rise(a), of_b, s.rise(b), 0, 0)
}
