// Why a point is always in its lowest terms, so that one place is never two points.

part of point

internal proof fn half_is_least(p: Point, q: Point) {
  require p.x * q.half == q.x * p.half, p.y * q.half == q.y * p.half
  claim p.half <= q.half

  prove every w: Weights {
    if w.total(p.x, p.y, p.half) == 1 { p.half <= q.half }
  } by {
    prove q.half == p.half * w.total(q.x, q.y, q.half)
  }
}

spec fn Point.is_no_smaller_than(self, x: Int, y: Int, half: Int) -> Bool {
  max(x, -x) <= max(@x, -@x) and max(y, -y) <= max(@y, -@y) and half <= @half
}

proof fn lowest_terms_are_least(point: Point, x: Int, y: Int, half: Int) {
  require half > 0, share_no_factor(x, y, half)
  require point.x * half == x * point.half, point.y * half == y * point.half
  claim point.is_no_smaller_than(x, y, half)

  prove every w: Weights {
    if w.total(x, y, half) == 1 { point.is_no_smaller_than(x, y, half) }
  } by {
    spec times = w.total(point.x, point.y, point.half)
    prove point.half == half * times
  }
}

// With an odd number beside it, the least Int keeps too many of its twos to fit in a Point.
proof fn least_int_needs_halving(point: Point, x: Int, y: Int, over: Int) {
  require x == Int.min_value() or y == Int.min_value() or over == Int.min_value()
  require x % 2 != 0 or y % 2 != 0 or over % 2 != 0
  claim not point.is_at(x, y, over)

  prove every w: Weights {
    if w.total(point.x, point.y, point.half) == 1 and point.is_at(x, y, over) { false }
  } by {
    spec times = w.total(2 * x, 2 * y, over)
    prove over == point.half * times
    prove 2 * x == point.x * times and 2 * y == point.y * times

    // One of the three is odd, so the common factor has at most one two in it.
    prove times % 4 != 0
    spec twos = if times % 2 == 0 { 2 } else { 1 }
    spec odd = times / twos
    if over == Int.min_value() { keeps_twos(point.half * twos, odd, -over) }
    if x == Int.min_value() { keeps_twos(point.x * twos, odd, -2 * x) }
    if y == Int.min_value() { keeps_twos(point.y * twos, odd, -2 * y) }
  }
}

spec fn is_two_to_a_power(n: Int) -> Bool {
  decreases max(n, 0)

  n == 1 or (n > 1 and n % 2 == 0 and is_two_to_a_power(n / 2))
}

proof fn keeps_twos(n: Int, odd: Int, power: Int) {
  require is_two_to_a_power(power), odd % 2 != 0, n * odd == -power
  decreases max(power, 0)
  claim max(n, -n) >= power

  if power > 1 { keeps_twos(n / 2, odd, power / 2) }
}

internal proof fn slid_share_no_factor(x: Int, y: Int, half: Int, right: Int, up: Int) {
  require share_no_factor(x, y, half)
  claim share_no_factor(x + right * half, y + up * half, half)

  prove every w: Weights {
    if w.total(x, y, half) == 1 { share_no_factor(x + right * half, y + up * half, half) }
  } by {
    shown_by(
      Weights { ..w, c: w.c - w.a * right - w.b * up },
      x + right * half,
      y + up * half,
      half,
    )
  }
}

internal proof fn turned_share_no_factor(
  x: Int,
  y: Int,
  half: Int,
  xx: Int,
  xy: Int,
  yx: Int,
  yy: Int,
) {
  spec sign = xx * yy - xy * yx

  require share_no_factor(x, y, half), sign == 1 or sign == -1

  claim share_no_factor(xx * x + xy * y, yx * x + yy * y, half)

  prove every w: Weights {
    if w.total(x, y, half) == 1 { share_no_factor(xx * x + xy * y, yx * x + yy * y, half) }
  } by {
    spec undone = Weights {
      a: sign * (w.a * yy - w.b * yx),
      b: sign * (w.b * xx - w.a * xy),
      c: w.c,
    }

    shown_by(undone, xx * x + xy * y, yx * x + yy * y, half)
  }
}

proof fn evened_share_no_factor(x: Int, y: Int, over: Int, scale: Int) {
  require share_no_factor(x, y, over), scale == if over % 2 == 0 { 1 } else { 2 }
  claim share_no_factor(x * scale, y * scale, over * scale / 2)

  prove every w: Weights {
    if w.total(x, y, over) == 1 { share_no_factor(x * scale, y * scale, over * scale / 2) }
  } by {
    spec half = over.floor_div(2)
    if scale == 1 {
      prove over == 2 * half
      shown_by(Weights { ..w, c: 2 * w.c }, x, y, over / 2)
    } else {
      prove over == 2 * half + 1
      shown_by(
        Weights { a: -half * w.a, b: -half * w.b, c: 1 - 2 * half * w.c },
        2 * x,
        2 * y,
        over,
      )
    }
  }
}

proof fn quotients_share_no_factor(x: Int, y: Int, over: Int, common: Int) {
  require [x, y, over].all(n => Int.min_value() < n <= Int.max_value()), over != 0
  require common == x.gcd(y).gcd(over) or common == -x.gcd(y).gcd(over)
  require x == x / common * common, y == y / common * common, over == over / common * common
  claim share_no_factor(x / common, y / common, over / common)

  spec inner = gcd_weights(x, y)
  spec outer = gcd_weights(x.gcd(y), over)
  spec sign = if common > 0 { 1 } else { -1 }
  spec w = Weights { a: sign * outer.a * inner.a, b: sign * outer.a * inner.b, c: sign * outer.b }
  prove w.total(x / common, y / common, over / common) * common == common
  shown_by(w, x / common, y / common, over / common)
}

spec fn gcd_weights(a: Int, b: Int) -> Weights {
  require Int.min_value() < a <= Int.max_value(), Int.min_value() < b <= Int.max_value()
  claim result.a * a + result.b * b == a.gcd(b)

  found = euclid(a, b)
  spec divisor = found.weights.a * a + found.weights.b * b
  if divisor != 0 {
    spec greatest = a.gcd(b)
    prove a % divisor == 0 and b % divisor == 0 by {
      multiple_divides(a, found.a_times, divisor)
      multiple_divides(b, found.b_times, divisor)
    }

    prove divisor <= max(max(a, -a), max(b, -b))
    prove greatest % divisor == 0
    prove divisor
      == greatest * (found.weights.a * (a / greatest) + found.weights.b * (b / greatest))
    prove divisor >= greatest
    prove divisor <= greatest
  }

  found.weights
}

// Multiples of a and b that add up to a divisor of both, and how many times that goes into each.
internal spec data Euclid { weights: Weights, a_times: Int, b_times: Int }

internal spec fn euclid(a: Int, b: Int) -> Euclid {
  decreases max(b, -b)
  claim result.weights.a * a + result.weights.b * b >= 0
  claim a == result.a_times * (result.weights.a * a + result.weights.b * b)
  claim b == result.b_times * (result.weights.a * a + result.weights.b * b)

  if b == 0 {
    sign = if a < 0 { -1 } else { 1 }
    return Euclid { weights: Weights { a: sign, b: 0, c: 0 }, a_times: sign, b_times: 0 }
  }

  rest = euclid(b, a % b)
  weights = Weights { a: rest.weights.b, b: rest.weights.a - a / b * rest.weights.b, c: 0 }
  prove a % b == a - a / b * b
  prove weights.a * a + weights.b * b == rest.weights.a * b + rest.weights.b * (a % b)
  Euclid { weights, a_times: a / b * rest.a_times + rest.b_times, b_times: rest.a_times }
}

proof fn multiple_divides(n: Int, times: Int, divisor: Int) {
  require divisor > 0, n == times * divisor
  claim n % divisor == 0
}

proof fn shown_by(weights: Weights, a: Int, b: Int, c: Int) {
  require weights.total(a, b, c) == 1
  claim share_no_factor(a, b, c)
}

proof fn divides_in_turn(n: Int, divisor: Int, factor: Int) {
  require factor != 0, divisor % factor == 0, if divisor == 0 { n == 0 } else { n % divisor == 0 }
  claim n == n / factor * factor

  if divisor != 0 { prove n == n / divisor * (divisor / factor) * factor }
}
