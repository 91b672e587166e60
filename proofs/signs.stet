// How the signs of `run`, `rise` and `turn` limit each other. The algebra is all here, so that the
// proofs about segments only have to try cases.

part of plane

pub spec fn sign(n: Int) -> Int {
  if n > 0 { 1 } else if n < 0 { -1 } else { 0 }
}

spec fn sign_of_product(a: Int, b: Int) -> Int {
  if a > 0 { sign(b) } else if a < 0 { -sign(b) } else { 0 }
}

// Whether numbers with these signs could add up to 0.
spec fn could_cancel(a: Int, b: Int, c: Int) -> Bool {
  (a > 0 or b > 0 or c > 0) == (a < 0 or b < 0 or c < 0)
}

proof fn signs_multiply(a: Int, b: Int) { claim sign(a * b) == sign_of_product(a, b) }

proof fn products_cancel(a: Int, b: Int, c: Int, d: Int, e: Int, f: Int) {
  require a * b + c * d + e * f == 0
  claim could_cancel(sign_of_product(a, b), sign_of_product(c, d), sign_of_product(e, f))
}

// A path that comes back to its start goes left if it goes right, and down if it goes up.
spec fn comes_back(a: Spot, b: Spot, c: Spot) -> Bool {
  could_cancel(a.run(b), b.run(c), c.run(a))
    and could_cancel(a.rise(b), b.rise(c), c.rise(a))
    and reverses(a, b)
    and reverses(b, c)
    and reverses(c, a)
}

spec fn reverses(a: Spot, b: Spot) -> Bool { b.run(a) == -a.run(b) and b.rise(a) == -a.rise(b) }

proof fn round_trip(a: Spot, b: Spot, c: Spot) {
  claim comes_back(a, b, c)

  products_cancel(c.half, a.run(b), a.half, b.run(c), b.half, c.run(a))
  products_cancel(c.half, a.rise(b), a.half, b.rise(c), b.half, c.rise(a))
}

proof fn turn_is_cross_product(a: Spot, b: Spot, c: Spot) {
  claim a.half * turn(a, b, c) == a.run(b) * a.rise(c) - a.rise(b) * a.run(c)
}

pub proof fn side_is_turn(a: Spot, b: Spot, c: Spot) {
  claim sign(turn(a, b, c)) == sign(a.run(b) * a.rise(c) - a.rise(b) * a.run(c))

  turn_is_cross_product(a, b, c)
}

spec fn turn_fits(a: Spot, b: Spot, c: Spot) -> Bool {
  could_cancel(
    -turn(a, b, c),
    sign_of_product(a.run(b), a.rise(c)),
    -sign_of_product(a.rise(b), a.run(c)),
  )
}

proof fn corner(a: Spot, b: Spot, c: Spot) {
  claim turn_fits(a, b, c)

  turn_is_cross_product(a, b, c)
}

spec fn turns_agree(a: Spot, b: Spot, c: Spot) -> Bool {
  whole = turn(a, b, c)
  turn(b, c, a) == whole
    and turn(c, a, b) == whole
    and turn(b, a, c) == -whole
    and turn(a, c, b) == -whole
    and turn(c, b, a) == -whole
}

// All of those facts about three spots.
proof fn triangle(a: Spot, b: Spot, c: Spot) {
  claim comes_back(a, b, c) and turns_agree(a, b, c)
  claim turn_fits(a, b, c) and turn_fits(b, c, a) and turn_fits(c, a, b)

  round_trip(a, b, c)

  // The turn can be measured at any of the three.
  corner(a, b, c)
  corner(b, c, a)
  corner(c, a, b)
}

// Any three directions from one spot depend on each other.
proof fn fan(from: Spot, a: Spot, b: Spot, c: Spot) {
  claim could_cancel(
    sign_of_product(from.rise(a), turn(from, b, c)),
    sign_of_product(from.rise(b), turn(from, c, a)),
    sign_of_product(from.rise(c), turn(from, a, b)),
  )

  products_cancel(
    from.rise(a),
    turn(from, b, c),
    from.rise(b),
    turn(from, c, a),
    from.rise(c),
    turn(from, a, b),
  )
}

// A turn, measured from another spot on the line.
proof fn turn_from(a: Spot, b: Spot, on_line: Spot, c: Spot) {
  require turn(a, b, on_line) == 0
  claim sign(turn(a, b, c)) == sign(-a.rise(b) * on_line.run(c) + a.run(b) * on_line.rise(c))

  prove on_line.half * turn(a, b, c)
    == c.half * turn(a, b, on_line) - a.rise(b) * on_line.run(c) + a.run(b) * on_line.rise(c)
}
