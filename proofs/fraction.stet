// Why a fraction is in its lowest terms.

part of fraction

spec fn greatest_divisor(a: Int, b: Int) -> Int { euclid(a, b).weights.total(a, b, 0) }

proof fn rest_keeps_divisor(a: Int, b: Int) {
  require b > 0
  claim greatest_divisor(a, b) == greatest_divisor(b, a % b)
}

proof fn quotients_are_lowest(a: Int, b: Int, common: Int) {
  require b > 0, common == greatest_divisor(a, b)
  claim common > 0 and a == a / common * common and b == b / common * common
  claim share_no_factor(a / common, b / common, 0)

  spec found = euclid(a, b)
  prove a / common == found.a_times and b / common == found.b_times
  prove found.weights.total(a / common, b / common, 0) * common == common
}

// Any other way to write a fraction multiplies both of its numbers by a whole one.
internal proof fn equal_is_a_multiple(f: Fraction, numerator: Int, over: Int) {
  require f.is_equal_to(numerator, over)
  claim over == over / f.denominator * f.denominator
  claim numerator == over / f.denominator * f.numerator

  prove every w: Weights {
    if w.total(f.numerator, f.denominator, 0) == 1 { over == over / f.denominator * f.denominator }
  } by {
    prove over == w.total(numerator, over, 0) * f.denominator
  }
}
