// Exact parts of a width or a height.

part proofs/fraction

import ./point { Weights, euclid, share_no_factor }

// A number that's at least 0 and below 1. It's in its lowest terms, so `==` compares values.
pub type Fraction { pub readonly numerator: i128, pub readonly denominator: i128 }
  where 0 <= numerator < denominator
  claim share_no_factor(@numerator, @denominator, 0)

pub Fraction is Equal

internal fn Fraction.new(numerator: i128, over: i128) -> Fraction {
  require 0 <= numerator < over
  claim result.is_equal_to(numerator, over)

  common = gcd(numerator, over)
  proof quotients_are_lowest(numerator, over, common)
  Fraction { numerator: numerator / common, denominator: over / common }
}

pub spec fn Fraction.is_equal_to(self, numerator: Int, over: Int) -> Bool {
  @numerator * over == numerator * @denominator
}

fn gcd(first: i128, second: i128) -> i128 {
  require first >= 0, second > 0
  claim result == greatest_divisor(first, second)

  var a = first, b = second
  while b > 0 {
    invariant a >= 0 and b >= 0 and greatest_divisor(a, b) == greatest_divisor(first, second)
    decreases b

    proof rest_keeps_divisor(a, b)
    rest = a % b
    a = b
    b = rest
  }

  a
}

// Prints as "3/4", or as "0".
pub Fraction is Shown {
  fn text(self) -> Text {
    if @numerator == 0 { "0" } else { "{@numerator}/{@denominator}" }
  }
}
