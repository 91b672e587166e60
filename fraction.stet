// Exact parts of a width or a height.

// A number that's at least 0 and below 1. It's in its lowest terms, so `==` compares values.
pub type Fraction { pub readonly numerator: i128, pub readonly denominator: i128 }
  where 0 <= numerator < denominator

pub Fraction is Equal

internal fn Fraction.new(numerator: i128, over: i128) -> Fraction {
  require 0 <= numerator < over

  common = gcd(numerator, over)
  Fraction { numerator: numerator / common, denominator: over / common }
}

fn gcd(first: i128, second: i128) -> i128 {
  require first >= 0, second > 0

  var a = first, b = second
  while b > 0 {
    decreases b

    rest = a % b
    a = b
    b = rest
  }

  a
}

// Prints as "3/4", or as "0".
pub Fraction is Shown {
  fn text(self) -> Text {
    if @numerator == 0 { "0" } else { "{@numerator}/{@denominator}" }
  }
}
