test "a fraction is in its lowest terms" {
  expect "{Fraction(18, 24)}" == "3/4"
  expect "{Fraction(0, 7)}" == "0"
  expect Fraction(0, 7) == Fraction(0, 1)
}
