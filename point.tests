test "a point prints in lowest terms" {
  expect "{Point(2, 3, over: 6)}" == "(1/3, 1/2)"
  expect "{Point(0, 14, over: -7)}" == "(0, -2)"
}

test "a point's denominator is the smallest even one" {
  expect Point(1, 2, over: 3) == Point { x: 2, y: 4, half: 3 }
  expect Point(10, 30, over: 40) == Point { x: 1, y: 3, half: 2 }
  expect Point(0, 0, over: 99).denominator() == 2
}

test "one place is one point, however it's written" (x: i32, y: i32, over: i32, factor: i16) {
  if over == 0 or factor == 0 { return }
  expect Point(x * Int(factor), y * Int(factor), over * Int(factor)) == Point(x, y, over)
}

test "a point that can't be held exactly is refused" {
  expect Point(1, 1, over: 0) fails :zero_denominator
  expect Point(max_number, -max_number + 1, over: max_number) succeeds
  expect Point(max_number + 1, 0, over: 2) fails :out_of_range
  expect Point(0, max_number + 1, over: 2) fails :out_of_range
  expect Point(1, 0, over: max_number - 1) fails :out_of_range
  expect Point(Int.min_value(), 0) fails :out_of_range
  expect Point(Int.max_value(), 0, over: Int.max_value()) == Point(1, 0)
}

test "the least Int is taken when the fraction reduces" {
  expect Point(Int.min_value(), 0, over: 1 << 62) == Point(-2, 0)
  expect Point(0, Int.min_value(), over: Int.min_value()) == Point(0, 1)
  expect Point(1 << 62, 0, over: Int.min_value()) == Point(-1, 0, over: 2)
}
