import ./point { max_number }
import ./tests/samples { Near }

const glide = Transform { operation: Operation { xx: -1, yy: 1, halves_y: 1 }, column: 2 }
const third_turn = Transform { operation: Operation { xy: -1, yx: 1, yy: -1 } }

test "a transform prints as a formula" {
  expect "{glide}" == "(-x+2, y+1/2)"
  expect "{glide.inverse()}" == "(-x+2, y-1/2)"
  expect "{third_turn.operation}" == "(-y, x-y)"
}

test "a glide reflects a point, and two glides make a slide" {
  expect glide.apply(Point(1, 2, over: 3)) == Point(10, 7, over: 6)
  expect glide.handedness() == :mirrored
  expect glide.then(glide) == Transform { operation: identity, row: 1 }
}

test "three turns by a third come back exactly" {
  expect third_turn.handedness() == :same
  expect third_turn.then(third_turn).then(third_turn) == Transform { operation: identity }
}

test "the inverse brings a point back" (operation: Operation, column: i32, row: i32, near: Near) {
  transform = Transform { operation, column, row }
  expect transform.inverse().apply(transform.apply(near.point())) == near.point()
}

test "then does one and then the other" (a: Operation, b: Operation, slides: [i32; 4], near: Near) {
  if a.then(b) is none { return }
  first = Transform { operation: a, column: slides[0], row: slides[1] }
  next = Transform { operation: b, column: slides[2], row: slides[3] }
  expect first.then(next).apply(near.point()) == next.apply(first.apply(near.point()))
}

test "a moved point equals the same place written afresh" (operation: Operation, near: Near) {
  moved = Transform { operation }.apply(near.point())
  expect moved == Point(moved.x, moved.y, moved.denominator())
}

test "a transform fails rather than give a wrong answer" {
  far = Transform { operation: identity, column: Int.max_value(), row: Int.min_value() }
  expect far.apply(Point(1, 1, over: max_number)) fails :out_of_range
  expect far.then(far) fails :out_of_range
  expect far.inverse() fails :out_of_range

  other_turn = Transform { operation: Operation { xx: -1, xy: -1, yx: 1 } }
  expect third_turn.then(other_turn) fails :unrelated_transforms
}
