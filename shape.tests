import random

import ./tests/model { Dot, Figure }
import ./tests/samples { random_figure, shape_of }

test "a shape needs a point" {
  expect Shape.stroke([]) fails :empty_shape
  expect Shape.polygon([]) fails :empty_shape
}

expect Shape.dot(Point(1, 2)) == Shape.stroke([Point(1, 2)])

test "a bent stroke misses what's in its bend, and a polygon doesn't" {
  corners = [Point(0, 4), Point(0, 0), Point(4, 0)]
  window = Shape.box(2, 2, 3, 3, over: 2)
  expect not Shape.stroke(corners).meets(window)
  expect Shape.polygon(corners).meets(window)
}

test "a polygon is filled where it winds twice, as a five-pointed star's middle is" {
  star = Shape.polygon([Point(0, 5), Point(3, -4), Point(-5, 2), Point(5, 2), Point(-3, -4)])
  expect star.meets(Shape.dot(Point(0, 0)))
  expect not star.meets(Shape.dot(Point(0, -3)))
}

test "touching is meeting, and the narrowest gap isn't" {
  over = 499_999_999_999_999_999
  slope = Shape.stroke([Point(-1, over + 1, over), Point(over + 1, -1, over)])
  expect slope.meets(Shape.dot(Point(1, 2, over: 3)))
  expect slope.meets(Shape.dot(Point(7, over - 8, over: over - 1)))
  expect not slope.meets(Shape.dot(Point(7, over - 9, over: over - 1)))
}

// Stretches and slides the figure, so that the products of its numbers outgrow an i128.
fn huge(figure: Figure) -> Shape {
  dots = figure.dots.map(dot => Dot {
    x: dot.x * 100_000_000_000_000_003 + 1,
    y: dot.y * 99_999_999_999_999_989,
  })

  shape_of(Figure { ..figure, dots }, over: 400_000_000_000_000_000)
}

test "shapes meet when the model says so, at any scale" (seed: u64) {
  var rng = random.new(seed)
  for _ in 0..20 {
    a = random_figure(edit rng, 4)
    b = random_figure(edit rng, 4)
    expect shape_of(a, over: 12).meets(shape_of(b, over: 12)) == a.meets(b)
    expect huge(a).meets(huge(b)) == a.meets(b)
  }
}
