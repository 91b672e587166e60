import random

import ../group { Group }
import ../pattern { Pattern }
import ../point { Point, max_number }
import ../shape { Shape }
import ../transform { Transform }
import ./model { Dot, Figure }
import ./samples { pattern_of, random_figure, shape_of }

// Nearly all of the home cell, without the far edges that belong to its neighbors.
fn home() -> Shape { Shape.box(0, 0, 999, 999, over: 1000) }

fn formulas(group: Group, motif: Shape, window: Shape) -> Text {
  pattern_of(group)
    .copies(motif, window)
    .map(each => "{each.transform} {each.handedness}")
    .join("; ")
}

test "each copy has its transform and its handedness" {
  dot = Shape.dot(Point(1, 2, over: 10))
  expect formulas(:pg, dot, home()) == "(x, y) same; (-x+1, y+1/2) mirrored"
  expect formulas(:p1, dot, Shape.box(-1, 3, 1, 4)) == "(x-1, y+3) same; (x, y+3) same"
}

test "a point on a mirror or a center is listed once, and unmirrored" {
  expect formulas(:pm, Shape.dot(Point(5, 2, over: 10)), home()) == "(x, y) same"
  expect formulas(:p6m, Shape.dot(Point(0, 0)), home()) == "(x, y) same"
  expect formulas(:p3m1, Shape.dot(Point(1, 2, over: 3)), home()) == "(x, y) same"
}

test "a stroke along a mirror is listed once, and one across it both ways" {
  along = Shape.stroke([Point(5, 2, over: 10), Point(5, 7, over: 10)])
  across = Shape.stroke([Point(4, 2, over: 10), Point(6, 2, over: 10)])
  expect formulas(:pm, along, home()) == "(x, y) same"
  expect formulas(:pm, across, home()) == "(x, y) same; (-x+1, y) mirrored"
}

test "a stroke from one mirror to another still has its mirror image" {
  stroke = Shape.stroke([Point(0, 1, over: 4), Point(2, 2, over: 4)])
  expect formulas(:pm, stroke, Shape.box(1, 0, 9, 9, over: 10)) == "(x, y) same; (-x+1, y) mirrored"
}

test "a dot's copies in the home cell are its orbit" {
  pattern = pattern_of(each(Group.all), each(false, true))
  for n in 0..144 {
    point = Point(n % 12, n / 12, over: 12)
    places = pattern.copies(Shape.dot(point), home()).map(each => each.transform.apply(point))
    expect places == pattern.orbit(point)
  }
}

// The model's figures are in sixths of a cell.
fn moved(figure: Figure, transform: Transform) -> Figure {
  o = transform.operation
  dots = figure.dots.map(dot => Dot {
    x: o.xx * dot.x + o.xy * dot.y + 3 * o.halves_x + 6 * transform.column,
    y: o.yx * dot.x + o.yy * dot.y + 3 * o.halves_y + 6 * transform.row,
  })

  Figure { ..figure, dots }
}

// Tries every symmetry that could bring a figure within 7 sixths of the origin to another.
fn search(pattern: Pattern, motif: Figure, window: Figure) -> Set<List<Dot>> {
  var found = Set<List<Dot>>()
  for operation in pattern.operations {
    for column in -4..=4 {
      for row in -4..=4 {
        figure = moved(motif, Transform { operation, column, row })
        if figure.meets(window) { found.add(figure.dots) }
      }
    }
  }

  found
}

test "the copies are just those that a search finds, once each" (seed: u64, is_acute: Bool) {
  var rng = random.new(seed)
  for group in Group.all {
    pattern = pattern_of(group, is_acute)
    motif = random_figure(edit rng, 1 + rng.below(7))
    window = random_figure(edit rng, 7)
    copies = pattern.copies(shape_of(motif, over: 6), shape_of(window, over: 6))
    expected = search(pattern, motif, window)
    expect Set.of(copies.map(each => moved(motif, each.transform).dots)) == expected
    expect copies.size == expected.size
  }
}

test "a distant window has as many copies as a near one" (group: Group, x: i32, y: i32) {
  pattern = pattern_of(group)
  motif = Shape.stroke([Point(1, 2, over: 7), Point(999_999_999, 1, over: 1_000_000_000)])
  far = Shape.box(x, y, Int(x) + 2, Int(y) + 1)
  expect pattern.copies(motif, far).size == pattern.copies(motif, Shape.box(0, 0, 2, 1)).size
}

test "a window that needs too many tries is refused at once" {
  dot = Shape.dot(Point(1, 2, over: 10))
  expect pattern_of(:p2).copies(dot, Shape.box(0, 0, 2, 2), max_tries: 18).size == 8
  expect pattern_of(:p2).copies(dot, Shape.box(0, 0, 2, 2), max_tries: 17) fails :too_many_tries(17)

  everything = Shape.box(-max_number, -max_number, max_number, max_number, over: 2)
  expect pattern_of(:p6m).copies(everything, everything, max_tries: 99) fails :too_many_tries(99)
}

test "a window too fine to be moved back to the motif is refused" {
  window = Shape.dot(Point(1, 1, over: max_number))
  expect pattern_of(:p1).copies(Shape.dot(Point(5, 5)), window) fails :out_of_range
}

test "at the ends of the range, copies are right or are refused" {
  pattern = pattern_of(each(Group.p4g, :p6m), each(false, true))
  ends = [-max_number, -1, max_number - 1]
  for over in [2, max_number] {
    points = List.filled_by(9, n => Point(ends[n % 3], ends[n / 3], over))
    for from in points {
      for to in points {
        window = Shape.dot(to)
        copies = pattern.copies(Shape.dot(from), window) catch :out_of_range { continue }
        expect copies.size == if pattern.fold(from) == pattern.fold(to) { 1 } else { 0 }
        expect copies.all(listed => listed.transform.apply(from) == to)
      }
    }
  }
}
