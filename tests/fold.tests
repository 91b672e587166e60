import ../group { Group }
import ../pattern { Pattern }
import ../point { Point, max_number }
import ../transform { Transform }
import ./samples { Near, pattern_of }

test "points fold as they do on paper" {
  expect pattern_of(:p1).fold(Point(-1, 9, over: 4)) == Point(3, 1, over: 4)
  expect pattern_of(:pm).fold(Point(7, 9, over: 10)) == Point(3, 9, over: 10)
  expect pattern_of(:pg).fold(Point(1, 2, over: 3)) == Point(4, 1, over: 6)
  expect pattern_of(:p4m).fold(Point(9, 7, over: 10)) == Point(3, 1, over: 10)
  expect pattern_of(:p6).fold(Point(1, 2, over: 3)) == Point(2, 1, over: 3)
  expect pattern_of(:p3).fold(Point(1, 2, over: 3)) == Point(1, 2, over: 3)
}

test "the edges of the cell are one with the edges opposite" {
  pattern = pattern_of(each(Group.all))
  expect pattern.fold(Point(1, -1)) == Point(0, 0)
  expect pattern.fold(Point(5, 2, over: 5)) == pattern.fold(Point(0, 2, over: 5))
}

// Searches the symmetries that could take a point of the home cell to another.
fn carriers(pattern: Pattern, from: Point, to: Point) -> List<Transform> {
  var found = List<Transform>()
  for operation in pattern.operations {
    for column in -2..=2 {
      for row in -2..=2 {
        transform = Transform { operation, column, row }
        if transform.apply(from) == to { found.push(transform) }
      }
    }
  }

  found
}

test "two sixths fold together exactly when a search finds a symmetry between them" {
  pattern = pattern_of(each(Group.all), each(false, true))
  points = List.filled_by(36, n => Point(n % 6, n / 6, over: 6))
  for from in points {
    for to in points {
      found = carriers(pattern, from, to)
      expected = not found.is_empty()
      expect (pattern.fold(from) == pattern.fold(to)) == expected
      expect (pattern.transform_between(from, to) is not none) == expected
      expect pattern.orbit(from).count(image => image == to) == if expected { 1 } else { 0 }
      if pattern.transform_between(from, to) is some(transform) {
        expect found.has(transform)
        expect (transform.handedness() == :same) == found.any(each => each.handedness() == :same)
      }
    }
  }
}

test "a point on a mirror is carried by a slide, and one beside it by the mirror" {
  pm = pattern_of(:pm)
  slide = pm.transform_between(Point(5, 2, over: 10), Point(15, 2, over: 10))
  mirror = pm.transform_between(Point(4, 2, over: 10), Point(16, 2, over: 10))
  expect slide.map(each => "{each}") == "(x+1, y)"
  expect mirror.map(each => "{each}") == "(-x+2, y)"
}

test "a distant copy folds to the same place" (group: Group, near: Near, column: i32, row: i32) {
  pattern = pattern_of(group)
  for operation in pattern.operations {
    moved = Transform { operation, column, row }.apply(near.point())
    expect pattern.fold(moved) == pattern.fold(near.point())
    back = pattern.transform_between(moved, near.point()) else panic("it's a copy")
    expect back.apply(moved) == near.point()
  }
}

test "the largest and finest points fold" {
  pattern = pattern_of(each(Group.all))
  point = Point(max_number - 1, -max_number, over: each(2, max_number))
  folded = pattern.fold(point)
  transform = pattern.transform_between(point, folded) else panic("it's a copy")
  expect transform.apply(point) == folded
  expect pattern.fold(folded) == folded
}

// The multiplicities of Wyckoff positions, from the International Tables.
fn copies_in_a_cell(group: Group, x: Int, y: Int, over: Int) -> Int {
  pattern_of(group).orbit(Point(x, y, over)).size
}

test copies_in_a_cell {
  :p6m, 0, 0, 1  => 1
  :p6m, 1, 2, 3  => 2
  :p6m, 1, 0, 2  => 3
  :p6m, 1, 0, 7  => 6
  :p6m, 1, 3, 7  => 12
  :p3m1, 1, 2, 3 => 1
  :p31m, 1, 2, 3 => 2
  :p4g, 0, 0, 1  => 2
  :p4g, 1, 6, 10 => 4
  :pmg, 5, 4, 20 => 2
  :pg, 0, 0, 1   => 2
}
