// Where points are on the page, and what a quarter turn does to them.

import random

import ../cell { Cell }
import ../group { Group }
import ../pattern { Pattern }
import ../point { Point }
import ../shape { Shape }
import ./cells { everyday_cells, random_angled_cell, suited, turned }
import ./samples { Near, at }

test "the first side is along x, and the second is turned toward y" {
  expect Cell(30.0, 50.0).to_page(Point(1, 3, over: 2)) == at(15.0, 75.0)
  corner = Cell(2.0, 2.0, 120.0).to_page(Point(0, 1))
  expect corner.x.is_near(-1.0, 1e-9) and corner.y.is_near(3.0.sqrt(), 1e-9)
}

test "a half-drop on the page" {
  cell = Cell.drop(60.0, 80.0, 1, over: 2)
  expect cell.to_page(Point(1, 0)) == at(60.0, 40.0)
  expect cell.to_page(Point(0, 1)) == at(0.0, 80.0)
  expect cell.snap(at(90.0, 100.0), over: 12) == Point(3, 1, over: 2)
}

test "a brick on the page" {
  cell = Cell.brick(90.0, 30.0, 1, over: 3)
  expect cell.to_page(Point(1, 0)) == at(90.0, 0.0)
  expect cell.to_page(Point(0, 1)) == at(30.0, 30.0)
  expect cell.to_page(Point(-1_000_000_000_000_001, 3_000_000_000_000_003, over: 7)).x == 0.0
}

test "each turn takes (x, y) to (-y, x), and four give back the cell" (near: Near) {
  for cell in everyday_cells() {
    for times in 1..=4 {
      before = turned(cell, times - 1).to_page(near.point())
      expect turned(cell, times).to_page(near.point()) == at(-before.y, before.x)
      expect (turned(cell, times) == cell) == (times == 4)
    }
  }
}

test "a turn changes no operation, fold or copy" (seed: u64, near: Near) {
  var rng = random.new(seed)
  (dot, window) = (Shape.dot(near.point()), Shape.box(0, 0, 2, 1))
  for group in Group.all {
    before = Pattern(group, suited(random_angled_cell(edit rng), group))
    after = Pattern(group, turned(before.cell, 1 + rng.below(3)))
    expect after.operations == before.operations
    expect after.fold(near.point()) == before.fold(near.point())
    expect after.copies(dot, window) == before.copies(dot, window)
  }
}
