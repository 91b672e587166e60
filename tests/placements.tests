import random

import ../cell { Cell }
import ../group { Group }
import ../pattern { MotifCopy, Pattern }
import ../point { Point, max_number }
import ../shape { Shape }
import ../tile { Tile }
import ../transform { Transform }
import ./cells { tiled_cells, turned }
import ./samples { formulas, random_figure, shape_of }

fn dot(x: Int, y: Int, over: Int) -> Shape { Shape.dot(Point(x, y, over)) }

test "a stroke across a half-drop's seam has fewer placements than copies to draw" {
  pattern = Pattern(:p1, Cell.drop(60.0, 80.0, 1, over: 2))
  stroke = Shape.stroke([Point(6, 1, over: 8), Point(10, 1, over: 8)])
  expect formulas(pattern.placements(stroke)) == "(x+1, y-1) same; (x, y) same"
  expect formulas(pattern.copies(stroke, Tile(pattern.cell).outline))
    == "(x+1, y-1) same; (x-1, y) same; (x, y) same; (x+1, y) same"
}

test "a brick by a third has three placements" {
  pattern = Pattern(:p1, Cell.brick(90.0, 30.0, 1, over: 3))
  expect formulas(pattern.placements(dot(1, 0, 2))) == "(x, y) same; (x, y+1) same; (x-1, y+2) same"
}

test "a dot on a damask's mirror is placed unmirrored" {
  pattern = Pattern(:cm, Cell.diamond(60.0, 100.0))
  expect formulas(pattern.placements(dot(1, 1, 4))) == "(x, y) same; (x+1, y) same"
  expect formulas(pattern.placements(dot(2, 1, 4)))
    == "(x, y) same; (x+1, y) same; (y+1, x-1) mirrored; (y+1, x) mirrored"
}

test "a damask on its side has a turned tile, with its own places and placements" {
  cell = Cell.diamond(60.0, 100.0).turned()
  (tile, point) = (Tile(cell), Point(2, 1, over: 4))
  expect (tile.width, tile.height) == (100.0, 60.0)
  expect tile.outline.points == [Point(0, 0), Point(-1, -1), Point(0, -2), Point(1, -1)]
  expect (cell.to_page(point).x, cell.to_page(point).y) == (-37.5, 7.5)
  expect "{tile.place(point)}" == "(5/8, 1/8)"
  expect formulas(Pattern(:cm, cell).placements(Shape.dot(point)))
    == "(x-1, y-1) same; (x, y-1) same; (y, x-2) mirrored; (y, x-1) mirrored"
}

test "p6m's placements leave out the tile's far edges" {
  pattern = Pattern(:p6m, Cell(40.0, 40.0, 120.0))
  dots = [dot(0, 0, 1), dot(1, 2, 3), dot(1, 3, 10)]
  expect dots.map(motif => pattern.placements(motif).size) == [2, 4, 24]
  expect dots.map(motif => pattern.copies(motif, Tile(pattern.cell).outline).size) == [5, 6, 24]
}

test "a cell with no tile has no placements, but still folds and lists copies" {
  pattern = Pattern(:cm, Cell(50.0, 50.0, 80.0))
  expect pattern.placements(dot(1, 2, 4)) fails :no_tile
  expect pattern.fold(Point(1, 2, over: 4)) == Point(2, 1, over: 4)
  expect formulas(pattern.copies(dot(1, 2, 4), Shape.box(0, 0, 1, 1)))
    == "(x, y) same; (y, x) mirrored"
}

// Moves a copy by whole tiles until its first point is in the one at the origin. It counts the
// tiles on the page, and a motif's points are never within a millionth of an edge unless they're on
// it.
fn moved_into_tile(listed: MotifCopy, motif: Shape, cell: Cell) -> MotifCopy {
  (tile, from) = (Tile(cell), listed.transform)
  place = cell.to_page(from.apply(motif.points[0]))
  across = (place.x / tile.width + 1e-6).floor().to_int() else panic("it's near")
  down = (place.y / tile.height + 1e-6).floor().to_int() else panic("it's near")
  (x, y) = (tile.outline.points[1], tile.outline.points[3])
  column = from.column - across * x.x / x.denominator() - down * y.x / y.denominator()
  row = from.row - across * x.y / x.denominator() - down * y.y / y.denominator()
  MotifCopy { ..listed, transform: Transform { ..from, column, row } }
}

// In sixths, first points are often on an edge of the tile, and motifs on a mirror or a center.
test "the placements are the listed copies, moved by whole tiles, once each and in order" (
  seed: u64,
) {
  var rng = random.new(seed)
  for group in Group.all {
    cells = tiled_cells().filter(each => each.suits(group.lattice))
    pattern = Pattern(group, cells[rng.below(cells.size)])
    motif = shape_of(random_figure(edit rng, 1 + rng.below(12)), over: 6)

    copies = pattern.copies(motif, Tile(pattern.cell).outline)
    var expected = Set.of(copies.map(listed => moved_into_tile(listed, motif, pattern.cell))).keys()
    expected.sort_by(listed => {
      index = pattern.operations.find(listed.transform.operation) else panic("it's a symmetry")
      (index, listed.transform.row, listed.transform.column)
    })

    expect pattern.placements(motif) == expected
  }
}

test "a huge motif has a thousand placements for each operation, in the longest tile" {
  cell = each(Cell.drop(60.0, 80.0, 999, over: 1000), Cell.brick(60.0, 80.0, 999, over: 1000))
  far = 99_999_999_999_999_999
  motif =
    Shape.stroke(List.filled_by(200, n => Point(far - n * (far / 100), n - far, 1_000_000_000)))
  pattern = Pattern(:p2, turned(cell, each(0, 3)))
  starts = pattern.placements(motif).map(listed => listed.transform.apply(motif.points[0]))
  outline = Tile(pattern.cell).outline
  expect starts.size == 2000 and Set.of(starts).size == 2000
  expect starts.all(start => outline.meets(Shape.dot(start)))
}

test "placements aren't refused at the ends of the range" {
  pattern = Pattern(:p6, turned(Cell(1.0, 1.0, each(60.0, 120.0)), each(0..4)))
  first = Point(each(-max_number, max_number), max_number - 1, over: 2)
  starts = pattern.placements(Shape.stroke([first, Point(0, 0)]))
    .map(listed => listed.transform.apply(first))
  expect starts.size == 12
  expect starts.all(start => Tile(pattern.cell).outline.meets(Shape.dot(start)))
}

// No Point can hold most of the fine one's copies, so it's compared with a coarser one beside it.
test "the finest point's placements aren't refused" {
  pattern = Pattern(:p2, each(tiled_cells()))
  expect pattern.placements(dot(-1, 3, max_number)) == pattern.placements(dot(-1, 3, 1000))
}
