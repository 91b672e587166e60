import random

import ../group { Group }
import ../page { PagePoint }
import ../pattern { Pattern }
import ../point { Point, max_number }
import ../shape { Shape }
import ../tile { Tile }
import ../transform { Transform }
import ./cells { tiled_cells }
import ./model { Dot, Figure }
import ./samples { formulas, pattern_of, random_figure, shape_of }

// Nearly all of the home cell, without the far edges that belong to its neighbors.
fn home() -> Shape { Shape.box(0, 0, 999, 999, over: 1000) }

test "each copy has its transform and its handedness" {
  dot = Shape.dot(Point(1, 2, over: 10))
  expect formulas(pattern_of(:pg).copies(dot, home())) == "(x, y) same; (-x+1, y+1/2) mirrored"
  expect formulas(pattern_of(:p1).copies(dot, Shape.box(-1, 3, 1, 4)))
    == "(x-1, y+3) same; (x, y+3) same"
}

test "a point on a mirror or a center is listed once, and unmirrored" {
  expect formulas(pattern_of(:pm).copies(Shape.dot(Point(5, 2, over: 10)), home())) == "(x, y) same"
  expect formulas(pattern_of(:p6m).copies(Shape.dot(Point(0, 0)), home())) == "(x, y) same"
  expect formulas(pattern_of(:p3m1).copies(Shape.dot(Point(1, 2, over: 3)), home()))
    == "(x, y) same"
}

test "a stroke along a mirror is listed once, and one across it both ways" {
  along = Shape.stroke([Point(5, 2, over: 10), Point(5, 7, over: 10)])
  across = Shape.stroke([Point(4, 2, over: 10), Point(6, 2, over: 10)])
  expect formulas(pattern_of(:pm).copies(along, home())) == "(x, y) same"
  expect formulas(pattern_of(:pm).copies(across, home())) == "(x, y) same; (-x+1, y) mirrored"
}

test "a stroke from one mirror to another still has its mirror image" {
  stroke = Shape.stroke([Point(0, 1, over: 4), Point(2, 2, over: 4)])
  expect formulas(pattern_of(:pm).copies(stroke, Shape.box(1, 0, 9, 9, over: 10)))
    == "(x, y) same; (-x+1, y) mirrored"
}

test "a dot's copies in the home cell are its orbit" {
  pattern = pattern_of(each(Group.all), each(false, true))
  for n in 0..144 {
    point = Point(n % 12, n / 12, over: 12)
    places = pattern.copies(Shape.dot(point), home()).map(each => each.transform.apply(point))
    expect places == pattern.orbit(point)
  }
}

// The model's figures have this many steps to a cell's side. Every number up to 16 divides it.
const steps = 720_720

fn moved(figure: Figure, transform: Transform) -> Figure {
  o = transform.operation
  dots = figure.dots.map(dot => Dot {
    x: o.xx * dot.x + o.xy * dot.y + steps / 2 * o.halves_x + steps * transform.column,
    y: o.yx * dot.x + o.yy * dot.y + steps / 2 * o.halves_y + steps * transform.row,
  })

  Figure { ..figure, dots }
}

// Tries every symmetry that brings the motif's first dot within `reach` cells of the window's, in
// the order that NOTES.md gives, and keeps the first that makes each copy.
fn search(pattern: Pattern, motif: Figure, window: Figure, reach: Int) -> List<Transform> {
  var found = List<Transform>(), seen = Set<List<Dot>>()
  for operation in pattern.operations {
    start = moved(motif, Transform { operation }).dots[0]
    middle_column = (window.dots[0].x - start.x) / steps
    middle_row = (window.dots[0].y - start.y) / steps
    for row in middle_row - reach..=middle_row + reach {
      for column in middle_column - reach..=middle_column + reach {
        transform = Transform { operation, column, row }
        figure = moved(motif, transform)
        if figure.meets(window) and not seen.has(figure.dots) {
          seen.add(figure.dots)
          found.push(transform)
        }
      }
    }
  }

  found
}

// A figure may span up to 7/3 of a cell. A turn can double the motif's span, so the search has to
// go seven cells each way, and further for a larger window.
fn expect_as_searched(pattern: Pattern, motif: Figure, window: Figure, reach: Int = 7) {
  copies = pattern.copies(shape_of(motif, steps), shape_of(window, steps))
  expect copies.map(listed => listed.transform) == search(pattern, motif, window, reach)
}

fn scaled(figure: Figure, factor: Int) -> Figure {
  Figure { ..figure, dots: figure.dots.map(dot => Dot { x: dot.x * factor, y: dot.y * factor }) }
}

// In sixths, figures often touch, and often lie on a mirror or a center.
test "the copies are just those that a search finds, once each" (seed: u64, is_acute: Bool) {
  var rng = random.new(seed)
  for group in Group.all {
    motif = scaled(random_figure(edit rng, 1 + rng.below(7)), steps / 6)
    window = scaled(random_figure(edit rng, 7), steps / 6)
    expect_as_searched(pattern_of(group, is_acute), motif, window)
  }
}

// A figure around a corner of some cell, which may be a billion cells out. Each dot has its own
// denominator, and some are moved by one step, so that a touch becomes a near miss.
fn uneven_figure(edit rng: random.Rng) -> Figure {
  far = [0, 3, 1_000_000_000][rng.below(3)]
  (column, row) = (rng.below(2 * far + 1) - far, rng.below(2 * far + 1) - far)
  var dots = List<Dot>()
  for _ in 0..=rng.below(6) {
    over = 1 + rng.below(16)
    nudge = if rng.below(3) == 0 { 1 } else { 0 }
    dots.push(Dot {
      x: steps * column + uneven_offset(edit rng, over, nudge),
      y: steps * row + uneven_offset(edit rng, over, nudge),
    })
  }

  Figure { dots, is_filled: rng.below(2) == 0 }
}

fn uneven_offset(edit rng: random.Rng, over: Int, nudge: Int) -> Int {
  (rng.below(2 * over + 1) - over) * (steps / over) + rng.below(2 * nudge + 1) - nudge
}

test "the search agrees far from the origin, with mixed denominators" (seed: u64, is_acute: Bool) {
  var rng = random.new(seed)
  for group in Group.all {
    motif = uneven_figure(edit rng)
    expect_as_searched(pattern_of(group, is_acute), motif, uneven_figure(edit rng))
  }
}

// These windows span up to 30 cells, and most leave much of their bounds empty.
test "the search agrees in a large window" (seed: u64, group: Group) {
  var rng = random.new(seed)
  window = scaled(random_figure(edit rng, 30), steps / 2)
  expect_as_searched(pattern_of(group), uneven_figure(edit rng), window, reach: 35)
}

// If the time grew with the square of the length, this would run far past its time limit.
test "a long strip is listed in good time, whichever way it runs in any kind of cell" {
  set_time_limit(120s)
  (dot, tiles) = (Shape.dot(Point(1, 3, over: 97)), 2000)
  for cell in tiled_cells() {
    tile = Tile(cell)
    for (across, down) in [(1, tiles), (tiles, 1)] {
      far = PagePoint { x: F64(across) * tile.width, y: F64(down) * tile.height }
      strip = cell.window(PagePoint { x: 0.0, y: 0.0 }, far)
      expect Pattern(:p1, cell).copies(dot, strip).size == tiles * tile.area
    }
  }
}

test "a dot gets each copy of a large motif that covers it, and none whose hole it's in" {
  square = Shape.box(0, 0, 40, 30)
  dot = Shape.dot(Point(1, 1, over: 3))
  expect pattern_of(:p1).copies(square, dot).size == 40 * 30

  // The inner square runs the other way, so it's a hole.
  corners = [(0, 0), (9, 0), (9, 9), (0, 9), (0, 0), (2, 2), (2, 7), (7, 7), (7, 2), (2, 2)]
  frame = Shape.polygon(corners.map(((x, y)) => Point(x, y)))
  expect pattern_of(:p4m).copies(frame, dot).size == 8 * (9 * 9 - 5 * 5)
}

test "a distant window has as many copies as a near one" (group: Group, x: i32, y: i32) {
  pattern = pattern_of(group)
  motif = Shape.stroke([Point(1, 2, over: 7), Point(999_999_999, 1, over: 1_000_000_000)])
  far = Shape.box(x, y, Int(x) + 2, Int(y) + 1)
  expect pattern.copies(motif, far).size == pattern.copies(motif, Shape.box(0, 0, 2, 1)).size
}

test "a window that needs too many tries is refused at once" {
  dot = Shape.dot(Point(1, 2, over: 10))
  expect pattern_of(:p2).copies(dot, Shape.box(0, 0, 2, 2), max_tries: 18).size == 8
  expect pattern_of(:p2).copies(dot, Shape.box(0, 0, 2, 2), max_tries: 17) fails :too_many_tries(17)

  everything = Shape.box(-max_number, -max_number, max_number, max_number, over: 2)
  expect pattern_of(:p6m).copies(everything, everything, max_tries: 99) fails :too_many_tries(99)
}

test "the tries are the columns times the rows, for each operation that makes new copies" {
  on_mirror = Shape.dot(Point(5, 2, over: 10))
  wide = Shape.box(0, 0, 4, 1)
  expect pattern_of(:pm).copies(on_mirror, wide, max_tries: 10).size == 4
  expect pattern_of(:pm).copies(on_mirror, wide, max_tries: 9) fails :too_many_tries(9)
}

test "skipped cells still count as tries" {
  dot = Shape.dot(Point(1, 1, over: 10))
  diagonal = Shape.stroke([Point(0, 0), Point(99, 99)])
  expect pattern_of(:p1).copies(dot, diagonal, max_tries: 10_000).size == 99
  expect pattern_of(:p1).copies(dot, diagonal, max_tries: 9999) fails :too_many_tries(9999)
}

test "a window too fine to be moved back to the motif is refused" {
  window = Shape.dot(Point(1, 1, over: max_number))
  expect pattern_of(:p1).copies(Shape.dot(Point(5, 5)), window) fails :out_of_range
}

test "at the ends of the range, copies are right or are refused" {
  pattern = pattern_of(each(Group.p4g, :p6m), each(false, true))
  ends = [-max_number, -1, max_number - 1]
  for over in [2, max_number] {
    points = List.filled_by(9, n => Point(ends[n % 3], ends[n / 3], over))
    for from in points {
      for to in points {
        window = Shape.dot(to)
        copies = pattern.copies(Shape.dot(from), window) catch :out_of_range { continue }
        expect copies.size == if pattern.fold(from) == pattern.fold(to) { 1 } else { 0 }
        expect copies.all(listed => listed.transform.apply(from) == to)
      }
    }
  }
}
