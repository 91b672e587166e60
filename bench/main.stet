// Times the package on the loads of a busy editor.

import math { tau }
import wallpaper { Cell, Pattern, Point, Shape }

// A spiral that's about two cells across.
fn spiral(size: Int) -> Shape {
  var points = List<Point>()
  for n in 0..size {
    radius = F64(n) / F64(size)
    (x, y) = (radius * (3.0 * tau * radius).cos(), radius * (3.0 * tau * radius).sin())
    points.push(Point(millionths(x), millionths(y), over: 1_000_000))
  }

  Shape.stroke(points)
}

fn millionths(x: F64) -> Int { (x * 1e6).to_int() else panic("it's between -1 and 1") }

fn time_copies(pattern: Pattern, points: Int, side: Int) {
  motif = spiral(points)
  slant = side / 2  // An upright window slants in the fractions of a hexagonal cell.
  window =
    Shape.polygon([Point(0, 0), Point(side, 0), Point(side + slant, side), Point(slant, side)])
  start = Clock.monotonic()
  count = pattern.copies(motif, window).size
  Console.print(
    "{points} points in {side} by {side} cells: {count} copies in {Clock.monotonic() - start}"
  )
}

// This drop has the tile with the largest bounds.
fn time_placements() {
  pattern = Pattern(:p2, Cell.drop(1.0, 1.0, 999, over: 1000))
  motif = spiral(200)
  start = Clock.monotonic()
  count = pattern.placements(motif).size
  Console.print(
    "200 points at a drop of 999/1000: {count} placements in {Clock.monotonic() - start}"
  )
}

fn main() {
  pattern = Pattern(:p6m, Cell(1.0, 1.0, degrees: 120.0))

  start = Clock.monotonic()
  var on_edge = 0
  for n in 0..1_000_000 {
    if pattern.fold(Point(n % 1000, n / 1000, over: 1000)).y == 0 { on_edge += 1 }
  }

  Console.print(
    "a million points made and folded in {Clock.monotonic() - start}, {on_edge} to y = 0"
  )

  time_copies(pattern, 200, 10)
  time_copies(pattern, 1000, 100)
  time_copies(pattern, 10, 1000)
  time_placements()
}
