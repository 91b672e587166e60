// Lists the copies on a ribbon of 100 mm by 50 m, and fails if that takes 2 s on any kind of cell.

import wallpaper { Cell, PagePoint, Pattern, Point, Shape }

fn main() -> u8 {
  stroke = Shape.stroke([Point(1, 1, over: 10), Point(3, 2, over: 10)])
  for (cell, expected) in [
    (Cell(5.0, 5.0), 400_000),
    (Cell.brick(5.0, 5.0, 1, over: 2), 400_000),
    (Cell.diamond(5.0, 10.0), 410_000),
    (Cell(5.0, 5.0, 120.0), 461_880),
  ] {
    window = cell.window(PagePoint { x: 0.0, y: 0.0 }, PagePoint { x: 100.0, y: 50_000.0 })
    start = Clock.monotonic()
    count = Pattern(:p2, cell).copies(stroke, window).size
    time = Clock.monotonic() - start
    Console.print("{count} of {expected} copies in {time}")
    if count != expected or time >= 2s { return 1 }
  }

  0
}
