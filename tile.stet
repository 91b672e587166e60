// The upright rectangle that a printer repeats without a seam.

part exact_page, proofs/tile

import ./cell { Cell }
import ./fraction { Fraction }
import ./frame { Frame, Step, max_reach }
import ./plane { Motion, Spot, left_of_four_sides_is_covered, sign, spot, turn }
import ./point { Point }
import ./problem { Problem }
import ./shape { Shape }

// The smallest upright rectangle whose sides are slides by whole cells. It runs from the origin
// toward positive x and y on the page.
pub type Tile {
  pub readonly width: F64,
  pub readonly height: F64,
  pub readonly area: Int,  // In cells.
  // An exact window, with no margin. Its corners are the origin, the one along the page's x axis,
  // the far one, and the one along the y axis.
  pub readonly outline: Shape,
  internal readonly frame: Frame,
}
  claim @area == @frame.area() and @area > 0
  claim @outline.is_filled and @frame.has_corners(@outline.points)

pub Tile is Equal

pub fn Tile.new(cell: Cell) -> Tile fails Problem {
  claim if has_tile(cell) { succeeds } else { fails :no_tile }

  unturned = cell.kind.frame() else fail Problem.no_tile
  frame = unturned.turned(cell.turns)
  (x, y) = (frame.along_x, frame.along_y)
  corners = [
    Point(0, 0),
    Point(x.columns, x.rows),
    Point(x.columns + y.columns, x.rows + y.rows),
    Point(y.columns, y.rows),
  ]

  Tile {
    width: cell.to_page(corners[1]).x,
    height: cell.to_page(corners[3]).y,
    area: frame.area(),
    outline: Shape.polygon(corners),
    frame,
  }
}

// Whether the cells have tiles whose sides are the same slides.
pub spec fn have_one_frame(a: Cell, b: Cell) -> Bool {
  has_tile(a) and a.kind.frame() == b.kind.frame() and a.turns == b.turns
}

// Fractions of a tile's width and of its height.
pub data TilePlace { x: Fraction, y: Fraction }

pub TilePlace is Shown {
  fn text(self) -> Text { "({@x}, {@y})" }
}

// Returns where the point is in the tile, after moving by whole tiles.
pub fn Tile.place(self, point: Point) -> TilePlace {
  spec size = @area * point.denominator()
  spec away = @tiles_to(spot(point))

  claim result.x.is_equal_to(@across(point.x, point.y) - away.0 * size, size)
  claim result.y.is_equal_to(@down(point.x, point.y) - away.1 * size, size)

  (across, down) = @frame.measure(point.x, point.y)
  whole = i128(@area) * point.denominator()
  TilePlace {
    x: Fraction(across.floor_mod(whole), whole),
    y: Fraction(down.floor_mod(whole), whole),
  }
}

// Whether a slide by whole cells puts the point in the tile, and not on either far edge.
internal fn Tile.has_slid(self, point: Point, column: Int, row: Int) -> Bool {
  require -max_reach <= column <= max_reach, -max_reach <= row <= max_reach
  claim result == @holds(slid_spot(point, column, row))

  over = i128(point.denominator())
  (across, down) = @frame.measure(point.x + column * over, point.y + row * over)
  0 <= across < @area * over and 0 <= down < @area * over
}
