// The upright rectangle that a printer repeats without a seam.

part proofs/tile

import ./cell { Cell, QuarterTurns }
import ./fraction { Fraction, equal_is_a_multiple }
import ./plane { Motion, Spot, left_of_four_sides_is_covered, sign, spot, turn }
import ./point { Point, max_number }
import ./problem { Problem }
import ./repeat { Small, max_denominator }
import ./shape { Shape }

// No corner of a tile is more cells than this from the origin.
const max_reach = 2 * max_denominator

// A slide by whole cells.
pub data Step { columns: Small, rows: Small }

// A tile's two sides, which run along the page's x and y axes.
pub data Frame { along_x: Step, along_y: Step }

// The smallest upright rectangle whose sides are slides by whole cells. It runs from the origin
// toward positive x and y on the page.
pub type Tile {
  pub readonly width: F64,
  pub readonly height: F64,
  pub readonly area: Int,  // In cells.
  // An exact window, with no margin. Its corners are the origin, the one along the page's x axis,
  // the far one, and the one along the y axis.
  pub readonly outline: Shape,
  internal readonly frame: Frame,
}
  claim @area == @frame.area() and @area > 0
  claim @outline.is_filled and @frame.has_corners(@outline.points)

pub Tile is Equal

pub fn Tile.new(cell: Cell) -> Tile fails Problem {
  claim if has_tile(cell) { succeeds } else { fails :no_tile }

  unturned = unturned_frame(cell) else fail Problem.no_tile
  frame = unturned.turned(cell.turns)
  (x, y) = (frame.along_x, frame.along_y)
  corners = [
    Point(0, 0),
    Point(x.columns, x.rows),
    Point(x.columns + y.columns, x.rows + y.rows),
    Point(y.columns, y.rows),
  ]

  Tile {
    width: cell.to_page(corners[1]).x,
    height: cell.to_page(corners[3]).y,
    area: frame.area(),
    outline: Shape.polygon(corners),
    frame,
  }
}

// Fractions of a tile's width and of its height.
pub data TilePlace { x: Fraction, y: Fraction }

pub TilePlace is Shown {
  fn text(self) -> Text { "({@x}, {@y})" }
}

// Returns where the point is in the tile, after moving by whole tiles.
pub fn Tile.place(self, point: Point) -> TilePlace {
  spec size = @area * point.denominator()
  spec away = @tiles_to(spot(point))

  claim result.x.is_equal_to(@across(point.x, point.y) - away.0 * size, size)
  claim result.y.is_equal_to(@down(point.x, point.y) - away.1 * size, size)

  (across, down) = @frame.measure(point.x, point.y)
  whole = i128(@area) * point.denominator()
  TilePlace {
    x: Fraction(across.floor_mod(whole), whole),
    y: Fraction(down.floor_mod(whole), whole),
  }
}

// Whether a slide by whole cells puts the point in the tile, and not on either far edge.
internal fn Tile.has_slid(self, point: Point, column: Int, row: Int) -> Bool {
  require -max_reach <= column <= max_reach, -max_reach <= row <= max_reach
  claim result == @holds(slid_spot(point, column, row))

  over = i128(point.denominator())
  (across, down) = @frame.measure(point.x + column * over, point.y + row * over)
  0 <= across < @area * over and 0 <= down < @area * over
}

fn unturned_frame(cell: Cell) -> Frame? {
  if cell.repeat is some(repeat) {
    return match repeat.layout {
      :drop(f) => frame_of((Int(f.denominator), -Int(f.numerator)), (0, 1))
      :brick(f) => frame_of((1, 0), (-Int(f.numerator), Int(f.denominator)))
      :backward_half_brick => frame_of((1, 0), (1, 2))
      :diamond => frame_of((1, -1), (1, 1))
    }
  }

  if cell.suits(:rectangular) { return frame_of((1, 0), (0, 1)) }
  if cell.suits(:hexagonal) {
    return frame_of((1, 0), (if cell.degrees == 60.0 { -1 } else { 1 }, 2))
  }

  none
}

fn frame_of(along_x: (Small, Small), along_y: (Small, Small)) -> Frame {
  Frame {
    along_x: Step { columns: along_x.0, rows: along_x.1 },
    along_y: Step { columns: along_y.0, rows: along_y.1 },
  }
}

// After a quarter turn, the side that ran along x runs along y, and the other runs against x.
fn Frame.turned(self, turns: QuarterTurns) -> Frame {
  match turns {
    0 => self
    1 => Frame { along_x: @along_y.reversed(), along_y: @along_x }
    2 => Frame { along_x: @along_x.reversed(), along_y: @along_y.reversed() }
    3 => Frame { along_x: @along_y, along_y: @along_x.reversed() }
  }
}

fn Step.reversed(self) -> Step { Step { columns: -@columns, rows: -@rows } }

fn Frame.area(self) -> Int {
  @along_x.columns * @along_y.rows - @along_x.rows * @along_y.columns
}

spec fn Frame.has_corners(self, corners: [Point]) -> Bool {
  corners.size == 4
    and corners[0].is_at(0, 0, 1)
    and corners[1].is_at(@along_x.columns, @along_x.rows, 1)
    and corners[2].is_at(@along_x.columns + @along_y.columns, @along_x.rows + @along_y.rows, 1)
    and corners[3].is_at(@along_y.columns, @along_y.rows, 1)
}

// A point's numerator, after a slide across a tile.
type Slid = i128 where -max_slid <= it <= max_slid
const max_slid = i128(max_reach + 1) * max_number

// Returns how many widths and heights of the tile make (x, y), each multiplied by the area.
fn Frame.measure(self, x: Slid, y: Slid) -> (i128, i128) {
  (x * @along_y.rows - y * @along_y.columns, y * @along_x.columns - x * @along_x.rows)
}
