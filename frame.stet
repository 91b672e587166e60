// A tile's sides, as slides by whole cells.

import ./layout { Small, max_denominator }
import ./page { QuarterTurns }
import ./point { Point, max_number }

// A slide by whole cells.
pub data Step { columns: Small, rows: Small }

// A tile's two sides, which run along the page's x and y axes.
pub data Frame { along_x: Step, along_y: Step }

internal fn frame_of(along_x: (Small, Small), along_y: (Small, Small)) -> Frame {
  Frame {
    along_x: Step { columns: along_x.0, rows: along_x.1 },
    along_y: Step { columns: along_y.0, rows: along_y.1 },
  }
}

// After a quarter turn, the side that ran along x runs along y, and the other runs against x.
internal fn Frame.turned(self, turns: QuarterTurns) -> Frame {
  match turns {
    0 => self
    1 => Frame { along_x: @along_y.reversed(), along_y: @along_x }
    2 => Frame { along_x: @along_x.reversed(), along_y: @along_y.reversed() }
    3 => Frame { along_x: @along_y, along_y: @along_x.reversed() }
  }
}

fn Step.reversed(self) -> Step { Step { columns: -@columns, rows: -@rows } }

internal fn Frame.area(self) -> Int {
  @along_x.columns * @along_y.rows - @along_x.rows * @along_y.columns
}

internal spec fn Frame.has_corners(self, corners: [Point]) -> Bool {
  corners.size == 4
    and corners[0].is_at(0, 0, 1)
    and corners[1].is_at(@along_x.columns, @along_x.rows, 1)
    and corners[2].is_at(@along_x.columns + @along_y.columns, @along_x.rows + @along_y.rows, 1)
    and corners[3].is_at(@along_y.columns, @along_y.rows, 1)
}

// No corner of a tile is more cells than this from the origin.
internal const max_reach = 2 * max_denominator

// A point's numerator, after a slide across a tile.
type Slid = i128 where -max_slid <= it <= max_slid
const max_slid = i128(max_reach + 1) * max_number

// Returns how many widths and heights of the tile make (x, y), each multiplied by the area.
internal fn Frame.measure(self, x: Slid, y: Slid) -> (i128, i128) {
  (x * @along_y.rows - y * @along_y.columns, y * @along_x.columns - x * @along_x.rows)
}
