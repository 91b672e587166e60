// The page that an editor draws on, which has the cell's units and origin.

import ./problem { Problem }

pub data PagePoint { x: F64, y: F64 }

// Takes (x, y) to (a * x + c * y + e, b * x + d * y + f), as in SVG, PDF and a canvas.
pub data PageMatrix { a: F64, b: F64, c: F64, d: F64, e: F64, f: F64 }

internal type Axis = x | y
internal type QuarterTurns = Int where 0 <= it <= 3

// A window's corners are on a grid with this many steps to a side.
internal const window_steps = 1 << 20

// One step of the grid, and the floats' own error, which grows with the distance from the origin.
// Both the distance and the margin are in cells.
internal fn margin(distance: F64) -> F64 {
  1.0 / F64(window_steps) + 16.0 * F64.epsilon() * distance
}

// Fractions of the cell are only ever rounded here, on their way back from the page.
internal fn nearest(number: F64) -> Int fails Problem {
  number.round().to_int() else fail Problem.out_of_range
}

internal fn PagePoint.turned(self, turns: QuarterTurns) -> PagePoint {
  match turns {
    0 => self
    1 => PagePoint { x: negated(@y), y: @x }
    2 => PagePoint { x: negated(@x), y: negated(@y) }
    3 => PagePoint { x: @y, y: negated(@x) }
  }
}

// Returns the matrix that does the same on a page that's had a quarter turn.
internal fn PageMatrix.turned(self) -> PageMatrix {
  PageMatrix { a: @d, b: negated(@c), c: negated(@b), d: @a, e: negated(@f), f: @e }
}

// Unlike -number, this leaves a 0 with no minus sign to print.
fn negated(number: F64) -> F64 { 0.0 - number }
