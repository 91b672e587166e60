// The exact shapes of drops, bricks and diamonds, whatever their size.

import ./fraction { Fraction, equal_is_a_multiple }
import ./problem { Problem }

pub const max_denominator = 1000

// How far each column drops, or each row of bricks slides.
pub type Offset = Fraction where it.denominator <= max_denominator

internal const one_half: Offset = Fraction(1, 2)

// Which way a brick's rows slide. Only stretching a cell of 120 degrees makes a backward one.
pub type Direction = forward | backward
pub type Layout = drop(Offset) | brick(Offset, Direction) | diamond

// Whether numerator / over is at least 0 and below 1, and can be written over 1,000 or less.
pub spec fn is_offset(numerator: Int, over: Int) -> Bool {
  over != 0 and any f: Fraction { f.denominator <= 1000 and f.is_equal_to(numerator, over) }
}

internal fn offset_of(numerator: Int, over: Int) -> Offset fails Problem {
  claim succeeds == is_offset(numerator, over)
  claim if succeeds { result.is_equal_to(numerator, over) }

  if over == 0 { fail Problem.fraction_over_zero }

  (top, bottom) = (i128(numerator) * over.sign(), i128(over) * over.sign())
  if not (0 <= top < bottom) { fail Problem.fraction_out_of_range }
  lowest = Fraction(top, bottom)
  prove every f: Fraction {
    if f.is_equal_to(numerator, over) { lowest.denominator <= f.denominator }
  } by {
    equal_is_a_multiple(lowest, f.numerator, f.denominator)
  }

  Offset.of(lowest) else fail Problem.fraction_too_fine
}

pub type Small = Int where -max_denominator <= it <= max_denominator

// The cell's exact shape. The point (x, y) is (xx * x + xy * y) / over widths along the page's x
// axis, and (yx * x + yy * y) / over heights along its y axis.
internal data Sides { xx: Small, xy: Small, yx: Small, yy: Small, over: Small }

// This alone says what shape each layout has. Its sides, angle and tile are worked out from this.
internal fn Layout.sides(self) -> Sides {
  match self {
    :drop(offset) => {
      over = Int(offset.denominator)
      Sides { xx: over, xy: 0, yx: Int(offset.numerator), yy: over, over }
    }
    :brick(offset, direction) => {
      (slide, over) = (Int(offset.numerator), Int(offset.denominator))
      Sides {
        xx: over,
        xy: if direction == :forward { slide } else { -slide },
        yx: 0,
        yy: over,
        over,
      }
    }
    :diamond => Sides { xx: 1, xy: -1, yx: 1, yy: 1, over: 2 }
  }
}

internal fn Sides.determinant(self) -> Int { @xx * @yy - @xy * @yx }
