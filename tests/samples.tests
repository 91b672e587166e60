// The points, shapes and patterns that the tests share. Their cells are in cells.tests.

import random

import ../cell { Cell }
import ../group { Group }
import ../page { PagePoint }
import ../pattern { MotifCopy, Pattern }
import ../point { Point }
import ../shape { Shape }
import ./model { Dot, Figure }

type Twelfths = Int where -30 <= it <= 30

// A point near the origin. Its denominator is small, so it's often on a mirror or a center.
pub type Near { x: Twelfths, y: Twelfths, over: Over }
type Over = twelve | six | four | seven

pub fn Near.point(self) -> Point {
  over = match @over {
    :twelve => 12
    :six => 6
    :four => 4
    :seven => 7
  }

  Point(@x, @y, over)
}

// The group on a cell that suits it. Only the hexagonal groups have both an acute and an obtuse
// one.
pub fn pattern_of(group: Group, is_acute: Bool = false) -> Pattern {
  degrees = if group.lattice != :hexagonal { 90.0 } else if is_acute { 60.0 } else { 120.0 }
  Pattern(group, Cell(1.0, 1.0, degrees))
}

// A figure of one to five dots, each within `reach` of the origin both ways.
pub fn random_figure(edit rng: random.Rng, reach: Int) -> Figure {
  var dots = List<Dot>()
  for _ in 0..=rng.below(5) {
    dots.push(Dot { x: rng.below(2 * reach + 1) - reach, y: rng.below(2 * reach + 1) - reach })
  }

  Figure { dots, is_filled: rng.below(2) == 0 }
}

pub fn shape_of(figure: Figure, over: Int) -> Shape {
  points = figure.dots.map(dot => Point(dot.x, dot.y, over))
  if figure.is_filled { Shape.polygon(points) } else { Shape.stroke(points) }
}

pub fn formulas(copies: [MotifCopy]) -> Text {
  copies.map(each => "{each.transform} {each.handedness}").join("; ")
}

pub fn at(x: F64, y: F64) -> PagePoint { PagePoint { x, y } }
