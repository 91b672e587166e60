// From fractions of the cell to the page that an editor draws on, and from its viewport to a
// window.

part of cell

pub fn Cell.to_page(self, point: Point) -> PagePoint { @kind.to_page(point).turned(@turns) }

// Returns what the transform does on the page.
pub fn Cell.matrix(self, transform: Transform) -> PageMatrix {
  var matrix = @kind.matrix(transform)
  for _ in 0..@turns { matrix = matrix.turned() }
  matrix
}

// Returns a window that covers the upright rectangle between two corners. It's larger by about a
// millionth of a column and of a row, so that rounding never loses a copy.
pub fn Cell.window(self, corner: PagePoint, opposite: PagePoint) -> Shape fails Problem {
  numbers = [corner.x, corner.y, opposite.x, opposite.y]
  if not numbers.all(number => number.is_finite()) { fail Problem.not_finite }

  (from, to) = (@unturned(corner), @unturned(opposite))
  (left, right) = (min(from.x, to.x), max(from.x, to.x))
  (top, bottom) = (min(from.y, to.y), max(from.y, to.y))
  Shape.polygon([
    @kind.just_beyond(PagePoint { x: left, y: top }, -1.0, -1.0),
    @kind.just_beyond(PagePoint { x: right, y: top }, 1.0, -1.0),
    @kind.just_beyond(PagePoint { x: right, y: bottom }, 1.0, 1.0),
    @kind.just_beyond(PagePoint { x: left, y: bottom }, -1.0, 1.0),
  ])
}

// Returns where the place was before the cell was turned.
fn Cell.unturned(self, place: PagePoint) -> PagePoint { place.turned((4 - @turns) % 4) }
