// Why the search for copies stays in range, for a motif and a window of ordinary sizes.

part of pattern

// Whether no slide is longer than one between ordinary shapes. The block may have no columns.
spec fn are_ordinary_slides(slides: Block) -> Bool {
  -3 * ordinary_reach <= min(slides.first_column, slides.first_row)
    and max(slides.last_column, slides.last_row) <= 3 * ordinary_reach
}

// A turn can double a coordinate, and a glide adds half a cell.
proof fn stays_near(shape: Shape, operation: Operation) {
  require is_ordinary(shape)
  claim cells_within(ordinary_reach).holds_corners(shape.region())
  claim cells_within(2 * ordinary_reach).holds_corners(shape.region().moved(unslid(operation)))

  prove every point in shape.points {
    cells_within(ordinary_reach).holds(spot(point))
      and cells_within(2 * ordinary_reach).holds(spot(point).moved(unslid(operation)))
  } by {
    point_stays_near(point, operation)
  }
}

proof fn point_stays_near(point: Point, operation: Operation) {
  require is_ordinary_point(point)
  claim cells_within(ordinary_reach).holds(spot(point))
  claim cells_within(2 * ordinary_reach).holds(spot(point).moved(unslid(operation)))

  spec moved = spot(point).moved(unslid(operation))
  floor_is_within(moved.x, moved.half, 2 * ordinary_reach)
  floor_is_within(moved.y, moved.half, 2 * ordinary_reach)
}

proof fn floor_is_within(n: Int, half: Int, reach: Int) {
  require half > 0, -2 * reach * half <= n <= (2 * reach + 1) * half
  claim -reach <= n.floor_div(2 * half) <= reach
}

proof fn view_fits(window: Shape, transform: Transform, back: Transform) {
  require is_ordinary(window), back.undoes(transform)
  require cells_within(3 * ordinary_reach).has(transform.column, transform.row)
  claim every point in window.points { back.keeps_in_range(point) }

  prove cells_within(7 * ordinary_reach).has(back.column, back.row)
  prove every point in window.points { back.keeps_in_range(point) } by { point_fits(point, back) }
}

proof fn point_fits(point: Point, back: Transform) {
  require is_ordinary_point(point), cells_within(7 * ordinary_reach).has(back.column, back.row)
  claim back.keeps_in_range(point)
}
