// Why no copy is listed twice.

part of pattern

spec fn comes_before(transform: Transform, column: Int, row: Int) -> Bool {
  transform.row < row or (transform.row == row and transform.column < column)
}

spec fn are_in_order(copies: [MotifCopy]) -> Bool {
  every i in 0..copies.size {
    every j in 0..i {
      comes_before(copies[j].transform, copies[i].transform.column, copies[i].transform.row)
    }
  }
}

// Two slides of one operation put the motif's first point in different places.
proof fn slides_differ(copies: [MotifCopy], operation: Operation, motif: Shape) {
  require are_in_order(copies), every listed in copies { listed.transform.operation == operation }
  claim are_distinct(copies, motif)
}

proof fn alike_only_if_repeated(a: Transform, b: Transform, motif: Shape) {
  claim if are_alike(a, b, motif) { repeats(a.operation, b.operation, motif) }

  if are_alike(a, b, motif) {
    prove every point in motif.points {
      cells_between(a.operation, b.operation, point) is some(slide)
        and slide.0 == b.column - a.column
        and slide.1 == b.row - a.row
    }
  }
}

spec fn has_slide(copies: [MotifCopy], motion: Motion) -> Bool {
  any listed in copies { motion_of(listed.transform) == motion }
}

// Whether each copy is by the operation and reaches the window, and they're in order.
spec fn Search.has_found(self, copies: [MotifCopy], operation: Operation) -> Bool {
  are_in_order(copies) and every listed in copies {
    listed.transform.operation == operation
      and listed.handedness == operation.handedness()
      and reaches(motion_of(listed.transform), @motif, @window)
  }
}

// Whether the copies are just the operation's that reach the window, in the rows before this one.
spec fn Search.has_listed_rows(self, copies: [MotifCopy], operation: Operation, row: Int) -> Bool {
  @has_found(copies, operation)
    and (every listed in copies { listed.transform.row < row })
    and every motion: Motion {
      if motion.operation == operation and reaches(motion, @motif, @window) and motion.row < row {
        has_slide(copies, motion)
      }
    }
}

// The same, but also in this row's columns before this one.
spec fn Search.has_listed_up_to(
  self,
  copies: [MotifCopy],
  operation: Operation,
  column: Int,
  row: Int,
) -> Bool {
  @has_found(copies, operation)
    and (every listed in copies { comes_before(listed.transform, column, row) })
    and every motion: Motion {
      if motion.operation == operation
          and reaches(motion, @motif, @window)
          and (motion.row < row or (motion.row == row and motion.column < column)) {
        has_slide(copies, motion)
      }
    }
}

// Whether the band has each slide in its rows that brings the operation's copy to the window.
spec fn Search.spans_rows(self, band: Block, operation: Operation) -> Bool {
  every motion: Motion {
    if motion.operation == operation
        and reaches(motion, @motif, @window)
        and band.first_row <= motion.row <= band.last_row {
      band.first_column <= motion.column <= band.last_column
    }
  }
}

spec fn has_all_by(copies: [MotifCopy], operation: Operation, motif: Shape, window: Shape) -> Bool {
  every motion: Motion {
    if motion.operation == operation and reaches(motion, motif, window) {
      has_slide(copies, motion)
    }
  }
}

proof fn identity_moves_nothing(region: Region) { claim region.moved(unslid(identity)) == region }

// Whether all that the operation makes is also made by `kept`, which is unmirrored if it is.
spec fn stands_for(kept: Operation, operation: Operation, motif: Shape) -> Bool {
  repeats(operation, kept, motif)
    and if operation.handedness() == :same { kept.handedness() == :same }
}

proof fn repeats_itself(operation: Operation, motif: Shape) {
  claim repeats(operation, operation, motif)
}

proof fn repeated_copy_is_listed(
  copies: [MotifCopy],
  kept: Operation,
  motion: Motion,
  motif: Shape,
  window: Shape,
) {
  require stands_for(kept, motion.operation, motif), has_all_by(copies, kept, motif, window)
  require reaches(motion, motif, window)
  claim lists(copies, motion, motif)

  if cells_between(motion.operation, kept, motif.points[0]) is some(slide) {
    spec same = Motion {
      operation: kept,
      column: motion.column + slide.0,
      row: motion.row + slide.1,
    }

    prove every point in motif.points { spot(point).moved(same) == spot(point).moved(motion) } by {
      lands_alike(point, motion, same)
    }

    prove motif.region().moved(same) == motif.region().moved(motion)
    prove reaches(same, motif, window)
  }
}

proof fn lands_alike(point: Point, a: Motion, b: Motion) {
  require cells_between(a.operation, b.operation, point) is some(slide)
    and b.column == a.column + slide.0
    and b.row == a.row + slide.1
  claim spot(point).moved(a) == spot(point).moved(b)
}

// A turn can double a coordinate, and a glide adds half a cell.
proof fn stays_near(shape: Shape, operation: Operation) {
  require is_ordinary(shape)
  claim cells_within(ordinary_reach).holds_corners(shape.region())
  claim cells_within(2 * ordinary_reach).holds_corners(shape.region().moved(unslid(operation)))

  prove every point in shape.points {
    cells_within(ordinary_reach).holds(spot(point))
      and cells_within(2 * ordinary_reach).holds(spot(point).moved(unslid(operation)))
  } by {
    point_stays_near(point, operation)
  }
}

proof fn point_stays_near(point: Point, operation: Operation) {
  require is_ordinary_point(point)
  claim cells_within(ordinary_reach).holds(spot(point))
  claim cells_within(2 * ordinary_reach).holds(spot(point).moved(unslid(operation)))

  spec moved = spot(point).moved(unslid(operation))
  floor_is_within(moved.x, moved.half, 2 * ordinary_reach)
  floor_is_within(moved.y, moved.half, 2 * ordinary_reach)
}

proof fn floor_is_within(n: Int, half: Int, reach: Int) {
  require half > 0, -2 * reach * half <= n <= (2 * reach + 1) * half
  claim -reach <= n.floor_div(2 * half) <= reach
}

// Whether no slide is longer than one between ordinary shapes. The block may have no columns.
spec fn are_ordinary_slides(slides: Block) -> Bool {
  -3 * ordinary_reach <= min(slides.first_column, slides.first_row)
    and max(slides.last_column, slides.last_row) <= 3 * ordinary_reach
}

proof fn view_fits(window: Shape, transform: Transform, back: Transform) {
  require is_ordinary(window), back.undoes(transform)
  require cells_within(3 * ordinary_reach).has(transform.column, transform.row)
  claim every point in window.points { back.keeps_in_range(point) }

  prove cells_within(7 * ordinary_reach).has(back.column, back.row)
  prove every point in window.points { back.keeps_in_range(point) } by { point_fits(point, back) }
}

proof fn point_fits(point: Point, back: Transform) {
  require is_ordinary_point(point), cells_within(7 * ordinary_reach).has(back.column, back.row)
  claim back.keeps_in_range(point)
}

// Whether the motion's slide brings the footprint to the window.
spec fn touches(motion: Motion, footprint: Block, window: Shape) -> Bool {
  footprint.cells().slid(motion).touch(window.region())
}

spec fn all_miss(slides: Block, footprint: Block, window: Shape) -> Bool {
  every motion: Motion {
    if touches(motion, footprint, window) { not slides.cells().has(motion.column, motion.row) }
  }
}

// Whether the band has each of the slides in its rows that brings the footprint to the window.
spec fn loses_none(band: Block, slides: Block, footprint: Block, window: Shape) -> Bool {
  every motion: Motion {
    if touches(motion, footprint, window)
        and slides.cells().has(motion.column, motion.row)
        and band.first_row <= motion.row <= band.last_row {
      band.cells().has(motion.column, motion.row)
    }
  }
}
