// Why no copy or placement is listed twice, and why merging operations loses none.

part of pattern

spec fn comes_before(transform: Transform, column: Int, row: Int) -> Bool {
  transform.row < row or (transform.row == row and transform.column < column)
}

spec fn are_in_order(copies: [MotifCopy]) -> Bool {
  every i in 0..copies.size {
    every j in 0..i {
      comes_before(copies[j].transform, copies[i].transform.column, copies[i].transform.row)
    }
  }
}

// Two slides of one operation put the motif's first point in different places.
proof fn slides_differ(copies: [MotifCopy], operation: Operation, motif: Shape) {
  require are_in_order(copies), every listed in copies { listed.transform.operation == operation }
  claim are_distinct(copies, motif)
}

proof fn alike_only_if_merged(a: Transform, b: Transform, motif: Shape) {
  claim if are_alike(a, b, motif) { make_same_copies(a.operation, b.operation, motif) }

  if are_alike(a, b, motif) {
    prove every point in motif.points {
      cells_between(a.operation, b.operation, point) is some(slide)
        and slide.0 == b.column - a.column
        and slide.1 == b.row - a.row
    }
  }
}

// Whether all that the operation makes is also made by `kept`, which is unmirrored if it is.
spec fn stands_for(kept: Operation, operation: Operation, motif: Shape) -> Bool {
  make_same_copies(operation, kept, motif)
    and if operation.handedness() == :same { kept.handedness() == :same }
}

proof fn makes_its_own_copies(operation: Operation, motif: Shape) {
  claim make_same_copies(operation, operation, motif)
}

// Returns the slide of `kept` that makes the same copy as the motion.
spec fn stand_in(kept: Operation, motion: Motion, motif: Shape) -> Motion {
  opaque

  require stands_for(kept, motion.operation, motif)
  claim result.operation == kept
  claim motif.region().moved(result) == motif.region().moved(motion)
  claim spot(motif.points[0]).moved(result) == spot(motif.points[0]).moved(motion)

  slide = cells_between(motion.operation, kept, motif.points[0]) else return motion
  same = Motion { operation: kept, column: motion.column + slide.0, row: motion.row + slide.1 }
  prove every point in motif.points { spot(point).moved(same) == spot(point).moved(motion) } by {
    lands_alike(point, motion, same)
  }

  same
}

proof fn merged_copy_is_listed(copies: [MotifCopy], kept: Operation, motion: Motion, motif: Shape) {
  require stands_for(kept, motion.operation, motif),
    has_slide(copies, stand_in(kept, motion, motif))
  claim lists(copies, motion, motif)
}

proof fn lands_alike(point: Point, a: Motion, b: Motion) {
  require cells_between(a.operation, b.operation, point) is some(slide)
    and b.column == a.column + slide.0
    and b.row == a.row + slide.1
  claim spot(point).moved(a) == spot(point).moved(b)
}
