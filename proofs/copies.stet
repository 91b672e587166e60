// Why no copy is listed twice.

part of pattern

spec fn comes_before(transform: Transform, column: Int, row: Int) -> Bool {
  transform.row < row or (transform.row == row and transform.column < column)
}

spec fn are_in_order(copies: [MotifCopy]) -> Bool {
  every i in 0..copies.size {
    every j in 0..i {
      comes_before(copies[j].transform, copies[i].transform.column, copies[i].transform.row)
    }
  }
}

// Two slides of one operation put the motif's first point in different places.
proof fn slides_differ(copies: [MotifCopy], operation: Operation, motif: Shape) {
  require are_in_order(copies), every listed in copies { listed.transform.operation == operation }
  claim are_distinct(copies, motif)
}

proof fn alike_only_if_repeated(a: Transform, b: Transform, motif: Shape) {
  claim if are_alike(a, b, motif) { repeats(a.operation, b.operation, motif) }

  if are_alike(a, b, motif) {
    prove every point in motif.points {
      cells_between(a.operation, b.operation, point) is some(slide)
        and slide.0 == b.column - a.column
        and slide.1 == b.row - a.row
    }
  }
}
