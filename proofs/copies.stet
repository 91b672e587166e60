// Why no copy is listed twice.

part of pattern

spec fn comes_before(transform: Transform, column: Int, row: Int) -> Bool {
  transform.row < row or (transform.row == row and transform.column < column)
}

spec fn are_in_order(copies: [MotifCopy]) -> Bool {
  every i in 0..copies.size {
    every j in 0..i {
      comes_before(copies[j].transform, copies[i].transform.column, copies[i].transform.row)
    }
  }
}

// Two slides of one operation put the motif's first point in different places.
proof fn slides_differ(copies: [MotifCopy], operation: Operation, motif: Shape) {
  require are_in_order(copies), every listed in copies { listed.transform.operation == operation }
  claim are_distinct(copies, motif)

  prove every i in 0..copies.size {
    every j in 0..i {
      not are_alike(copies[i].transform, copies[j].transform, motif)
    }
  } by {
    slide_moves(copies[i].transform, copies[j].transform, motif)
  }
}

proof fn slide_moves(a: Transform, b: Transform, motif: Shape) {
  require a.operation == b.operation, a.column != b.column or a.row != b.row
  claim not are_alike(a, b, motif)

  spec first = motif.points[0]
  prove a.exact_x(first) != b.exact_x(first) or a.exact_y(first) != b.exact_y(first)
}

proof fn alike_only_if_repeated(a: Transform, b: Transform, motif: Shape) {
  claim if are_alike(a, b, motif) { repeats(a.operation, b.operation, motif) }

  if are_alike(a, b, motif) {
    prove every point in motif.points {
      cells_between(a.operation, b.operation, point) is some(slide)
        and slide.0 == b.column - a.column
        and slide.1 == b.row - a.row
    } by {
      slide_is_found(a, b, point)
    }
  }
}

proof fn slide_is_found(a: Transform, b: Transform, point: Point) {
  require a.exact_x(point) == b.exact_x(point), a.exact_y(point) == b.exact_y(point)
  claim cells_between(a.operation, b.operation, point) is some(slide)
    and slide.0 == b.column - a.column
    and slide.1 == b.row - a.row

  spec from = b.operation.numerators(point)
  spec to = a.operation.numerators(point)
  divides_exactly(to.0 - from.0, b.column - a.column, 2 * point.half)
  divides_exactly(to.1 - from.1, b.row - a.row, 2 * point.half)
}

proof fn divides_exactly(n: Int, times: Int, divisor: Int) {
  require divisor > 0, n == times * divisor
  claim n % divisor == 0 and n / divisor == times
}
