// Merging the operations that make the same copies of a motif, as a mirror and the identity do for
// a dot on that mirror. Both `copies` and `placements` use only those that are left.

part of pattern

// Leaves out each operation whose copies an earlier one already makes.
fn Pattern.distinct_operations(self, motif: Shape) -> List<Operation> {
  claim result.size <= max_operations
  claim every operation in result { @operations.has(operation) }
  claim every i in 0..result.size {
    every j in 0..i { not make_same_copies(result[i], result[j], motif) }
  }

  claim every operation in @operations {
    any kept in result { stands_for(kept, operation, motif) }
  }

  var distinct = List<Operation>()
  for index, operation in @operations {
    invariant every kept in distinct { @operations[..index].has(kept) }
    invariant every done in @operations[..index] {
      any kept in distinct { stands_for(kept, done, motif) }
    }

    proof makes_its_own_copies(operation, motif)
    if not distinct.any(earlier => make_same_copies(operation, earlier, motif)) {
      distinct.push(operation)
    }
  }

  distinct
}

// Whether one slide by whole cells takes b's copy of each point onto a's.
fn make_same_copies(a: Operation, b: Operation, motif: Shape) -> Bool {
  slide = cells_between(a, b, motif.points[0]) else return false
  motif.points.all(point => cells_between(a, b, point) == slide)
}

// Returns the columns and rows from b's copy of the point to a's, if both are whole numbers.
fn cells_between(a: Operation, b: Operation, point: Point) -> (Int, Int)? {
  (a_x, a_y) = a.numerators(point)
  (b_x, b_y) = b.numerators(point)
  whole = point.denominator()
  if (a_x - b_x) % whole != 0 or (a_y - b_y) % whole != 0 { return none }
  ((a_x - b_x) / whole, (a_y - b_y) / whole)
}
