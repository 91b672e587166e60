// Listing the copies of a motif that reach a window.

part of pattern

// One copy, which is `motif.moved(transform)`.
pub data MotifCopy { transform: Transform, handedness: Handedness }

// Returns the copies of the motif that share a point with the window. Where several symmetries put
// each of the motif's points in the same place, only one is listed, which is unmirrored if any is.
//
// At most, it tries each operation in each cell where the bounds of the motif and the window could
// overlap. If that would be more than `max_tries` placements, it fails before it tries any.
pub fn Pattern.copies(self, motif: Shape, window: Shape, max_tries: Size? = none) -> List<MotifCopy>
    fails Problem {
  claim if succeeds {
    every listed in result {
      @has(listed.transform) and listed.handedness == listed.transform.handedness()
    }
  }

  claim if succeeds { are_distinct(result, motif) }

  // Every copy that reaches the window is listed, and no other.
  claim if succeeds {
    every listed in result { reaches(motion_of(listed.transform), motif, window) }
  }

  claim if succeeds {
    every motion: Motion {
      if @operations.has(motion.operation) and reaches(motion, motif, window) {
        lists(result, motion, motif)
      }
    }
  }

  // At ordinary sizes, only `max_tries` can make it fail.
  claim if max_tries is none and is_ordinary(motif) and is_ordinary(window) { succeeds }

  operations = @distinct_operations(motif)
  if max_tries is some(limit) and count_tries(operations, motif, window) > limit {
    fail Problem.too_many_tries(limit)
  }

  var copies = List<MotifCopy>()
  for index, operation in operations {
    invariant every listed in copies { operations[..index].has(listed.transform.operation) }
    invariant every done in operations[..index] { has_all_by(copies, done, motif, window) }

    more = copies_by(operation, motif, window)
    prove every later in more {
      every earlier in copies { not are_alike(later.transform, earlier.transform, motif) }
    } by {
      alike_only_if_repeated(later.transform, earlier.transform, motif)
    }

    copies.append(more)
  }

  prove every motion: Motion {
    if @operations.has(motion.operation) and reaches(motion, motif, window) {
      lists(copies, motion, motif)
    }
  } by {
    if operations.first_where(each => stands_for(each, motion.operation, motif)) is some(kept) {
      repeated_copy_is_listed(copies, kept, motion, motif, window)
    }
  }

  copies
}

// Whether each point has a denominator of at most a billion, and is within a hundred million cells
// of the origin each way.
pub spec fn is_ordinary(shape: Shape) -> Bool {
  every point in shape.points { is_ordinary_point(point) }
}

spec fn is_ordinary_point(point: Point) -> Bool {
  limit = ordinary_reach * point.denominator()
  point.denominator() <= 1_000_000_000 and -limit <= point.x <= limit and -limit <= point.y <= limit
}

// Whether the moved motif shares a point with the window.
pub spec fn reaches(motion: Motion, motif: Shape, window: Shape) -> Bool {
  opaque
  window.region().overlaps(motif.region().moved(motion))
}

// Whether one of the copies puts each of the motif's points where the motion does, and is
// unmirrored if the motion is.
pub spec fn lists(copies: [MotifCopy], motion: Motion, motif: Shape) -> Bool {
  any listed in copies {
    motif.region().moved(motion_of(listed.transform)) == motif.region().moved(motion)
      and if motion.operation.handedness() == :same { listed.transform.handedness() == :same }
  }
}

// Whether no two of the copies put every point of the motif in the same place.
pub spec fn are_distinct(copies: [MotifCopy], motif: Shape) -> Bool {
  every i in 0..copies.size {
    every j in 0..i {
      not are_alike(copies[i].transform, copies[j].transform, motif)
    }
  }
}

pub spec fn are_alike(a: Transform, b: Transform, motif: Shape) -> Bool {
  every point in motif.points {
    a.exact_x(point) == b.exact_x(point) and a.exact_y(point) == b.exact_y(point)
  }
}

// Leaves out each operation whose copies an earlier one already makes.
fn Pattern.distinct_operations(self, motif: Shape) -> List<Operation> {
  claim result.size <= max_operations
  claim every operation in result { @operations.has(operation) }
  claim every i in 0..result.size {
    every j in 0..i { not repeats(result[i], result[j], motif) }
  }

  claim every operation in @operations {
    any kept in result { stands_for(kept, operation, motif) }
  }

  var distinct = List<Operation>()
  for index, operation in @operations {
    invariant every kept in distinct { @operations[..index].has(kept) }
    invariant every done in @operations[..index] {
      any kept in distinct { stands_for(kept, done, motif) }
    }

    proof repeats_itself(operation, motif)
    if not distinct.any(earlier => repeats(operation, earlier, motif)) { distinct.push(operation) }
  }

  distinct
}

// Whether one slide by whole cells takes b's copy of each point onto a's.
fn repeats(a: Operation, b: Operation, motif: Shape) -> Bool {
  slide = cells_between(a, b, motif.points[0]) else return false
  motif.points.all(point => cells_between(a, b, point) == slide)
}

// Returns the columns and rows from b's copy of the point to a's, if both are whole numbers.
fn cells_between(a: Operation, b: Operation, point: Point) -> (Int, Int)? {
  (a_x, a_y) = a.numerators(point)
  (b_x, b_y) = b.numerators(point)
  whole = point.denominator()
  if (a_x - b_x) % whole != 0 or (a_y - b_y) % whole != 0 { return none }
  ((a_x - b_x) / whole, (a_y - b_y) / whole)
}

fn count_tries(operations: [Operation], motif: Shape, window: Shape) -> i128 {
  proved require operations.size <= max_operations

  var tries: i128 = 0
  for operation in operations {
    tries += slides_to_try(cells_around(operation, motif), window).size()
  }

  tries
}

fn copies_by(operation: Operation, motif: Shape, window: Shape) -> List<MotifCopy> fails Problem {
  claim if succeeds {
    every listed in result {
      listed.transform.operation == operation and listed.handedness == operation.handedness()
    }
  }

  claim if succeeds { are_distinct(result, motif) }
  claim if succeeds {
    every listed in result { reaches(motion_of(listed.transform), motif, window) }
  }

  claim if succeeds { has_all_by(result, operation, motif, window) }
  claim if is_ordinary(motif) and is_ordinary(window) { succeeds }

  var copies = List<MotifCopy>()
  footprint = cells_around(operation, motif)
  prove if is_ordinary(motif) { footprint.is_inside(cells_within(2 * ordinary_reach)) } by {
    stays_near(motif, operation)
  }

  prove every motion: Motion {
    if motion.operation == operation and reaches(motion, motif, window) {
      touches(motion, footprint, window)
    }
  } by {
    slid_cells_are_touched(motif.region(), motion, window.region(), footprint.cells())
  }

  slides = slides_to_try(footprint, window)
  around = cells_around(identity, motif)
  proof identity_moves_nothing(motif.region())
  prove if is_ordinary(motif) { around.is_inside(cells_within(ordinary_reach)) } by {
    stays_near(motif, operation)
  }

  bounds = around.outline()
  var band = Block { ..slides, last_row: slides.first_row - 1 }
  for row in slides.first_row..slides.last_row + 1 {
    invariant are_in_order(copies)
    invariant every listed in copies { reaches(motion_of(listed.transform), motif, window) }
    invariant band.first_row <= row and loses_none(band, slides, footprint, window)
    invariant slides.first_column <= band.first_column and band.last_column <= slides.last_column
    invariant has_all_before(copies, operation, motif, window, slides.first_column, row)

    if row > band.last_row { band = band_at(row, slides, footprint, window) }
    for column in band.first_column..band.last_column + 1 {
      invariant has_all_before(copies, operation, motif, window, column, row)
      invariant every listed in copies { reaches(motion_of(listed.transform), motif, window) }

      transform = Transform { operation, column, row }

      // It's quicker to move the window back, since it usually has far fewer points than the motif.
      // Most of the misses in a slanted window don't even meet the motif's bounds.
      back = transform.inverse()
      prove if is_ordinary(motif) and is_ordinary(window) {
        every point in window.points { back.keeps_in_range(point) }
      } by {
        view_fits(window, transform, back)
      }

      view = window.moved(back)
      proof overlap_is_seen_from_motif(window.region(), motif.region(), transform, back)
      prove view.region().overlaps(motif.region()) == reaches(motion_of(transform), motif, window)
      prove if view.region().overlaps(motif.region()) {
        view.region().overlaps(bounds.region())
      } by {
        outline_is_overlapped(around.cells(), bounds.region(), motif.region(), view.region())
      }

      if view.meets(bounds) and view.meets(motif) {
        copies.push(MotifCopy { transform, handedness: operation.handedness() })
      }
    }
  }

  proof slides_differ(copies, operation, motif)
  copies
}

// Returns the slides after which the footprint and the window's bounds have a cell in common.
fn slides_to_try(footprint: Block, window: Shape) -> Block {
  proved require footprint.is_inside(cells_within(max_number))
  claim result.is_inside(cells_within(max_slide))
  claim every motion: Motion {
    if touches(motion, footprint, window) { result.cells().has(motion.column, motion.row) }
  }

  claim if footprint.is_inside(cells_within(2 * ordinary_reach)) and is_ordinary(window) {
    result.is_inside(cells_within(3 * ordinary_reach))
  }

  target = cells_around(identity, window)
  proof identity_moves_nothing(window.region())
  prove if is_ordinary(window) { target.is_inside(cells_within(ordinary_reach)) } by {
    stays_near(window, identity)
  }

  prove every motion: Motion {
    if touches(motion, footprint, window) {
      slides_between(footprint.cells(), target.cells()).has(motion.column, motion.row)
    }
  } by {
    slide_is_bounded(motion, window.region(), footprint.cells(), target.cells())
  }

  Block {
    first_column: target.first_column - footprint.last_column,
    last_column: target.last_column - footprint.first_column,
    first_row: target.first_row - footprint.last_row,
    last_row: target.last_row - footprint.first_row,
  }
}
