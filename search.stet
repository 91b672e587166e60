// Searching for the slides that bring one operation's copy of a motif to a window.
//
// A footprint is the block of cells around that copy, before any slide.

part of pattern

// What every operation's search shares. The box around the motif is quicker to test than it is.
type Search { motif: read Shape, box: Shape, window: read Shape }
  claim every other: Region {
    if other.overlaps(@motif.region()) { other.overlaps(@box.region()) }
  }

fn Search.new(motif: Shape, window: Shape) -> Search fails Problem {
  claim if succeeds { result.motif == motif and result.window == window }
  claim if is_ordinary(motif) { succeeds }

  around = cells_around(identity, motif)
  prove if is_ordinary(motif) { around.is_inside(cells_within(ordinary_reach)) } by {
    stays_near(motif, identity)
  }

  box = around.outline()
  prove every other: Region {
    if other.overlaps(motif.region()) { other.overlaps(box.region()) }
  } by {
    outline_is_overlapped(around.cells(), box.region(), motif.region(), other)
  }

  Search { motif, box, window }
}

fn Search.copies_by(self, operation: Operation) -> List<MotifCopy> fails Problem {
  claim if succeeds {
    every listed in result {
      listed.transform.operation == operation and listed.handedness == operation.handedness()
    }
  }

  claim if succeeds { are_distinct(result, @motif) }
  claim if succeeds {
    every listed in result { reaches(motion_of(listed.transform), @motif, @window) }
  }

  claim if succeeds { has_all_by(result, operation, @motif, @window) }
  claim if is_ordinary(@motif) and is_ordinary(@window) { succeeds }

  footprint = footprint_of(operation, @motif)
  slides = slides_to_try(footprint, @window)
  var copies = List<MotifCopy>(), row = slides.first_row
  while row <= slides.last_row {
    invariant slides.first_row <= row and @has_listed_rows(copies, operation, row)
    decreases slides.last_row - row

    band = band_at(row, slides, footprint, @window)
    @add_copies(edit copies, operation, band)
    row = band.last_row + 1
  }

  proof slides_differ(copies, operation, @motif)
  copies
}

// Tries each of the band's slides, by row and then by column.
fn Search.add_copies(self, edit copies: List<MotifCopy>, operation: Operation, band: Block)
    fails Problem {
  proved require band.first_row <= band.last_row <= max_slide, band.last_column <= max_slide
  proved require @has_listed_rows(copies, operation, band.first_row), @spans_rows(band, operation)
  claim if succeeds { @has_listed_rows(copies, operation, band.last_row + 1) }
  claim if is_ordinary(@window) and are_ordinary_slides(band) { succeeds }

  for row in band.first_row..band.last_row + 1 {
    for column in band.first_column..band.last_column + 1 {
      invariant @has_listed_up_to(copies, operation, column, row)

      transform = Transform { operation, column, row }
      if @copy_reaches(transform) {
        copies.push(MotifCopy { transform, handedness: operation.handedness() })
      }
    }
  }
}

fn Search.copy_reaches(self, transform: Transform) -> Bool fails Problem {
  spec is_near = cells_within(3 * ordinary_reach).has(transform.column, transform.row)

  claim if succeeds { result == reaches(motion_of(transform), @motif, @window) }
  claim if is_ordinary(@window) and is_near { succeeds }

  // It's quicker to move the window back, since it usually has far fewer points than the motif.
  back = transform.inverse()
  prove if is_ordinary(@window) and is_near {
    every point in @window.points { back.keeps_in_range(point) }
  } by {
    view_fits(@window, transform, back)
  }

  view = @window.moved(back)
  proof overlap_is_seen_from_motif(@window.region(), @motif.region(), transform, back)

  // Most of the misses in a slanted window don't even meet the box.
  view.meets(@box) and view.meets(@motif)
}

fn footprint_of(operation: Operation, motif: Shape) -> Block {
  claim result.is_inside(cells_within(max_number))
  claim if is_ordinary(motif) { result.is_inside(cells_within(2 * ordinary_reach)) } by {
    stays_near(motif, operation)
  }

  // A copy only reaches a window that its footprint touches.
  claim every window: Shape {
    every motion: Motion {
      if motion.operation == operation and reaches(motion, motif, window) {
        touches(motion, result, window)
      }
    }
  } by {
    slid_cells_are_touched(motif.region(), motion, window.region(), result.cells())
  }

  cells_around(operation, motif)
}

// Returns the slides after which the footprint and the window's bounds have a cell in common.
fn slides_to_try(footprint: Block, window: Shape) -> Block {
  proved require footprint.is_inside(cells_within(max_number))
  claim result.is_inside(cells_within(max_slide))
  claim every motion: Motion {
    if touches(motion, footprint, window) { result.cells().has(motion.column, motion.row) }
  }

  claim if footprint.is_inside(cells_within(2 * ordinary_reach)) and is_ordinary(window) {
    result.is_inside(cells_within(3 * ordinary_reach))
  }

  target = cells_around(identity, window)
  proof identity_moves_nothing(window.region())
  prove if is_ordinary(window) { target.is_inside(cells_within(ordinary_reach)) } by {
    stays_near(window, identity)
  }

  prove every motion: Motion {
    if touches(motion, footprint, window) {
      slides_between(footprint.cells(), target.cells()).has(motion.column, motion.row)
    }
  } by {
    slide_is_bounded(motion, window.region(), footprint.cells(), target.cells())
  }

  Block {
    first_column: target.first_column - footprint.last_column,
    last_column: target.last_column - footprint.first_column,
    first_row: target.first_row - footprint.last_row,
    last_row: target.last_row - footprint.first_row,
  }
}

fn count_tries(operations: [Operation], motif: Shape, window: Shape) -> i128 {
  proved require operations.size <= max_operations

  var tries: i128 = 0
  for operation in operations {
    tries += slides_to_try(footprint_of(operation, motif), window).size()
  }

  tries
}
