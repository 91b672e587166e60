// Skipping the slides that leave a copy's footprint clear of a slanted window. An upright strip can
// run diagonally through the cells, and then fills hardly any of its bounds.

part of pattern

// Trimming takes a few tests, which each cost about as much as a try. So this many rows share them,
// and a band with fewer tries than `min_trimmed_size` is left as it is.
const band_rows = 8
const min_trimmed_size = 128

// Returns a few rows of the slides, starting at `row`. It leaves out the columns at each end that
// keep the footprint clear of the window.
fn band_at(row: Int, slides: Block, footprint: Block, window: Shape) -> Block {
  proved require slides.is_inside(cells_within(max_slide)),
    footprint.is_inside(cells_within(max_slide))
  proved require slides.first_row <= row <= slides.last_row
  claim result.first_row == row and row <= result.last_row <= slides.last_row
  claim slides.first_column <= result.first_column and result.last_column <= slides.last_column
  claim loses_none(result, slides, footprint, window)

  band = Block { ..slides, first_row: row, last_row: min(row + band_rows - 1, slides.last_row) }
  if band.size() < min_trimmed_size { return band }

  Block {
    ..band,
    first_column: band.first_column + clear_columns(band, :left, footprint, window),
    last_column: band.last_column - clear_columns(band, :right, footprint, window),
  }
}

// Counts the columns at one end of the band that keep the footprint clear of the window. It's a
// binary search that tries one column first, since a window often fills its bounds.
fn clear_columns(band: Block, end: End, footprint: Block, window: Shape) -> Int {
  proved require band.is_inside(cells_within(max_slide)),
    footprint.is_inside(cells_within(max_slide))
  claim 0 <= result <= max(0, band.columns())
  claim all_miss(band.end(end, result), footprint, window)

  var clear = 0, too_many = band.columns() + 1, count = 1
  while clear < count < too_many {
    invariant 0 <= clear <= max(0, band.columns()) and too_many <= band.columns() + 1

    // A column is only counted once it's been tested, so the search needn't be right to be safe.
    invariant all_miss(band.end(end, clear), footprint, window)
    decreases too_many - clear

    if is_clear(band.end(end, count), footprint, window) { clear = count } else { too_many = count }
    count = (clear + too_many) / 2
  }

  clear
}

// Whether the window misses all that the footprint sweeps over in those slides. If that area is
// too far out for a shape to hold, the slides just have to be tried.
fn is_clear(slides: Block, footprint: Block, window: Shape) -> Bool {
  proved require slides.is_inside(cells_within(max_slide)),
    footprint.is_inside(cells_within(max_slide))
  claim if result { all_miss(slides, footprint, window) }

  swept = footprint.swept(slides)
  outline = swept.outline() catch _ { return false }
  prove every motion: Motion {
    if slides.cells().has(motion.column, motion.row) and touches(motion, footprint, window) {
      window.region().overlaps(outline.region())
    }
  } by {
    touched_outline_is_overlapped(
      footprint.cells().slid(motion),
      swept.cells(),
      outline.region(),
      window.region(),
    )
  }

  not window.meets(outline)
}

// Whether none of the slides brings the footprint to the window.
spec fn all_miss(slides: Block, footprint: Block, window: Shape) -> Bool {
  every motion: Motion {
    if touches(motion, footprint, window) { not slides.cells().has(motion.column, motion.row) }
  }
}

// Whether the band has each of the slides in its rows that brings the footprint to the window.
spec fn loses_none(band: Block, slides: Block, footprint: Block, window: Shape) -> Bool {
  every motion: Motion {
    if touches(motion, footprint, window)
        and slides.cells().has(motion.column, motion.row)
        and band.first_row <= motion.row <= band.last_row {
      band.cells().has(motion.column, motion.row)
    }
  }
}
