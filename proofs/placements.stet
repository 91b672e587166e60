// Why the search for placements misses no copy that starts in the tile.

part of pattern

// Whether each placement by the operation is listed, up to this column and row.
spec fn places_all_before(
  copies: [MotifCopy],
  operation: Operation,
  first: Point,
  tile: Tile,
  column: Int,
  row: Int,
) -> Bool {
  every motion: Motion {
    if motion.operation == operation
        and starts_in(tile, motion, first)
        and (motion.row < row or (motion.row == row and motion.column < column)) {
      has_slide(copies, motion)
    }
  }
}

spec fn places_all_by(copies: [MotifCopy], operation: Operation, first: Point, tile: Tile) -> Bool {
  every motion: Motion {
    if motion.operation == operation and starts_in(tile, motion, first) {
      has_slide(copies, motion)
    }
  }
}

proof fn start_is_slid_image(tile: Tile, motion: Motion, first: Point) {
  spec image = motion.operation.image(first)
  spec from = motion.operation.cell_of(first)

  claim starts_in(tile, motion, first)
    == tile.holds(slid_spot(image, from.0 + motion.column, from.1 + motion.row))

  prove spot(first).moved(motion) == slid_spot(image, from.0 + motion.column, from.1 + motion.row)
}
