// The terms in which a search says that it has missed no copy so far.

part of pattern

spec fn has_slide(copies: [MotifCopy], motion: Motion) -> Bool {
  any listed in copies { motion_of(listed.transform) == motion }
}

// Whether each copy is by the operation and reaches the window, and they're in order.
spec fn Search.has_found(self, copies: [MotifCopy], operation: Operation) -> Bool {
  are_in_order(copies) and every listed in copies {
    listed.transform.operation == operation
      and listed.handedness == operation.handedness()
      and reaches(motion_of(listed.transform), @motif, @window)
  }
}

// Whether the copies are just the operation's that reach the window, in the rows before this one.
spec fn Search.has_listed_rows(self, copies: [MotifCopy], operation: Operation, row: Int) -> Bool {
  @has_found(copies, operation)
    and (every listed in copies { listed.transform.row < row })
    and every motion: Motion {
      if motion.operation == operation and reaches(motion, @motif, @window) and motion.row < row {
        has_slide(copies, motion)
      }
    }
}

// The same, but also in this row's columns before this one.
spec fn Search.has_listed_up_to(
  self,
  copies: [MotifCopy],
  operation: Operation,
  column: Int,
  row: Int,
) -> Bool {
  @has_found(copies, operation)
    and (every listed in copies { comes_before(listed.transform, column, row) })
    and every motion: Motion {
      if motion.operation == operation
          and reaches(motion, @motif, @window)
          and (motion.row < row or (motion.row == row and motion.column < column)) {
        has_slide(copies, motion)
      }
    }
}

// Whether the band has each slide in its rows that brings the operation's copy to the window.
spec fn Search.spans_rows(self, band: Block, operation: Operation) -> Bool {
  every motion: Motion {
    if motion.operation == operation
        and reaches(motion, @motif, @window)
        and band.first_row <= motion.row <= band.last_row {
      band.first_column <= motion.column <= band.last_column
    }
  }
}

spec fn has_all_by(copies: [MotifCopy], operation: Operation, motif: Shape, window: Shape) -> Bool {
  every motion: Motion {
    if motion.operation == operation and reaches(motion, motif, window) {
      has_slide(copies, motion)
    }
  }
}

proof fn identity_moves_nothing(region: Region) { claim region.moved(unslid(identity)) == region }

// Whether the motion's slide brings the footprint to the window.
spec fn touches(motion: Motion, footprint: Block, window: Shape) -> Bool {
  footprint.cells().slid(motion).touch(window.region())
}
