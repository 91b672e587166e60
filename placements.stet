// Listing a motif's copies once for each repeat of the tile.

part of pattern

// Returns the copies whose first point is in the cell's tile, leaving out its two far edges. Every
// copy in the plane is just one of them, moved by whole tiles. They're merged and ordered as
// `copies` does it.
pub fn Pattern.placements(self, motif: Shape) -> List<MotifCopy> fails Problem {
  claim if has_tile(@cell) { succeeds } else { fails :no_tile }
  claim if succeeds {
    every listed in result {
      @has(listed.transform) and listed.handedness == listed.transform.handedness()
    }
  }

  claim if succeeds { are_distinct(result, motif) }

  // Every copy that starts in the tile is listed, and no other.
  claim if succeeds and Tile(@cell) returns own {
    every listed in result { starts_in(own, motion_of(listed.transform), motif.points[0]) }
  }

  claim if succeeds and Tile(@cell) returns own {
    every motion: Motion {
      if @operations.has(motion.operation) and starts_in(own, motion, motif.points[0]) {
        lists(result, motion, motif)
      }
    }
  }

  tile = Tile(@cell)
  first = motif.points[0]
  operations = @distinct_operations(motif)
  var placements = List<MotifCopy>()
  for index, operation in operations {
    invariant every listed in placements { operations[..index].has(listed.transform.operation) }
    invariant every done in operations[..index] { places_all_by(placements, done, first, tile) }

    more = placements_by(operation, first, tile)
    proof slides_differ(more, operation, motif)
    prove every later in more {
      every earlier in placements { not are_alike(later.transform, earlier.transform, motif) }
    } by {
      alike_only_if_merged(later.transform, earlier.transform, motif)
    }

    placements.append(more)
  }

  prove every motion: Motion {
    if @operations.has(motion.operation) and starts_in(tile, motion, first) {
      lists(placements, motion, motif)
    }
  } by {
    if operations.first_where(each => stands_for(each, motion.operation, motif)) is some(kept) {
      prove starts_in(tile, stand_in(kept, motion, motif), first)
      merged_copy_is_listed(placements, kept, motion, motif)
    }
  }

  placements
}

// Whether the motion puts a motif's first point in the tile, and not on either far edge.
pub spec fn starts_in(tile: Tile, motion: Motion, first: Point) -> Bool {
  opaque
  tile.holds(spot(first).moved(motion))
}

// It tries each cell in the tile's bounds, so the motif's size and distance cost nothing.
fn placements_by(operation: Operation, first: Point, tile: Tile) -> List<MotifCopy> {
  claim every listed in result {
    listed.transform.operation == operation and listed.handedness == operation.handedness()
  }

  claim are_in_order(result)
  claim every listed in result { starts_in(tile, motion_of(listed.transform), first) }
  claim places_all_by(result, operation, first, tile)

  image = operation.image(first)
  (from_column, from_row) = operation.cell_of(first)
  bounds = cells_under(tile)
  prove every motion: Motion {
    if motion.operation == operation and starts_in(tile, motion, first) {
      bounds.cells().has(from_column + motion.column, from_row + motion.row)
    }
  } by {
    start_is_slid_image(tile, motion, first)
    tile_is_within_corners(tile, image, from_column + motion.column, from_row + motion.row)
  }

  var placements = List<MotifCopy>()
  for row in bounds.first_row..bounds.last_row + 1 {
    invariant are_in_order(placements)
    invariant every listed in placements { listed.transform.row < row - from_row }
    invariant places_all_before(
      placements,
      operation,
      first,
      tile,
      bounds.first_column - from_column,
      row - from_row,
    )

    for column in bounds.first_column..bounds.last_column + 1 {
      invariant every listed in placements { starts_in(tile, motion_of(listed.transform), first) }
      invariant every listed in placements {
        comes_before(listed.transform, column - from_column, row - from_row)
      }

      invariant places_all_before(
        placements,
        operation,
        first,
        tile,
        column - from_column,
        row - from_row,
      )

      transform = Transform { operation, column: column - from_column, row: row - from_row }
      proof start_is_slid_image(tile, motion_of(transform), first)
      if tile.has_slid(image, column, row) {
        placements.push(MotifCopy { transform, handedness: operation.handedness() })
      }
    }
  }

  placements
}

fn cells_under(tile: Tile) -> Block {
  (x, y) = (tile.frame.along_x, tile.frame.along_y)
  Block {
    first_column: min(x.columns, 0) + min(y.columns, 0),
    last_column: max(x.columns, 0) + max(y.columns, 0),
    first_row: min(x.rows, 0) + min(y.rows, 0),
    last_row: max(x.rows, 0) + max(y.rows, 0),
  }
}
