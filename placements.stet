// Listing a motif's copies once for each repeat of the tile.

part of pattern

// Returns the copies whose first point is in the cell's tile, leaving out its two far edges. Every
// copy in the plane is just one of them, moved by whole tiles. They're merged and ordered as
// `copies` does it.
pub fn Pattern.placements(self, motif: Shape) -> List<MotifCopy> fails Problem {
  tile = Tile(@cell)
  var placements = List<MotifCopy>()
  for operation in @distinct_operations(motif) {
    placements.append(placements_by(operation, motif.points[0], tile))
  }

  placements
}

// It tries each cell in the tile's bounds, so the motif's size and distance cost nothing.
fn placements_by(operation: Operation, first: Point, tile: Tile) -> List<MotifCopy> {
  image = operation.image(first)
  (from_column, from_row) = operation.cell_of(first)
  bounds = cells_under(tile)
  var placements = List<MotifCopy>()
  for row in bounds.first_row..bounds.last_row + 1 {
    for column in bounds.first_column..bounds.last_column + 1 {
      if tile.has_slid(image, column, row) {
        transform = Transform { operation, column: column - from_column, row: row - from_row }
        placements.push(MotifCopy { transform, handedness: operation.handedness() })
      }
    }
  }

  placements
}

fn cells_under(tile: Tile) -> Block {
  (x, y) = (tile.frame.along_x, tile.frame.along_y)
  Block {
    first_column: min(x.columns, 0) + min(y.columns, 0),
    last_column: max(x.columns, 0) + max(y.columns, 0),
    first_row: min(x.rows, 0) + min(y.rows, 0),
    last_row: max(x.rows, 0) + max(y.rows, 0),
  }
}
