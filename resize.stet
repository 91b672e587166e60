// Giving a cell's tile another height, while its outline stays the same in fractions of the cell.
//
// These are for a cell that has a tile. Near the ends of a float's range they can miss the height,
// or even give a side of 0, so the caller has to measure the new tile.

part of cell

// Returns the cell stretched along the page's y axis, so that its tile keeps its width.
internal fn Cell.stretched_to(self, tile_height: F64) -> Cell {
  cell_of(@kind.stretched_to(tile_height, @upright_axis()), @turns)
}

// Returns a square or hexagonal cell, scaled alike both ways.
internal fn Cell.scaled_to(self, tile_height: F64) -> Cell {
  claim every lattice: Lattice {
    if tile_height >= 0.0 and @suits(lattice) { result.suits(lattice) }
  }

  cell_of(@kind.scaled_to(tile_height, @upright_axis()), @turns)
}

// Returns the axis that the cell's turns have laid along the page's y axis.
fn Cell.upright_axis(self) -> Axis {
  if @turns % 2 == 1 { :x } else { :y }
}
