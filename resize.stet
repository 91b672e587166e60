// Giving a cell's tile another height, while its outline stays the same in fractions of the cell.
//
// These are for a cell that has a tile. Near the ends of a float's range they can miss the height,
// or even give a side of 0, so the caller has to measure the new tile.

part of cell

// Returns the cell stretched along the page's y axis, so that its tile keeps its width.
internal fn Cell.stretched_to(self, tile_height: F64) -> Cell {
  if @repeat is none and @degrees == 90.0 {
    return if @is_sideways() {
      Cell { ..self, a: tile_height }
    } else {
      Cell { ..self, b: tile_height }
    }
  }

  var repeat = @repeat else @hexagonal_as_bricks()
  (columns, rows) = repeat.layout.columns_and_rows()
  if @is_sideways() {
    repeat.width = tile_height / F64(columns)
  } else {
    repeat.height = tile_height / F64(rows)
  }

  cell_of(repeat, @turns)
}

// Returns a square or hexagonal cell, scaled alike both ways.
internal fn Cell.scaled_to(self, tile_height: F64) -> Cell {
  claim every lattice: Lattice {
    if tile_height >= 0.0 and @suits(lattice) { result.suits(lattice) }
  }

  if @repeat is some(repeat) {
    return cell_of(Repeat { ..repeat, width: tile_height, height: tile_height }, @turns)
  }

  side = if @degrees == 90.0 or @is_sideways() { tile_height } else { tile_height / 3.0.sqrt() }
  Cell { ..self, a: side, b: side }
}

// Whether the page's y axis runs along what was the cell's width before it was turned.
fn Cell.is_sideways(self) -> Bool { @turns % 2 == 1 }

// Once a hexagonal cell is stretched, its sides and angle can't say that each row slides by exactly
// a half, and it would lose its tile.
fn Cell.hexagonal_as_bricks(self) -> Repeat {
  Repeat {
    width: @a,
    height: @second_side().y,
    layout: if @degrees == 60.0 { :brick(one_half) } else { :backward_half_brick },
  }
}
