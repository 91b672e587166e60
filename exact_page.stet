// What it means for a tile to be upright, and for a spot to be in one. Only claims use this file,
// and it calls none of the code that they judge.

part of tile

pub spec fn has_tile(cell: Cell) -> Bool {
  match cell.kind {
    :angled(given) => given.degrees == 90.0
      or (given.a == given.b and (given.degrees == 60.0 or given.degrees == 120.0))
    :staggered(_) => true
  }
}

// A place on an exact page. Each axis has a unit of its own, in which the cell's sides are whole.
pub spec data ExactPlace { x: Int, y: Int }

// Returns where (x, y) is on that page, for a cell that has a tile.
pub spec fn on_page(cell: Cell, x: Int, y: Int) -> ExactPlace {
  at = on_unturned_page(cell, x, y)
  match cell.turns {
    0 => at
    1 => ExactPlace { x: -at.y, y: at.x }
    2 => ExactPlace { x: -at.x, y: -at.y }
    3 => ExactPlace { x: at.y, y: -at.x }
  }
}

spec fn on_unturned_page(cell: Cell, x: Int, y: Int) -> ExactPlace {
  match cell.kind {
    :angled(given) if given.degrees == 90.0 => ExactPlace { x, y }
    :angled(given) => ExactPlace { x: if given.degrees == 60.0 { 2 * x + y } else { 2 * x - y }, y }
    :staggered(given) => match given.layout {
      :drop(f) => ExactPlace { x, y: f.numerator * x + f.denominator * y }
      :brick(f, :forward) => ExactPlace { x: f.denominator * x + f.numerator * y, y }
      :brick(f, :backward) => ExactPlace { x: f.denominator * x - f.numerator * y, y }
      :diamond => ExactPlace { x: x - y, y: x + y }
    }
  }
}

pub spec fn step_on_page(cell: Cell, step: Step) -> ExactPlace {
  on_page(cell, step.columns, step.rows)
}

// How many widths and heights of the tile make (x, y), each multiplied by the area.
pub spec fn Tile.across(self, x: Int, y: Int) -> Int {
  x * @frame.along_y.rows - y * @frame.along_y.columns
}

pub spec fn Tile.down(self, x: Int, y: Int) -> Int {
  y * @frame.along_x.columns - x * @frame.along_x.rows
}

// Whether the spot is in the tile, and not on either far edge.
pub spec fn Tile.holds(self, s: Spot) -> Bool {
  0 <= @across(s.x, s.y) < @area * 2 * s.half and 0 <= @down(s.x, s.y) < @area * 2 * s.half
}

// Returns the motion, and then a slide by whole tiles.
pub spec fn Tile.slid(self, motion: Motion, across: Int, down: Int) -> Motion {
  (x, y) = (@frame.along_x, @frame.along_y)
  Motion {
    operation: motion.operation,
    column: motion.column + across * x.columns + down * y.columns,
    row: motion.row + across * x.rows + down * y.rows,
  }
}

// Returns how many whole tiles the spot is from the one at the origin, each way.
pub spec fn Tile.tiles_to(self, s: Spot) -> (Int, Int) {
  (@across(s.x, s.y).floor_div(@area * 2 * s.half), @down(s.x, s.y).floor_div(@area * 2 * s.half))
}
