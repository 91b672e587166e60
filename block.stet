// Blocks of whole cells, which bound a shape or a search.

import ./plane { Cells, spot, unslid }
import ./group { max_operations }
import ./point { max_number }
import ./problem { Problem }
import ./shape { Shape }
import ./transform { Operation, identity }

// A point is at most max_number / 2 cells from the origin, and a turn can double that.
internal const max_slide = max_number / 2 + max_number

// Within this many cells of the origin, `copies` promises not to run out of range.
internal const ordinary_reach = 100_000_000

// A block of whole cells, or of slides by whole cells.
internal data Block { first_column: Int, last_column: Int, first_row: Int, last_row: Int }

internal spec fn Block.cells(self) -> Cells {
  Cells {
    first_column: @first_column,
    last_column: @last_column,
    first_row: @first_row,
    last_row: @last_row,
  }
}

// The cells that are at most this many from the origin, each way.
internal spec fn cells_within(reach: Int) -> Cells {
  Cells { first_column: -reach, last_column: reach, first_row: -reach, last_row: reach }
}

internal spec fn Block.is_inside(self, cells: Cells) -> Bool {
  cells.has(@first_column, @first_row) and cells.has(@last_column, @last_row)
}

internal fn Block.columns(self) -> Int {
  proved require @is_inside(cells_within(max_slide))

  @last_column - @first_column + 1
}

// One of these for each of a pattern's operations adds up to less than an i128 holds.
type BlockSize = i128 where -max_block_size <= it <= max_block_size
const max_block_size = i128.max_value() / max_operations

internal fn Block.size(self) -> BlockSize {
  proved require @is_inside(cells_within(max_slide))

  (i128(@last_column) - @first_column + 1) * (i128(@last_row) - @first_row + 1)
}

internal type End = left | right

// Returns that many of the block's columns.
internal fn Block.end(self, end: End, count: Int) -> Block {
  proved require @is_inside(cells_within(max_slide)), 0 <= count <= 2 * max_slide + 1

  match end {
    :left => Block { ..self, last_column: @first_column + count - 1 }
    :right => Block { ..self, first_column: @last_column - count + 1 }
  }
}

// Returns the cells that these sweep over in all of the slides.
internal fn Block.swept(self, slides: Block) -> Block {
  proved require @is_inside(cells_within(max_slide)), slides.is_inside(cells_within(max_slide))

  Block {
    first_column: @first_column + slides.first_column,
    last_column: @last_column + slides.last_column,
    first_row: @first_row + slides.first_row,
    last_row: @last_row + slides.last_row,
  }
}

internal fn Block.outline(self) -> Shape fails Problem {
  proved require @is_inside(cells_within(2 * max_slide))
  claim if succeeds { @cells().has_outline(result.region()) }
  claim if @is_inside(cells_within(ordinary_reach)) { succeeds }

  Shape.box(@first_column, @first_row, @last_column + 1, @last_row + 1)
}

// Returns the smallest block that holds the operation's copy of the shape.
internal fn cells_around(operation: Operation, shape: Shape) -> Block {
  spec moved = shape.region().moved(unslid(operation))
  claim result.is_inside(
    cells_within(if operation == identity { max_number / 2 } else { max_number })
  )
  claim result.cells().holds_corners(moved)
  claim every cells: Cells {
    if cells.holds_corners(moved) { result.is_inside(cells) }
  }

  start = operation.cell_of(shape.points[0])
  prove moved.corners[0] == spot(shape.points[0]).moved(unslid(operation))
  prove start.0 == moved.corners[0].column() and start.1 == moved.corners[0].row()
  var block = Block {
    first_column: start.0,
    last_column: start.0,
    first_row: start.1,
    last_row: start.1,
  }

  for index, point in shape.points {
    invariant every done in 0..index { block.cells().holds(moved.corners[done]) }

    (column, row) = operation.cell_of(point)
    prove moved.corners[index] == spot(point).moved(unslid(operation))
    prove column == moved.corners[index].column() and row == moved.corners[index].row()
    block.first_column = min(block.first_column, column)
    block.last_column = max(block.last_column, column)
    block.first_row = min(block.first_row, row)
    block.last_row = max(block.last_row, row)
  }

  block
}
