// Why a region stays within the block of cells that holds its corners.

part of plane

pub spec fn Spot.column(self) -> Int { @x.floor_div(2 * @half) }
pub spec fn Spot.row(self) -> Int { @y.floor_div(2 * @half) }

// A block of whole cells.
pub spec data Cells { first_column: Int, last_column: Int, first_row: Int, last_row: Int }

pub spec fn Cells.has(self, column: Int, row: Int) -> Bool {
  @first_column <= column <= @last_column and @first_row <= row <= @last_row
}

pub spec fn Cells.holds(self, s: Spot) -> Bool { @has(s.column(), s.row()) }

pub spec fn Cells.holds_corners(self, region: Region) -> Bool {
  every corner in region.corners { @holds(corner) }
}

pub proof fn cover_is_held(cells: Cells, region: Region, s: Spot) {
  require cells.holds_corners(region), region.covers(s)
  claim cells.holds(s)

  if not cells.holds(s) {
    prove every corner in region.corners { is_in_order(s, corner) } by {
      cells_are_in_order(s, corner)
    }

    nothing_crosses_aside(region, s, region.corners.size)
  }
}

spec fn is_in_order(a: Spot, b: Spot) -> Bool {
  (if a.column() < b.column() { a.run(b) > 0 })
    and (if a.column() > b.column() { a.run(b) < 0 })
    and (if a.row() < b.row() { a.rise(b) > 0 })
    and (if a.row() > b.row() { a.rise(b) < 0 })
}

proof fn cells_are_in_order(a: Spot, b: Spot) {
  claim is_in_order(a, b)

  floors_are_in_order(a.x, a.half, b.x, b.half)
  floors_are_in_order(b.x, b.half, a.x, a.half)
  floors_are_in_order(a.y, a.half, b.y, b.half)
  floors_are_in_order(b.y, b.half, a.y, a.half)
}

proof fn floors_are_in_order(a: Int, a_half: Int, b: Int, b_half: Int) {
  require a_half > 0, b_half > 0
  claim if a.floor_div(2 * a_half) < b.floor_div(2 * b_half) { a * b_half < b * a_half }

  spec line = b.floor_div(2 * b_half)
  if a.floor_div(2 * a_half) < line { mul_monotonic(a + 1, line * 2 * a_half, b_half) }
}

spec fn Region.is_right_of(self, s: Spot) -> Bool {
  every corner in @corners { s.run(corner) > 0 }
}

spec fn Region.is_aside(self, s: Spot) -> Bool {
  @is_right_of(s)
    or (every corner in @corners { s.run(corner) < 0 })
    or (every corner in @corners { s.rise(corner) > 0 })
    or every corner in @corners { s.rise(corner) < 0 }
}

// The ray only crosses a region that's to the right, and there it goes down as often as up.
proof fn nothing_crosses_aside(region: Region, s: Spot, count: Int) {
  require 0 <= count <= region.corners.size, region.is_aside(s)
  decreases count
  claim region.crossings(s, count)
    == if region.is_right_of(s) {
      height(s, region.start(count)) - height(s, region.start(0))
    } else {
      0
    }

  if count > 0 {
    nothing_crosses_aside(region, s, count - 1)
    crossing_aside(region.start(count - 1), region.corners[count - 1], s)
  }
}

spec fn height(s: Spot, corner: Spot) -> Int {
  if s.rise(corner) > 0 { 1 } else { 0 }
}

proof fn crossing_aside(a: Spot, b: Spot, s: Spot) {
  claim if s.run(a) > 0 and s.run(b) > 0 { crossing(a, b, s) == height(s, b) - height(s, a) }
  claim if s.run(a) < 0 and s.run(b) < 0 { crossing(a, b, s) == 0 }

  triangle(s, a, b)
}

// Whether the region is the filled rectangle around the cells.
pub spec fn Cells.has_outline(self, region: Region) -> Bool {
  region.is_filled
    and region.corners.size == 4
    and region.corners[0].is_at(@first_column, @first_row)
    and region.corners[1].is_at(@last_column + 1, @first_row)
    and region.corners[2].is_at(@last_column + 1, @last_row + 1)
    and region.corners[3].is_at(@first_column, @last_row + 1)
}

pub spec fn Spot.is_at(self, x: Int, y: Int) -> Bool { @x == 2 * x * @half and @y == 2 * y * @half }

// So whatever overlaps a region also overlaps the rectangle around it.
pub proof fn outline_is_overlapped(cells: Cells, outline: Region, region: Region, other: Region) {
  require cells.has_outline(outline), cells.holds_corners(region), other.overlaps(region)
  claim other.overlaps(outline)

  prove every s: Spot {
    if other.covers(s) and region.covers(s) { other.overlaps(outline) }
  } by {
    cover_is_held(cells, region, s)
    outline_covers(cells, outline, s)
  }
}

// The ray crosses the rectangle's right side, and no other.
proof fn outline_covers(cells: Cells, outline: Region, s: Spot) {
  require cells.has_outline(outline), cells.holds(s)
  claim outline.covers(s)

  spec (a, b, c, d) =
    (outline.corners[0], outline.corners[1], outline.corners[2], outline.corners[3])

  // The spot is left of b and c, and below c and d.
  seen_from(s, a, cells.first_column, cells.first_row)
  seen_from(s, b, cells.last_column + 1, cells.first_row)
  seen_from(s, c, cells.last_column + 1, cells.last_row + 1)
  seen_from(s, d, cells.first_column, cells.last_row + 1)
  triangle(s, d, a)
  crossing_aside(b, c, s)
  prove outline.crossings(s, 3) == 1
}

proof fn seen_from(s: Spot, corner: Spot, x: Int, y: Int) {
  require corner.is_at(x, y)
  claim (s.run(corner) > 0) == (s.column() < x) and (s.rise(corner) > 0) == (s.row() < y)
}

// Returns the slides after which the footprint has a cell in common with the target.
pub spec fn slides_between(footprint: Cells, target: Cells) -> Cells {
  Cells {
    first_column: target.first_column - footprint.last_column,
    last_column: target.last_column - footprint.first_column,
    first_row: target.first_row - footprint.last_row,
    last_row: target.last_row - footprint.first_row,
  }
}

pub spec fn unslid(operation: Operation) -> Motion { Motion { operation, column: 0, row: 0 } }

// Returns the cells after the motion's slide, leaving aside its operation.
pub spec fn Cells.slid(self, motion: Motion) -> Cells {
  Cells {
    first_column: @first_column + motion.column,
    last_column: @last_column + motion.column,
    first_row: @first_row + motion.row,
    last_row: @last_row + motion.row,
  }
}

// Whether the region has a spot in one of the cells.
pub spec fn Cells.touch(self, region: Region) -> Bool {
  opaque
  any s: Spot { region.covers(s) and @holds(s) }
}

pub proof fn slid_cells_are_touched(
  motif: Region,
  motion: Motion,
  window: Region,
  footprint: Cells,
) {
  require footprint.holds_corners(motif.moved(unslid(motion.operation)))
  require window.overlaps(motif.moved(motion))
  claim footprint.slid(motion).touch(window)

  spec slid = footprint.slid(motion)
  prove every index in 0..motif.corners.size { slid.holds(motif.moved(motion).corners[index]) } by {
    slide_moves_cell(motif.corners[index], motion)
  }

  prove every s: Spot {
    if window.covers(s) and motif.moved(motion).covers(s) { slid.touch(window) }
  } by {
    cover_is_held(slid, motif.moved(motion), s)
  }
}

pub proof fn slide_is_bounded(motion: Motion, window: Region, footprint: Cells, target: Cells) {
  require footprint.slid(motion).touch(window), target.holds_corners(window)
  claim slides_between(footprint, target).has(motion.column, motion.row)

  // The shared spot's cell is in both blocks.
  prove every s: Spot {
    if window.covers(s) { target.holds(s) }
  } by {
    cover_is_held(target, window, s)
  }
}

pub proof fn touched_outline_is_overlapped(
  inner: Cells,
  cells: Cells,
  outline: Region,
  other: Region,
) {
  require cells.has(inner.first_column, inner.first_row),
    cells.has(inner.last_column, inner.last_row)
  require cells.has_outline(outline), inner.touch(other)
  claim other.overlaps(outline)

  prove every s: Spot {
    if other.covers(s) and inner.holds(s) { other.overlaps(outline) }
  } by {
    outline_covers(cells, outline, s)
  }
}

proof fn slide_moves_cell(s: Spot, motion: Motion) {
  spec start = s.moved(unslid(motion.operation))

  claim s.moved(motion).column() == start.column() + motion.column
  claim s.moved(motion).row() == start.row() + motion.row

  floor_slides(start.x, s.moved(motion).x, motion.column, 2 * s.half)
  floor_slides(start.y, s.moved(motion).y, motion.row, 2 * s.half)
}

proof fn floor_slides(a: Int, b: Int, times: Int, whole: Int) {
  require whole > 0, b == a + times * whole
  claim b.floor_div(whole) == a.floor_div(whole) + times
}

// An outline that always keeps a spot on its left has to go around it, or through it.
pub proof fn left_of_four_sides_is_covered(outline: Region, s: Spot) {
  require outline.is_filled, outline.corners.size == 4
  require turn(outline.corners[0], outline.corners[1], s) >= 0
  require turn(outline.corners[1], outline.corners[2], s) > 0
  require turn(outline.corners[2], outline.corners[3], s) > 0
  require turn(outline.corners[3], outline.corners[0], s) >= 0
  claim outline.covers(s)

  spec (a, b, c, d) =
    (outline.corners[0], outline.corners[1], outline.corners[2], outline.corners[3])

  triangle(s, a, b)
  triangle(s, b, c)
  triangle(s, c, d)
  triangle(s, d, a)

  // The corners can't all be above the spot, or all below it, so some side crosses the ray.
  triangle(s, a, c)
  fan(s, a, b, c)
  fan(s, a, c, d)
  prove outline.crossings(s, 2) == crossing(d, a, s) + crossing(a, b, s)
  prove outline.crossings(s, 4) == outline.crossings(s, 2) + crossing(b, c, s) + crossing(c, d, s)
  prove s.is_between(d, a) or s.is_between(a, b) or outline.crossings(s, 4) > 0
}
