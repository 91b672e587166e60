// What it means for a tile to be upright and the smallest, and why tiles fit together.

part of tile

pub spec fn has_tile(cell: Cell) -> Bool {
  match cell.kind {
    :angled(given) => given.degrees == 90.0
      or (given.a == given.b and (given.degrees == 60.0 or given.degrees == 120.0))
    :staggered(_) => true
  }
}

// Whether the cells have tiles whose sides are the same slides.
pub spec fn have_one_frame(a: Cell, b: Cell) -> Bool {
  has_tile(a) and a.kind.frame() == b.kind.frame() and a.turns == b.turns
}

// A place on an exact page. Each axis has a unit of its own, in which the cell's sides are whole.
pub spec data ExactPlace { x: Int, y: Int }

// Returns where (x, y) is on that page, for a cell that has a tile.
pub spec fn on_page(cell: Cell, x: Int, y: Int) -> ExactPlace {
  at = on_unturned_page(cell, x, y)
  match cell.turns {
    0 => at
    1 => ExactPlace { x: -at.y, y: at.x }
    2 => ExactPlace { x: -at.x, y: -at.y }
    3 => ExactPlace { x: at.y, y: -at.x }
  }
}

spec fn on_unturned_page(cell: Cell, x: Int, y: Int) -> ExactPlace {
  match cell.kind {
    :angled(given) if given.degrees == 90.0 => ExactPlace { x, y }
    :angled(given) => ExactPlace { x: if given.degrees == 60.0 { 2 * x + y } else { 2 * x - y }, y }
    :staggered(given) => match given.layout {
      :drop(f) => ExactPlace { x, y: f.numerator * x + f.denominator * y }
      :brick(f, :forward) => ExactPlace { x: f.denominator * x + f.numerator * y, y }
      :brick(f, :backward) => ExactPlace { x: f.denominator * x - f.numerator * y, y }
      :diamond => ExactPlace { x: x - y, y: x + y }
    }
  }
}

pub spec fn step_on_page(cell: Cell, step: Step) -> ExactPlace {
  on_page(cell, step.columns, step.rows)
}

// How many widths and heights of the tile make (x, y), each multiplied by the area.
pub spec fn Tile.across(self, x: Int, y: Int) -> Int {
  x * @frame.along_y.rows - y * @frame.along_y.columns
}

pub spec fn Tile.down(self, x: Int, y: Int) -> Int {
  y * @frame.along_x.columns - x * @frame.along_x.rows
}

// Whether the spot is in the tile, and not on either far edge.
pub spec fn Tile.holds(self, s: Spot) -> Bool {
  0 <= @across(s.x, s.y) < @area * 2 * s.half and 0 <= @down(s.x, s.y) < @area * 2 * s.half
}

pub proof fn tile_is_upright(cell: Cell) {
  claim if Tile(cell) returns tile {
    (along_x, along_y) =
      (step_on_page(cell, tile.frame.along_x), step_on_page(cell, tile.frame.along_y))
    along_x.x > 0 and along_x.y == 0 and along_y.x == 0 and along_y.y > 0
  }
}

// No slide by whole cells along an axis of the page is shorter than the tile's side.
pub proof fn tile_is_smallest(cell: Cell, columns: Int, rows: Int) {
  spec slide = on_page(cell, columns, rows)

  claim if Tile(cell) returns tile {
    (if slide.x > 0 and slide.y == 0 { slide.x >= step_on_page(cell, tile.frame.along_x).x })
      and if slide.x == 0 and slide.y > 0 { slide.y >= step_on_page(cell, tile.frame.along_y).y }
  }

  if cell.kind is :staggered(given) {
    match given.layout {
      :drop(f) if f.is_equal_to(-rows, columns) => equal_is_a_multiple(f, -rows, columns)
      :brick(f, :forward) if f.is_equal_to(-columns, rows) => equal_is_a_multiple(f, -columns, rows)
      :brick(f, :backward) if f.is_equal_to(columns, rows) => equal_is_a_multiple(f, columns, rows)
      else => {}
    }
  }
}

// So `holds` and `place` are about the rectangle on the page.
pub proof fn tile_measures_the_page(cell: Cell, x: Int, y: Int) {
  claim if Tile(cell) returns tile {
    on_page(cell, x, y) == ExactPlace { x: tile.across(x, y), y: tile.down(x, y) }
      and step_on_page(cell, tile.frame.along_x).x == tile.area
      and step_on_page(cell, tile.frame.along_y).y == tile.area
  }
}

// Returns the motion, and then a slide by whole tiles.
pub spec fn Tile.slid(self, motion: Motion, across: Int, down: Int) -> Motion {
  (x, y) = (@frame.along_x, @frame.along_y)
  Motion {
    operation: motion.operation,
    column: motion.column + across * x.columns + down * y.columns,
    row: motion.row + across * x.rows + down * y.rows,
  }
}

// Returns how many whole tiles the spot is from the one at the origin, each way.
pub spec fn Tile.tiles_to(self, s: Spot) -> (Int, Int) {
  (@across(s.x, s.y).floor_div(@area * 2 * s.half), @down(s.x, s.y).floor_div(@area * 2 * s.half))
}

// Tiles leave no gap and don't overlap, since just one slide by whole tiles brings a spot home.
pub proof fn tiles_cover_once(tile: Tile, s: Spot, motion: Motion, across: Int, down: Int) {
  spec away = tile.tiles_to(s.moved(motion))

  claim tile.holds(s.moved(tile.slid(motion, across, down)))
    == (across == -away.0 and down == -away.1)

  spec (from, to) = (s.moved(motion), s.moved(tile.slid(motion, across, down)))
  spec whole = tile.area * 2 * s.half
  prove tile.across(to.x, to.y) == tile.across(from.x, from.y) + across * whole
  prove tile.down(to.x, to.y) == tile.down(from.x, from.y) + down * whole
  one_step_is_home(tile.across(from.x, from.y), across, whole)
  one_step_is_home(tile.down(from.x, from.y), down, whole)
}

proof fn one_step_is_home(n: Int, steps: Int, whole: Int) {
  require whole > 0
  claim (0 <= n + steps * whole < whole) == (steps == -n.floor_div(whole))
}

internal spec fn slid_spot(point: Point, column: Int, row: Int) -> Spot {
  over = point.denominator()
  Spot { x: point.x + column * over, y: point.y + row * over, half: point.half }
}

// Whether n is in the range of 0, a, b and a + b, as a tile's corners are along one of the cell's
// sides.
internal spec fn is_spanned(n: Int, a: Int, b: Int) -> Bool {
  min(a, 0) + min(b, 0) <= n <= max(a, 0) + max(b, 0)
}

internal proof fn tile_is_within_corners(tile: Tile, point: Point, column: Int, row: Int) {
  spec (x, y) = (tile.frame.along_x, tile.frame.along_y)

  require point.is_home(), tile.holds(slid_spot(point, column, row))

  claim is_spanned(column, x.columns, y.columns) and is_spanned(row, x.rows, y.rows)

  spec s = slid_spot(point, column, row)
  spec (u, v) = (tile.across(s.x, s.y), tile.down(s.x, s.y))
  mix_is_spanned(column, point.x, point.denominator(), tile.area, (u, x.columns), (v, y.columns))
  mix_is_spanned(row, point.y, point.denominator(), tile.area, (u, x.rows), (v, y.rows))
}

// Each pair is a weight and a side.
proof fn mix_is_spanned(n: Int, rest: Int, over: Int, area: Int, a: (Int, Int), b: (Int, Int)) {
  require 0 <= rest < over, area > 0, 0 <= a.0 < area * over, 0 <= b.0 < area * over
  require (rest + n * over) * area == a.0 * a.1 + b.0 * b.1
  claim is_spanned(n, a.1, b.1)
}

internal proof fn outline_covers_tile(tile: Tile, s: Spot) {
  require tile.holds(s)
  claim tile.outline.region().covers(s)

  spec corners = tile.outline.region().corners
  spec (x, y) = (tile.frame.along_x, tile.frame.along_y)
  spec far = (x.columns + y.columns, x.rows + y.rows)
  turn_between_cells(corners[0], (0, 0), corners[1], (x.columns, x.rows), s)
  turn_between_cells(corners[1], (x.columns, x.rows), corners[2], far, s)
  turn_between_cells(corners[2], far, corners[3], (y.columns, y.rows), s)
  turn_between_cells(corners[3], (y.columns, y.rows), corners[0], (0, 0), s)
  left_of_four_sides_is_covered(tile.outline.region(), s)
}

proof fn turn_between_cells(a: Spot, from: (Int, Int), b: Spot, to: (Int, Int), s: Spot) {
  spec cross =
    (to.0 - from.0) * (s.y - 2 * from.1 * s.half) - (to.1 - from.1) * (s.x - 2 * from.0 * s.half)

  require a.is_at(from.0, from.1), b.is_at(to.0, to.1)

  claim sign(turn(a, b, s)) == sign(cross)

  prove turn(a, b, s) == 2 * a.half * b.half * cross
}
