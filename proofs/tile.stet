// Why a spot in a tile is within the bounds of its corners, and is covered by its outline.

part of tile

internal spec fn slid_spot(point: Point, column: Int, row: Int) -> Spot {
  over = point.denominator()
  Spot { x: point.x + column * over, y: point.y + row * over, half: point.half }
}

// Whether n is in the range of 0, a, b and a + b, as a tile's corners are along one of the cell's
// sides.
internal spec fn is_spanned(n: Int, a: Int, b: Int) -> Bool {
  min(a, 0) + min(b, 0) <= n <= max(a, 0) + max(b, 0)
}

internal proof fn tile_is_within_corners(tile: Tile, point: Point, column: Int, row: Int) {
  spec (x, y) = (tile.frame.along_x, tile.frame.along_y)

  require point.is_home(), tile.holds(slid_spot(point, column, row))

  claim is_spanned(column, x.columns, y.columns) and is_spanned(row, x.rows, y.rows)

  spec s = slid_spot(point, column, row)
  spec (u, v) = (tile.across(s.x, s.y), tile.down(s.x, s.y))
  mix_is_spanned(column, point.x, point.denominator(), tile.area, (u, x.columns), (v, y.columns))
  mix_is_spanned(row, point.y, point.denominator(), tile.area, (u, x.rows), (v, y.rows))
}

// Each pair is a weight and a side.
proof fn mix_is_spanned(n: Int, rest: Int, over: Int, area: Int, a: (Int, Int), b: (Int, Int)) {
  require 0 <= rest < over, area > 0, 0 <= a.0 < area * over, 0 <= b.0 < area * over
  require (rest + n * over) * area == a.0 * a.1 + b.0 * b.1
  claim is_spanned(n, a.1, b.1)
}

internal proof fn outline_covers_tile(tile: Tile, s: Spot) {
  require tile.holds(s)
  claim tile.outline.region().covers(s)

  spec corners = tile.outline.region().corners
  spec (x, y) = (tile.frame.along_x, tile.frame.along_y)
  spec far = (x.columns + y.columns, x.rows + y.rows)
  turn_between_cells(corners[0], (0, 0), corners[1], (x.columns, x.rows), s)
  turn_between_cells(corners[1], (x.columns, x.rows), corners[2], far, s)
  turn_between_cells(corners[2], far, corners[3], (y.columns, y.rows), s)
  turn_between_cells(corners[3], (y.columns, y.rows), corners[0], (0, 0), s)
  left_of_four_sides_is_covered(tile.outline.region(), s)
}

proof fn turn_between_cells(a: Spot, from: (Int, Int), b: Spot, to: (Int, Int), s: Spot) {
  spec cross =
    (to.0 - from.0) * (s.y - 2 * from.1 * s.half) - (to.1 - from.1) * (s.x - 2 * from.0 * s.half)

  require a.is_at(from.0, from.1), b.is_at(to.0, to.1)

  claim sign(turn(a, b, s)) == sign(cross)

  prove turn(a, b, s) == 2 * a.half * b.half * cross
}
