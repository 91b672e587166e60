import ./point { max_number }
import ./tests/cells { tiled_cells, turned }
import ./tests/samples { Near }

fn described(cell: Cell) -> Text {
  tile = Tile(cell)
  corners = tile.outline.points.map(corner => "{corner}").join(" ")
  "{tile.width.round_to(9)} by {tile.height.round_to(9)}, {tile.area}: {corners}"
}

test "the tile of each kind of cell" {
  expect described(Cell.drop(60.0, 80.0, 1, 2)) == "120 by 80, 2: (0, 0) (2, -1) (2, 0) (0, 1)"
  expect Tile(Cell.drop(60.0, 80.0, 2, 4)) == Tile(Cell.drop(60.0, 80.0, 1, 2))
  expect described(Cell.brick(90.0, 30.0, 1, 3)) == "90 by 90, 3: (0, 0) (1, 0) (0, 3) (-1, 3)"
  expect described(Cell.diamond(60.0, 100.0)) == "60 by 100, 2: (0, 0) (1, -1) (2, 0) (1, 1)"
  expect described(Cell.diamond(50.0, 50.0)) == "50 by 50, 2: (0, 0) (1, -1) (2, 0) (1, 1)"
  expect described(Cell(80.0, 60.0)) == "80 by 60, 1: (0, 0) (1, 0) (1, 1) (0, 1)"
  expect described(Cell(40.0, 40.0, 120.0)) == "40 by 69.282032303, 2: (0, 0) (1, 0) (2, 2) (1, 2)"
  expect described(Cell(40.0, 40.0, 60.0)) == "40 by 69.282032303, 2: (0, 0) (1, 0) (0, 2) (-1, 2)"
}

test "a turned cell's tile still runs toward positive x and y" {
  expect described(Cell(80.0, 60.0).turned()) == "60 by 80, 1: (0, 0) (0, -1) (1, -1) (1, 0)"
  expect described(Cell.drop(60.0, 80.0, 1, 3).turned())
    == "80 by 180, 3: (0, 0) (0, -1) (3, -2) (3, -1)"
}

test "any other cell has no tile" {
  cell = each(Cell(50.0, 50.0, 80.0), Cell(2.0, 1.0, 60.0), Cell(1.0, 1.0, 90.0.nextafter(0.0)))
  expect Tile(turned(cell, each(0..4))) fails :no_tile
}

test "on the page, the outline is the upright rectangle, and no shorter slide is upright" {
  cell = each(tiled_cells())
  tile = Tile(cell)
  expect tile.outline.is_filled
  corners = [(0.0, 0.0), (tile.width, 0.0), (tile.width, tile.height), (0.0, tile.height)]
  for index, (x, y) in corners {
    place = cell.to_page(tile.outline.points[index])
    expect (place.x - x).abs() < 1e-9 and (place.y - y).abs() < 1e-9
  }

  slides = List.filled_by(41 * 41, n => cell.to_page(Point(n % 41 - 20, n / 41 - 20)))
  level = slides.filter(slide => slide.y.abs() < 1e-9 and slide.x > 0.0)
  upright = slides.filter(slide => slide.x.abs() < 1e-9 and slide.y > 0.0)
  expect level.min_by(slide => slide.x)?.x == tile.width
  expect upright.min_by(slide => slide.y)?.y == tile.height
}

test "places in a half-drop's tile" {
  tile = Tile(Cell.drop(60.0, 80.0, 1, over: 2))
  expect "{tile.place(Point(14, 1, over: 4))}" == "(3/4, 0)"
  expect "{tile.place(Point(-1, 0, over: 2))}" == "(3/4, 3/4)"
  expect "{tile.place(Point(2, 0))}" == "(0, 0)"
}

test "the finest and the farthest points have a place" {
  tile = Tile(Cell.drop(1.0, 1.0, 999, over: 1000))
  expect "{tile.place(Point(-1, 0, over: max_number))}"
    == "(999999999999999999999/1000000000000000000000, 999999999999999999001/1000000000000000000000)"
  expect "{tile.place(Point(max_number - 1, -max_number, over: 2))}" == "(1999/2000, 1001/2000)"
}

fn is_whole_tiles_from(fraction: Fraction, tiles: F64) -> Bool {
  rest = tiles - F64(fraction.numerator) / F64(fraction.denominator)
  (rest - rest.round()).abs() < 1e-9
}

test "a point's place is whole tiles from where it is on the page" (near: Near) {
  for cell in tiled_cells() {
    tile = Tile(cell)
    (place, on_page) = (tile.place(near.point()), cell.to_page(near.point()))
    expect is_whole_tiles_from(place.x, on_page.x / tile.width)
    expect is_whole_tiles_from(place.y, on_page.y / tile.height)
  }
}
