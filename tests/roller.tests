import random

import ../cell { Cell }
import ../group { Group }
import ../page { PageMatrix, PagePoint }
import ../pattern { Pattern, RollerFit }
import ../point { Point }
import ../shape { Shape }
import ../tile { Tile }
import ../transform { Operation, Transform }
import ./cells { Sizes, cells_of, extreme_sizes, tiled_cells, tiled_forms, turned }
import ./samples { Near, random_figure, shape_of }

const least = 0.0.nextafter(1.0)

fn fit(group: Group, cell: Cell, circumference: F64) -> RollerFit {
  Pattern(group, cell).fit_to_roller(circumference)
}

fn described(fitted: RollerFit) -> Text {
  tile = Tile(fitted.pattern.cell)
  "{fitted.repeats} of {tile.width.round_to(9)} by {tile.height.round_to(9)}"
}

fn place_of(fitted: RollerFit, point: Point) -> Text {
  place = fitted.pattern.cell.to_page(point)
  "({place.x.round_to(9)}, {place.y.round_to(9)})"
}

test "a half-drop keeps its width and its placements" {
  cell = Cell.drop(60.0, 80.0, 1, over: 2)
  expect fit(:p1, cell, 640.0).repeats == 8 and fit(:p1, cell, 640.0).pattern.cell == cell

  fitted = fit(:p1, cell, 660.0)
  expect described(fitted) == "8 of 120 by 82.5"
  expect place_of(fitted, Point(1, 0)) == "(60, 41.25)"
  stroke = Shape.stroke([Point(6, 1, over: 8), Point(10, 1, over: 8)])
  expect fitted.pattern.placements(stroke).map(listed => "{listed.transform}")
    == ["(x+1, y-1)", "(x, y)"]
}

test "a brick's repeats are of its tile, and not of one row" {
  fitted = fit(:p2, Cell.brick(90.0, 30.0, 1, over: 3), 672.0)
  expect described(fitted) == "7 of 90 by 96"
  expect place_of(fitted, Point(0, 1)) == "(30, 32)"
}

test "a damask's mirror stays upright" {
  fitted = fit(:cm, Cell.diamond(60.0, 100.0), 630.0)
  expect described(fitted) == "6 of 60 by 105"
  expect place_of(fitted, Point(1, 0)) == "(30, 52.5)"
  mirror = Transform { operation: Operation { xy: 1, yx: 1 } }
  expect fitted.pattern.has(mirror)
  expect fitted.pattern.cell.matrix(mirror)
    == PageMatrix { a: -1.0, b: 0.0, c: 0.0, d: 1.0, e: 0.0, f: 0.0 }
}

test "a turned drop stays turned, and its columns go round the roller" {
  fitted = fit(:p1, Cell.drop(60.0, 80.0, 1, over: 3).turned(), 648.0)
  expect described(fitted) == "4 of 80 by 162"
  expect place_of(fitted, Point(1, 0)) == "(-26.666666667, 54)"
  expect Tile(fitted.pattern.cell).outline.points
    == [Point(0, 0), Point(0, -1), Point(3, -2), Point(3, -1)]
}

test "a half rounds up, and there's always one repeat" {
  cell = Cell(80.0, 60.0)
  expect described(fit(:pm, cell, 150.0)) == "3 of 80 by 50"
  expect described(fit(:pm, cell, 150.0.nextafter(0.0))) == "3 of 80 by 50"
  expect described(fit(:pm, cell, 149.9999999999998)) == "2 of 80 by 75"
  expect described(fit(:pm, cell, 20.0)) == "1 of 80 by 20"
  expect described(fit(:pm, cell.turned(), 150.0)) == "2 of 60 by 75"
}

test "a half rounds up when the sizes are decimals" {
  expect described(fit(:p2, Cell.brick(90.0, 86.4, 1, over: 3), 648.0)) == "3 of 90 by 216"
  expect fit(:p1, Cell(10.0, 25.64), 64.1).repeats == 3
  expect fit(:p1, Cell(10.0, 0.1), 0.15).repeats == 2
  expect fit(:p1, Cell.brick(10.0, 1.6, 1, over: 3), 36.0).repeats == 8

  cell = Cell(80.0, 86.4)
  expect described(fit(:pm, cell, 648.0)) == "8 of 80 by 81"
  expect fit(:pm, cell, 647.999999).repeats == 7
  expect fit(:pm, cell, 86_400_043.2) fails :too_many_repeats
}

test "a million repeats are the most" {
  cell = Cell(80.0, 60.0)
  expect fit(:pm, cell, each(60_000_000.0, 60_000_029.0)).repeats == 1_000_000
  expect fit(:pm, cell, each(60_000_030.0, F64.max_value())) fails :too_many_repeats
  expect fit(:pm, Cell(80.0, least), 640.0) fails :too_many_repeats
}

test "a circumference has to be finite and above 0" {
  bad = each(0.0, -0.0, -640.0, F64.infinity(), F64.nan())
  expect fit(:pm, Cell(80.0, 60.0), bad) fails :impossible_circumference
  expect fit(:cm, Cell(50.0, 50.0, 80.0), bad) fails :impossible_circumference
}

test "a cell with no tile can't be fitted" {
  expect fit(:cm, Cell(50.0, 50.0, 80.0), 640.0) fails :no_tile
}

test "a square keeps its width, unless a quarter turn or a slanted mirror ties it to the height" {
  times = each(0..4)
  (square, diamond) = (turned(Cell(50.0, 50.0), times), turned(Cell.diamond(50.0, 50.0), times))
  expect described(fit(:p2, square, 620.0)) == "12 of 50 by 51.666666667"
  expect described(fit(:pmm, square, 104.0)) == "2 of 50 by 52"
  expect described(fit(:cmm, square, 104.0)) == "2 of 52 by 52"
  expect described(fit(:p4, square, 104.0)) == "2 of 52 by 52"
  expect described(fit(:cmm, diamond, 104.0)) == "2 of 50 by 52"
  expect described(fit(:pmm, diamond, 104.0)) == "2 of 52 by 52"
  expect described(fit(:p4, diamond, 104.0)) == "2 of 52 by 52"
}

test "a hexagonal cell keeps its width only in p1 and p2" {
  cell = Cell(40.0, 40.0, each(60.0, 120.0))
  (free, tied) = (each(Group.p1, Group.p2), each(Group.cm, Group.p3, Group.p6m))
  expect described(fit(free, cell, 630.0)) == "9 of 40 by 70"
  expect described(fit(tied, cell, 630.0)) == "9 of 40.414518843 by 70"
  expect described(fit(free, cell.turned(), 656.0)) == "16 of 69.282032303 by 41"
  expect described(fit(tied, cell.turned(), 656.0)) == "16 of 71.01408311 by 41"
}

test "a stretched cell is no longer hexagonal" {
  original = Cell(40.0, 40.0, 120.0)
  fitted = fit(:p2, original, 630.0).pattern.cell
  expect fitted.to_page(Point(0, 1)) == PagePoint { x: -20.0, y: 35.0 }
  expect Pattern(each(Group.p6, Group.cm), fitted) fails :unsuitable_cell(_)

  // This place is on a mirror only in the original cell.
  place = PagePoint { x: 0.0, y: 2.0 }
  expect "{original.snap(place, over: 1200)}" == "(7/240, 7/120)"
  expect "{fitted.snap(place, over: 1200)}" == "(17/600, 23/400)"
}

test "fits add up" {
  cell = Cell(80.0, 60.0)
  expect described(fit(:pm, cell, 150.0).pattern.fit_to_roller(230.0)) == "5 of 80 by 46"
  expect described(fit(:pm, cell, 230.0)) == "4 of 80 by 57.5"
}

test "a tile that only misses by a float's rounding is left as it is" {
  cell = each(Cell(1.0, 0.1), Cell.brick(1.0, 0.1, 1, over: 3))
  expect fit(:p1, cell, 0.3).pattern.cell == cell
  expect fit(:p1, cell, 0.300000000000001).pattern.cell != cell
}

test "a size that a float can't hold is refused" {
  expect fit(:p6, Cell(1e308, 1e308, 120.0).turned(), 1.4e308) fails :size_out_of_range
  expect fit(:p1, Cell.drop(1e308, 80.0, 1, over: 2), each(640.0, 660.0)) fails :size_out_of_range

  // A row would be a third of the least float, and then a tile one and a half of them.
  expect fit(:p1, Cell.brick(1.0, 1.0, 1, over: 3), least) fails :size_out_of_range
  expect fit(:p1, Cell(1.0, 2.0 * least), 3.0 * least) fails :size_out_of_range
}

test "a size that a float can hold is fitted, however far it is from the old one" {
  expect fit(:p4, Cell(1e300, 1e300), least).pattern.cell == Cell(least, least)
  expect fit(:pm, Cell(1.0, 6e307), F64.max_value()).pattern.cell
    == Cell(1.0, F64.max_value() / 3.0)

  endless = Cell.brick(1.0, 1e308, 1, over: 4)
  expect Tile(endless).height == F64.infinity()
  expect described(fit(:p1, endless, 640.0)) == "1 of 1 by 640"
  expect described(fit(:p6, Cell(1.5e308, 1.5e308, 60.0).turned(), 41.0))
    == "1 of 71.01408311 by 41"
}

test "fitting changes nothing that's given in fractions of the cell" (seed: u64, near: Near) {
  var rng = random.new(seed)
  for group in Group.all {
    cells = tiled_cells().filter(cell => cell.suits(group.lattice))
    before = Pattern(group, cells[rng.below(cells.size)])
    after = before.fit_to_roller(1.0 + 1000.0 * rng.float()).pattern
    (old_tile, new_tile) = (Tile(before.cell), Tile(after.cell))
    motif = shape_of(random_figure(edit rng, 6), over: 6)

    expect after.group == group and after.operations == before.operations
    expect after.fold(near.point()) == before.fold(near.point())
    expect new_tile.outline == old_tile.outline and new_tile.area == old_tile.area
    expect new_tile.place(near.point()) == old_tile.place(near.point())
    expect after.placements(motif) == before.placements(motif)
    expect after.copies(motif, new_tile.outline) == before.copies(motif, old_tile.outline)
  }
}

test "in decimal sizes, the repeats are those that exact sums give" (seed: u64) {
  var rng = random.new(seed)
  power = [-2, rng.below(401) - 200][rng.below(2)]
  (digits, over) = (1 + rng.below(99_999), 2 + rng.below(999))
  size = F64.from_decimal(digits, power)

  // Each cell's tile is so many of that size high.
  for (cell, sizes) in [
    (Cell(7.0, size), 1),
    (Cell(size, 7.0).turned(), 1),
    (Cell(size, size, 60.0).turned(), 1),
    (Cell(size, size, 120.0).turned(), 1),
    (Cell.drop(7.0, size, 1, over), 1),
    (Cell.drop(size, 7.0, 1, over).turned(), over),
    (Cell.brick(7.0, size, over - 1, over), over),
    (Cell.brick(size, 7.0, over - 1, over).turned(), 1),
    (Cell.diamond(7.0, size), 1),
    (Cell.diamond(size, 7.0).turned(), 1),
  ] {
    below = [0, 1 + rng.below(20), rng.below(1_000_000), 999_999, 1_000_000][rng.below(5)]
    halfway = F64.from_decimal((10 * below + 5) * sizes * digits, power - 1)
    expect fit(:p2, cell, halfway * (1.0 - 2e-15)).repeats == max(1, below)
    if below == 1_000_000 {
      expect fit(:p2, cell, halfway) fails :too_many_repeats
    } else {
      expect_fitted(Pattern(:p2, cell), halfway, below + 1)
    }
  }
}

// Whether each symmetry takes level lines to level ones. A stretch along y would skew any other.
fn can_stretch(pattern: Pattern) -> Bool {
  pattern.operations.all(operation => pattern.cell.matrix(Transform { operation }).b.abs() < 1e-9)
}

fn expect_fitted(pattern: Pattern, circumference: F64, repeats: Int) {
  fitted = pattern.fit_to_roller(circumference)
  (before, after) = (Tile(pattern.cell), Tile(fitted.pattern.cell))
  expect fitted.repeats == repeats
  expect (after.height * F64(repeats) / circumference).is_near(1.0, 1e-15)
  if can_stretch(pattern) {
    expect after.width == before.width
  } else {
    expect (after.width / after.height).is_near(before.width / before.height, 1e-15)
  }

  again = fitted.pattern.fit_to_roller(circumference)
  expect again.repeats == repeats and again.pattern.cell == fitted.pattern.cell
}

test "in any cell, whole tiles go round, and the width only changes where it has to" (seed: u64) {
  var rng = random.new(seed)
  for cell in cells_of(tiled_forms(), extreme_sizes(edit rng), times: rng.below(4)) {
    for group in Group.all.filter(group => cell.suits(group.lattice)) {
      repeats = [1, 1 + rng.below(20), 1 + rng.below(1_000_000), 1_000_000][rng.below(4)]
      tiles = F64(repeats) + 0.999 * (rng.float() - 0.5)
      expect_fitted(Pattern(group, cell), tiles * Tile(cell).height, repeats)
      expect fit(group, cell, F64(repeats) * Tile(cell).height).pattern.cell == cell
    }
  }
}

test "at the ends of a float's range, a fit is either a real cell or refused for its size" {
  lengths = [least, 7.0 * least, F64.smallest_normal(), 3.0, 1e308, F64.max_value()]
  (width, height, circumference) = (each(lengths), each(lengths), each(lengths))
  sizes = Sizes { width, height, fraction: (999, 1000) }
  for cell in cells_of(tiled_forms(), sizes, times: each(0, 1)) {
    expect Tile(cell).height > 0.0
    for group in Group.all.filter(group => cell.suits(group.lattice)) {
      if circumference / Tile(cell).height > 2e6 {
        expect fit(group, cell, circumference) fails :too_many_repeats
        continue
      }

      fitted = fit(group, cell, circumference) catch :size_out_of_range {
        expect circumference != 3.0 or Tile(cell).width == F64.infinity()
        continue
      }

      (after, tile) = (fitted.pattern.cell, Tile(fitted.pattern.cell))
      expect [after.a, after.b, tile.width, tile.height].all(size => 0.0 < size < F64.infinity())
      expect (circumference / tile.height / F64(fitted.repeats)).is_near(1.0, 1e-15)
    }
  }
}
