// Fitting a pattern round a rotary screen, which prints along the page's y axis.

part of pattern

const max_repeats = 1_000_000

// Going from a circumference to a cell, and back from its tile, rounds several times by up to half
// an epsilon. This share of a size allows for them all.
const rounding = 4.0 * F64.epsilon()

// A pattern whose tile goes round a roller `repeats` times.
pub data RollerFit { repeats: Int, pattern: Pattern }

// Resizes the cell so that the nearest whole number of tiles goes round the roller. The tile keeps
// its width if the group allows, and is otherwise scaled alike both ways. Nothing changes in
// fractions of the cell, so no motif needs redrawing.
pub fn Pattern.fit_to_roller(self, circumference: F64) -> RollerFit fails Problem {
  if not (circumference > 0.0 and circumference.is_finite()) {
    fail Problem.impossible_circumference
  }

  tile = Tile(@cell)
  repeats = nearest_repeats(circumference / tile.height)
  if goes_round(tile, circumference, repeats) { return RollerFit { repeats, pattern: self } }

  height = circumference / F64(repeats)
  stretched = @cell.stretched_to(height)
  cell = if stretched.suits(@group.lattice) { stretched } else { @cell.scaled_to(height) }
  if not goes_round(Tile(cell), circumference, repeats) { fail Problem.size_out_of_range }
  RollerFit { repeats, pattern: Pattern(@group, cell) }
}

fn nearest_repeats(tiles: F64) -> Int fails Problem {
  max(1, tiles.round().to_int(high: max_repeats) else fail Problem.too_many_repeats)
}

// Whether floats hold the tile's size, and that many of it make the circumference. It divides by
// the height, since a product could overflow, and a tiny circumference / repeats loses digits.
fn goes_round(tile: Tile, circumference: F64, repeats: Int) -> Bool {
  0.0 < tile.width < F64.infinity()
    and (circumference / tile.height).is_near(F64(repeats), rounding * F64(repeats))
}
