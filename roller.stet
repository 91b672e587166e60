// Fitting a pattern round a rotary screen, which prints along the page's y axis.

part of pattern

const max_repeats = 1_000_000

// Reading decimal sizes, or going from a circumference to a cell and back from its tile, rounds
// several times by up to half an epsilon. This share of a size allows for them all.
const rounding = 4.0 * F64.epsilon()

// A pattern whose tile goes round a roller `repeats` times.
pub data RollerFit { repeats: Int, pattern: Pattern }

// Resizes the cell so that the nearest whole number of tiles goes round the roller. The tile keeps
// its width if the group allows, and is otherwise scaled alike both ways. Nothing changes in
// fractions of the cell, so no motif needs redrawing.
pub fn Pattern.fit_to_roller(self, circumference: F64) -> RollerFit fails Problem {
  claim never fails :unsuitable_cell(_)
  claim (fails :impossible_circumference) == not is_length(circumference)
  claim if is_length(circumference) { (fails :no_tile) == not has_tile(@cell) }
  claim if is_length(circumference) and Tile(@cell) returns before {
    tiles = circumference / before.height
    if tiles >= 0.0 {
      (if rounds_above(tiles, 1_000_000) { fails :too_many_repeats })
        and (if rounds_to_at_most(tiles, 1_000_000) { never fails :too_many_repeats })
        and if succeeds { is_nearest(result.repeats, tiles) }
    }
  }

  claim if succeeds {
    is_seamless(Tile(result.pattern.cell).height, circumference, result.repeats)
  }

  claim if succeeds { result.pattern.is_resized(self) }

  // A tile that already fits is left alone.
  claim if succeeds and Tile(@cell) returns before and is_length(before.width) {
    if circumference / before.height == F64(result.repeats) {
      identical(result.pattern.cell, @cell)
    }
  }

  if not (circumference > 0.0 and circumference.is_finite()) {
    fail Problem.impossible_circumference
  }

  tile = Tile(@cell)
  repeats = nearest_repeats(circumference / tile.height)
  if goes_round(tile, circumference, repeats) { return RollerFit { repeats, pattern: self } }

  height = circumference / F64(repeats)
  prove height >= 0.0
  stretched = @cell.stretched_to(height)
  cell = if stretched.suits(@group.lattice) { stretched } else { @cell.scaled_to(height) }
  if not goes_round(Tile(cell), circumference, repeats) { fail Problem.size_out_of_range }
  RollerFit { repeats, pattern: Pattern(@group, cell) }
}

// A half on paper can come out a little short in floats. So a quotient has to round up if it's
// short by at most 6 parts in 10^16, and down if it's short by 12 or more.
pub spec fn rounds_above(tiles: F64, whole: Int) -> Bool {
  F64(whole) + 0.5 - tiles <= 6e-16 * (F64(whole) + 0.5)
}

pub spec fn rounds_to_at_most(tiles: F64, whole: Int) -> Bool {
  F64(whole) + 0.5 - tiles >= 12e-16 * (F64(whole) + 0.5)
}

// Whether the repeats are the nearest whole number of tiles, or are 1 where that would be 0.
pub spec fn is_nearest(repeats: Int, tiles: F64) -> Bool {
  1 <= repeats <= 1_000_000
    and not rounds_above(tiles, repeats)
    and (repeats == 1 or not rounds_to_at_most(tiles, repeats - 1))
}

// Whether that many heights make the circumference, to one part in 10^15.
pub spec fn is_seamless(height: F64, circumference: F64, repeats: Int) -> Bool {
  1 <= repeats <= 1_000_000
    and (circumference / height - F64(repeats)).abs() <= 1e-15 * F64(repeats)
}

// Whether the two have the same group, operations and turns, and the same tile in fractions of the
// cell.
pub spec fn Pattern.is_resized(self, original: Pattern) -> Bool {
  @group == original.group
    and @operations == original.operations
    and @cell.turns == original.cell.turns
    and have_one_frame(@cell, original.cell)
}

fn nearest_repeats(tiles: F64) -> Int fails Problem {
  claim if succeeds { 1 <= result <= max_repeats } else { fails :too_many_repeats }
  claim if rounds_above(tiles, max_repeats) { fails }
  claim if tiles >= 0.0 and rounds_to_at_most(tiles, max_repeats) { succeeds }
  claim if succeeds and tiles >= 0.0 { is_nearest(result, tiles) }

  whole = tiles.floor().to_int(high: max_repeats) else fail Problem.too_many_repeats
  halfway = F64(whole) + 0.5
  proof tolerance_is_between(tiles, whole)
  repeats = if halfway - tiles <= rounding * halfway { whole + 1 } else { whole }
  if repeats > max_repeats { fail Problem.too_many_repeats }
  max(1, repeats)
}

// Whether floats hold the tile's size, and that many of it make the circumference. It divides by
// the height, since a product could overflow, and a tiny circumference / repeats loses digits.
fn goes_round(tile: Tile, circumference: F64, repeats: Int) -> Bool {
  claim if result and 1 <= repeats <= max_repeats {
    is_seamless(tile.height, circumference, repeats)
  }

  claim if 1 <= repeats <= max_repeats and circumference / tile.height == F64(repeats) {
    result == is_length(tile.width)
  }

  0.0 < tile.width < F64.infinity()
    and (circumference / tile.height).is_near(F64(repeats), rounding * F64(repeats))
}
