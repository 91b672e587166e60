// Why fitting changes nothing that's given in fractions of the cell, and why a half rounds up.

part of pattern

pub proof fn fitting_keeps_the_tile(pattern: Pattern, circumference: F64, point: Point) {
  claim if pattern.fit_to_roller(circumference) returns fit {
    Tile(pattern.cell) returns before
      and Tile(fit.pattern.cell) returns after
      and after.outline == before.outline
      and after.area == before.area
      and after.place(point) == before.place(point)
  }
}

pub proof fn fitting_keeps_the_folds(pattern: Pattern, circumference: F64, point: Point) {
  claim if pattern.fit_to_roller(circumference) returns fit {
    fit.pattern.fold(point) == pattern.fold(point)
  }
}

// Each list has all of the other's copies, and `placements` claims that neither has one twice.
pub proof fn fitting_keeps_the_placements(pattern: Pattern, circumference: F64, motif: Shape) {
  claim if pattern.fit_to_roller(circumference) returns fit {
    pattern.placements(motif) returns before
      and fit.pattern.placements(motif) returns after
      and lists_all(after, before, motif)
      and lists_all(before, after, motif)
  }

  if pattern.fit_to_roller(circumference) returns fit {
    // The same argument goes both ways, so no placement is lost and none is gained.
    placements_carry_over(pattern, fit.pattern, motif)
    placements_carry_over(fit.pattern, pattern, motif)
  }
}

pub proof fn fitting_keeps_the_copies(
  pattern: Pattern,
  circumference: F64,
  motif: Shape,
  window: Shape,
) {
  claim if pattern.fit_to_roller(circumference) returns fit
      and pattern.copies(motif, window) returns before
      and fit.pattern.copies(motif, window) returns after {
    lists_all(after, before, motif) and lists_all(before, after, motif)
  }
}

pub spec fn lists_all(copies: [MotifCopy], others: [MotifCopy], motif: Shape) -> Bool {
  every other in others { lists(copies, motion_of(other.transform), motif) }
}

proof fn placements_carry_over(from: Pattern, to: Pattern, motif: Shape) {
  require to.is_resized(from)
  claim lists_all(to.placements(motif), from.placements(motif), motif)

  prove has_tile(from.cell) and has_tile(to.cell)

  if Tile(from.cell) returns before and Tile(to.cell) returns after {
    prove before.frame == after.frame
    prove every motion: Motion {
      starts_in(before, motion, motif.points[0]) == starts_in(after, motion, motif.points[0])
    } by {
      start_ignores_size(before, after, motion, motif.points[0])
    }
  }
}

proof fn start_ignores_size(a: Tile, b: Tile, motion: Motion, first: Point) {
  require a.frame == b.frame
  claim starts_in(a, motion, first) == starts_in(b, motion, first)
}

// The code's tolerance lies between the claim's two, and only the nearest half can be within it.
proof fn tolerance_is_between(tiles: F64, whole: Int) {
  spec halfway = F64(whole) + 0.5

  require whole <= max_repeats, F64(whole) == tiles.floor()

  claim if whole >= 0 { 6e-16 * halfway <= rounding * halfway < 12e-16 * halfway }
  claim if whole >= 0 { not rounds_above(tiles, whole + 1) }
  claim if whole >= 1 { not rounds_to_at_most(tiles, whole - 1) }

  prove if whole >= 0 { 0.5 <= halfway <= 2e6 }
}
