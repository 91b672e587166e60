// Why a half rounds up, to a float's rounding.

part of pattern

// The code's tolerance lies between the claim's two, and only the nearest half can be within it.
proof fn tolerance_is_between(tiles: F64, whole: Int) {
  spec halfway = F64(whole) + 0.5

  require whole <= max_repeats, F64(whole) == tiles.floor()

  claim if whole >= 0 { 6e-16 * halfway <= rounding * halfway < 12e-16 * halfway }
  claim if whole >= 0 { not rounds_above(tiles, whole + 1) }
  claim if whole >= 1 { not rounds_to_at_most(tiles, whole - 1) }
}
