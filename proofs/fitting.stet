// Lemmas for the laws of rollers: placements depend on a tile's frame, and not on its size.

part of proved

proof fn placements_carry_over(from: Pattern, to: Pattern, motif: Shape) {
  require to.is_resized(from)
  claim lists_all(to.placements(motif), from.placements(motif), motif)

  prove has_tile(from.cell) and has_tile(to.cell)

  if Tile(from.cell) returns before and Tile(to.cell) returns after {
    prove before.frame == after.frame
    prove every motion: Motion {
      starts_in(before, motion, motif.points[0]) == starts_in(after, motion, motif.points[0])
    } by {
      start_ignores_size(before, after, motion, motif.points[0])
    }
  }
}

proof fn start_ignores_size(a: Tile, b: Tile, motion: Motion, first: Point) {
  require a.frame == b.frame
  claim starts_in(a, motion, first) == starts_in(b, motion, first)
}
