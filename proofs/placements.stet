// Why tiles have no seams, and why every copy is just one placement, moved by whole tiles.

part of pattern

// A spot anywhere in the plane is on some copy of the motif exactly when its place in the tile is
// on one that's listed for the tile's outline.
pub proof fn tiles_reproduce_the_pattern(pattern: Pattern, tile: Tile, motif: Shape, s: Spot) {
  spec away = tile.tiles_to(s)
  spec homeward = tile.slid(unslid(identity), -away.0, -away.1)
  spec home = s.moved(homeward)

  claim tile.holds(home)
  claim if pattern.copies(motif, tile.outline) returns drawn {
    pattern.inks(motif, s)
      == any listed in drawn { is_on_copy(home, motion_of(listed.transform), motif) }
  }

  tiles_cover_once(tile, s, unslid(identity), -away.0, -away.1)
  outline_covers_tile(tile, home)
  spec outward = tile.slid(unslid(identity), away.0, away.1)
  prove home.moved(outward) == s

  // A copy that's on either spot slides to one that's on the other.
  ink_slides(pattern, motif, s, homeward)
  ink_slides(pattern, motif, home, outward)
  ink_is_listed(pattern, motif, tile.outline, home)
}

pub spec fn Pattern.inks(self, motif: Shape, s: Spot) -> Bool {
  opaque
  any motion: Motion {
    @operations.has(motion.operation) and is_on_copy(s, motion, motif)
  }
}

pub spec fn is_on_copy(s: Spot, motion: Motion, motif: Shape) -> Bool {
  opaque
  motif.region().moved(motion).covers(s)
}

proof fn ink_slides(pattern: Pattern, motif: Shape, s: Spot, slide: Motion) {
  require slide.operation == identity
  claim if pattern.inks(motif, s) { pattern.inks(motif, s.moved(slide)) }

  prove every motion: Motion {
    if pattern.operations.has(motion.operation) and is_on_copy(s, motion, motif) {
      pattern.inks(motif, s.moved(slide))
    }
  } by {
    spec both = Motion {
      ..motion,
      column: motion.column + slide.column,
      row: motion.row + slide.row,
    }

    cover_is_kept(motif.region().moved(motion), s, slide)
    prove every corner in motif.region().corners {
      corner.moved(motion).moved(slide) == corner.moved(both)
    }

    prove motif.region().moved(motion).moved(slide) == motif.region().moved(both)
    prove is_on_copy(s.moved(slide), both, motif)
  }
}

proof fn ink_is_listed(pattern: Pattern, motif: Shape, window: Shape, s: Spot) {
  require window.region().covers(s)
  claim if pattern.copies(motif, window) returns drawn {
    pattern.inks(motif, s)
      == any listed in drawn { is_on_copy(s, motion_of(listed.transform), motif) }
  }

  if pattern.copies(motif, window) returns drawn {
    prove every motion: Motion {
      if pattern.operations.has(motion.operation) and is_on_copy(s, motion, motif) {
        any listed in drawn { is_on_copy(s, motion_of(listed.transform), motif) }
      }
    } by {
      prove reaches(motion, motif, window)
    }
  }
}

// Some slide by whole tiles takes any copy onto a placement.
pub proof fn every_copy_has_a_placement(pattern: Pattern, motif: Shape, motion: Motion) {
  require pattern.operations.has(motion.operation)
  claim if Tile(pattern.cell) returns tile and pattern.placements(motif) returns placements {
    away = tile.tiles_to(spot(motif.points[0]).moved(motion))
    lists(placements, tile.slid(motion, -away.0, -away.1), motif)
  }

  if Tile(pattern.cell) returns tile {
    spec away = tile.tiles_to(spot(motif.points[0]).moved(motion))
    tiles_cover_once(tile, spot(motif.points[0]), motion, -away.0, -away.1)
    prove starts_in(tile, tile.slid(motion, -away.0, -away.1), motif.points[0])
  }
}

// No slide by whole tiles takes one placement onto another, or onto itself.
pub proof fn no_copy_has_two_placements(
  pattern: Pattern,
  motif: Shape,
  i: Int,
  j: Int,
  across: Int,
  down: Int,
) {
  claim if Tile(pattern.cell) returns tile
      and pattern.placements(motif) returns placements
      and 0 <= i < placements.size
      and 0 <= j < placements.size
      and motif.region().moved(tile.slid(motion_of(placements[i].transform), across, down))
        == motif.region().moved(motion_of(placements[j].transform)) {
    i == j and across == 0 and down == 0
  }

  if Tile(pattern.cell) returns tile
      and pattern.placements(motif) returns placements
      and 0 <= i < placements.size
      and 0 <= j < placements.size {
    only_unslid_are_alike(
      tile,
      motif,
      placements[i].transform,
      placements[j].transform,
      across,
      down,
    )
  }
}

proof fn only_unslid_are_alike(
  tile: Tile,
  motif: Shape,
  a: Transform,
  b: Transform,
  across: Int,
  down: Int,
) {
  spec slid = tile.slid(motion_of(a), across, down)

  require starts_in(tile, motion_of(a), motif.points[0]),
    starts_in(tile, motion_of(b), motif.points[0])

  claim if motif.region().moved(slid) == motif.region().moved(motion_of(b)) {
    across == 0 and down == 0 and are_alike(a, b, motif)
  }

  if motif.region().moved(slid) != motif.region().moved(motion_of(b)) { return }

  spec first = spot(motif.points[0])
  tiles_cover_once(tile, first, motion_of(a), across, down)
  tiles_cover_once(tile, first, motion_of(a), 0, 0)
  prove across == 0 and down == 0
  prove every k in 0..motif.points.size {
    spot(motif.points[k]).moved(motion_of(a)) == spot(motif.points[k]).moved(motion_of(b))
  } by {
    prove motif.region().moved(slid).corners[k] == spot(motif.points[k]).moved(slid)
  }
}

// Whether each placement by the operation is listed, up to this column and row.
spec fn places_all_before(
  copies: [MotifCopy],
  operation: Operation,
  first: Point,
  tile: Tile,
  column: Int,
  row: Int,
) -> Bool {
  every motion: Motion {
    if motion.operation == operation
        and starts_in(tile, motion, first)
        and (motion.row < row or (motion.row == row and motion.column < column)) {
      has_slide(copies, motion)
    }
  }
}

spec fn places_all_by(copies: [MotifCopy], operation: Operation, first: Point, tile: Tile) -> Bool {
  every motion: Motion {
    if motion.operation == operation and starts_in(tile, motion, first) {
      has_slide(copies, motion)
    }
  }
}

proof fn start_is_slid_image(tile: Tile, motion: Motion, first: Point) {
  spec image = motion.operation.image(first)
  spec from = motion.operation.cell_of(first)

  claim starts_in(tile, motion, first)
    == tile.holds(slid_spot(image, from.0 + motion.column, from.1 + motion.row))

  prove spot(first).moved(motion) == slid_spot(image, from.0 + motion.column, from.1 + motion.row)
}
