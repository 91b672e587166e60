// Lemmas for the laws of tiles: what a slide does to the pattern's ink, and to a placement.

part of proved

proof fn ink_slides(pattern: Pattern, motif: Shape, s: Spot, slide: Motion) {
  require slide.operation == identity
  claim if pattern.inks(motif, s) { pattern.inks(motif, s.moved(slide)) }

  prove every motion: Motion {
    if pattern.operations.has(motion.operation) and is_on_copy(s, motion, motif) {
      pattern.inks(motif, s.moved(slide))
    }
  } by {
    spec both = Motion {
      ..motion,
      column: motion.column + slide.column,
      row: motion.row + slide.row,
    }

    cover_is_kept(motif.region().moved(motion), s, slide)
    prove every corner in motif.region().corners {
      corner.moved(motion).moved(slide) == corner.moved(both)
    }

    prove motif.region().moved(motion).moved(slide) == motif.region().moved(both)
    prove is_on_copy(s.moved(slide), both, motif)
  }
}

proof fn ink_is_listed(pattern: Pattern, motif: Shape, window: Shape, s: Spot) {
  require window.region().covers(s)
  claim if pattern.copies(motif, window) returns drawn {
    pattern.inks(motif, s)
      == any listed in drawn { is_on_copy(s, motion_of(listed.transform), motif) }
  }

  if pattern.copies(motif, window) returns drawn {
    prove every motion: Motion {
      if pattern.operations.has(motion.operation) and is_on_copy(s, motion, motif) {
        any listed in drawn { is_on_copy(s, motion_of(listed.transform), motif) }
      }
    } by {
      prove reaches(motion, motif, window)
    }
  }
}

proof fn only_unslid_are_alike(
  tile: Tile,
  motif: Shape,
  a: Transform,
  b: Transform,
  across: Int,
  down: Int,
) {
  spec slid = tile.slid(motion_of(a), across, down)

  require starts_in(tile, motion_of(a), motif.points[0]),
    starts_in(tile, motion_of(b), motif.points[0])

  claim if motif.region().moved(slid) == motif.region().moved(motion_of(b)) {
    across == 0 and down == 0 and are_alike(a, b, motif)
  }

  if motif.region().moved(slid) != motif.region().moved(motion_of(b)) { return }

  spec first = spot(motif.points[0])
  tiles_cover_once(tile, first, motion_of(a), across, down)
  tiles_cover_once(tile, first, motion_of(a), 0, 0)
  prove across == 0 and down == 0
  prove every k in 0..motif.points.size {
    spot(motif.points[k]).moved(motion_of(a)) == spot(motif.points[k]).moved(motion_of(b))
  } by {
    prove motif.region().moved(slid).corners[k] == spot(motif.points[k]).moved(slid)
  }
}

proof fn one_step_is_home(n: Int, steps: Int, whole: Int) {
  require whole > 0
  claim (0 <= n + steps * whole < whole) == (steps == -n.floor_div(whole))
}
