// The promises in README.md that no one function's claims can state, under the same headings. The
// rest are claims on the function or the type that README.md names. Their lemmas are in proofs/.

part proofs/fitting, proofs/folding, proofs/tiling

import ./cell { Cell }
import ./fraction { equal_is_a_multiple }
import ./group { Group }
import ./pattern { MotifCopy, Pattern, are_alike, is_on_copy, lists, reaches, starts_in }
import ./plane { Motion, Spot, cover_is_kept, motion_of, spot, turn, turn_is_kept, unslid }
import ./point { Point, half_is_least }
import ./shape { Shape }
import ./tile { ExactPlace, Tile, has_tile, on_page, outline_covers_tile, step_on_page }
import ./transform { Metric, Operation, Transform, identity, keeps_every_length, slides_add_up }

// Folding

// If the group carries one point onto another, they have one representative.
pub proof fn copies_fold_together(pattern: Pattern, transform: Transform, from: Point, to: Point) {
  require pattern.has(transform), transform.carries(from, to)
  claim pattern.fold(from) == pattern.fold(to)

  slides_are_forgotten(transform, from, to)
  images_fold_together(pattern, transform.operation, from, to)
}

// If two points have one representative, then transform_between finds a transform, and its own
// claim says that this is in the group and carries one onto the other.
pub proof fn only_copies_fold_together(pattern: Pattern, from: Point, to: Point) {
  require pattern.fold(from) == pattern.fold(to)
  claim pattern.transform_between(from, to) is not none

  if pattern.operations.first_where(a => a.image(from) == pattern.fold(from)) is some(a)
      and pattern.operations.first_where(b => b.image(to) == pattern.fold(to)) is some(b)
      and a.then(b.inverse()) is some(product) {
    inverse_undoes(b, to)
    product_does_both(a, b.inverse(), product, from)
    prove pattern.operations.has(b.inverse())
    prove pattern.operations.has(product)

    // Going to the representative by a, and back by b's inverse, leads from one point to the other.
    prove product.image(from) == identity.image(to)
  }
}

// If an unmirrored symmetry carries one point onto another, transform_between finds such a one.
pub proof fn unmirrored_is_preferred(
  pattern: Pattern,
  transform: Transform,
  from: Point,
  to: Point,
) {
  require pattern.has(transform), transform.carries(from, to), transform.handedness() == :same
  claim pattern.transform_between(from, to) is some(found) and found.handedness() == :same

  slides_are_forgotten(transform, from, to)
}

// A point's orbit is just its copies in the home cell.
pub proof fn orbit_is_the_copies_at_home(pattern: Pattern, from: Point, to: Point) {
  claim pattern.orbit(from).has(to)
    == (to.is_home() and pattern.transform_between(from, to) is not none)

  prove if to.is_home() { identity.image(to) == to }
}

// The representative is one of the point's own copies.
pub proof fn folds_to_a_copy(pattern: Pattern, point: Point) {
  claim pattern.transform_between(point, pattern.fold(point)) is not none

  prove identity.image(pattern.fold(point)) == pattern.fold(point)
}

// No copy in the home cell is lower than the representative, or level with it and to its left.
pub proof fn folds_to_the_least(pattern: Pattern, transform: Transform, from: Point, to: Point) {
  spec least = pattern.fold(from)

  require pattern.has(transform), transform.carries(from, to), to.is_home()

  claim least.half == to.half and (least.y < to.y or (least.y == to.y and least.x <= to.x))

  slides_are_forgotten(transform, from, to)
  prove identity.image(to) == to
}

// Cells and groups

// A cell is accepted exactly when it has the shape in the README's table, with no tolerance.
pub proof fn cells_are_matched_exactly(group: Group, cell: Cell) {
  spec has_equal_sides = match cell.kind {
    :angled(_) => cell.a == cell.b
    :staggered(given) => given.layout is :diamond
  }

  spec has_right_angle = match cell.kind {
    :angled(_) => cell.degrees == 90.0
    :staggered(given) => given.layout is :diamond and given.width == given.height
  }

  claim cell.suits(group.lattice) == match group {
    :p1 | :p2 => true
    :pm | :pg | :pmm | :pmg | :pgg => has_right_angle
    :cm | :cmm => has_equal_sides
    :p4 | :p4m | :p4g => has_equal_sides and has_right_angle
    :p3 | :p3m1 | :p31m | :p6 | :p6m => cell.kind is :angled(_)
      and has_equal_sides
      and (cell.degrees == 120.0 or cell.degrees == 60.0)
  }
}

pub proof fn four_turns_give_back_the_cell(cell: Cell) {
  claim identical(cell.turned().turned().turned().turned(), cell)
}

pub proof fn turning_keeps_the_groups(cell: Cell, group: Group) {
  claim cell.turned().suits(group.lattice) == cell.suits(group.lattice)
}

// A symmetry keeps every length, by any measure that the cell may have.
pub proof fn no_copy_is_stretched(pattern: Pattern, o: Operation, metric: Metric, x: Int, y: Int) {
  require pattern.operations.has(o), pattern.cell.may_have(metric)
  claim metric.square(o.xx * x + o.xy * y, o.yx * x + o.yy * y) == metric.square(x, y)

  keeps_every_length(o, metric, x, y)
}

// A copy is called mirrored exactly when it swaps left turns with right ones.
pub proof fn mirrored_swaps_left_and_right(a: Spot, b: Spot, c: Spot, transform: Transform) {
  spec motion = motion_of(transform)

  claim turn(a.moved(motion), b.moved(motion), c.moved(motion))
    == if transform.handedness() == :same { turn(a, b, c) } else { -turn(a, b, c) }

  turn_is_kept(a, b, c, motion)
}

// Tiles

pub proof fn tile_is_upright(cell: Cell) {
  claim if Tile(cell) returns tile {
    (along_x, along_y) =
      (step_on_page(cell, tile.frame.along_x), step_on_page(cell, tile.frame.along_y))
    along_x.x > 0 and along_x.y == 0 and along_y.x == 0 and along_y.y > 0
  }
}

// No slide by whole cells along an axis of the page is shorter than the tile's side.
pub proof fn tile_is_smallest(cell: Cell, columns: Int, rows: Int) {
  spec slide = on_page(cell, columns, rows)

  claim if Tile(cell) returns tile {
    (if slide.x > 0 and slide.y == 0 { slide.x >= step_on_page(cell, tile.frame.along_x).x })
      and if slide.x == 0 and slide.y > 0 { slide.y >= step_on_page(cell, tile.frame.along_y).y }
  }

  if cell.kind is :staggered(given) {
    match given.layout {
      :drop(f) if f.is_equal_to(-rows, columns) => equal_is_a_multiple(f, -rows, columns)
      :brick(f, :forward) if f.is_equal_to(-columns, rows) => equal_is_a_multiple(f, -columns, rows)
      :brick(f, :backward) if f.is_equal_to(columns, rows) => equal_is_a_multiple(f, columns, rows)
      else => {}
    }
  }
}

// So `holds` and `place` are about the rectangle on the page.
pub proof fn tile_measures_the_page(cell: Cell, x: Int, y: Int) {
  claim if Tile(cell) returns tile {
    on_page(cell, x, y) == ExactPlace { x: tile.across(x, y), y: tile.down(x, y) }
      and step_on_page(cell, tile.frame.along_x).x == tile.area
      and step_on_page(cell, tile.frame.along_y).y == tile.area
  }
}

// Tiles leave no gap and don't overlap, since just one slide by whole tiles brings a spot home.
pub proof fn tiles_cover_once(tile: Tile, s: Spot, motion: Motion, across: Int, down: Int) {
  spec away = tile.tiles_to(s.moved(motion))

  claim tile.holds(s.moved(tile.slid(motion, across, down)))
    == (across == -away.0 and down == -away.1)

  spec (from, to) = (s.moved(motion), s.moved(tile.slid(motion, across, down)))
  spec whole = tile.area * 2 * s.half
  prove tile.across(to.x, to.y) == tile.across(from.x, from.y) + across * whole
  prove tile.down(to.x, to.y) == tile.down(from.x, from.y) + down * whole
  one_step_is_home(tile.across(from.x, from.y), across, whole)
  one_step_is_home(tile.down(from.x, from.y), down, whole)
}

// A spot anywhere in the plane is on some copy of the motif exactly when its place in the tile is
// on one that's listed for the tile's outline.
pub proof fn tiles_reproduce_the_pattern(pattern: Pattern, tile: Tile, motif: Shape, s: Spot) {
  spec away = tile.tiles_to(s)
  spec homeward = tile.slid(unslid(identity), -away.0, -away.1)
  spec home = s.moved(homeward)

  claim tile.holds(home)
  claim if pattern.copies(motif, tile.outline) returns drawn {
    pattern.inks(motif, s)
      == any listed in drawn { is_on_copy(home, motion_of(listed.transform), motif) }
  }

  tiles_cover_once(tile, s, unslid(identity), -away.0, -away.1)
  outline_covers_tile(tile, home)
  spec outward = tile.slid(unslid(identity), away.0, away.1)
  prove home.moved(outward) == s

  // A copy that's on either spot slides to one that's on the other.
  ink_slides(pattern, motif, s, homeward)
  ink_slides(pattern, motif, home, outward)
  ink_is_listed(pattern, motif, tile.outline, home)
}

// Some slide by whole tiles takes any copy onto a placement.
pub proof fn every_copy_has_a_placement(pattern: Pattern, motif: Shape, motion: Motion) {
  require pattern.operations.has(motion.operation)
  claim if Tile(pattern.cell) returns tile and pattern.placements(motif) returns placements {
    away = tile.tiles_to(spot(motif.points[0]).moved(motion))
    lists(placements, tile.slid(motion, -away.0, -away.1), motif)
  }

  if Tile(pattern.cell) returns tile {
    spec away = tile.tiles_to(spot(motif.points[0]).moved(motion))
    tiles_cover_once(tile, spot(motif.points[0]), motion, -away.0, -away.1)
    prove starts_in(tile, tile.slid(motion, -away.0, -away.1), motif.points[0])
  }
}

// No slide by whole tiles takes one placement onto another, or onto itself.
pub proof fn no_copy_has_two_placements(
  pattern: Pattern,
  motif: Shape,
  i: Int,
  j: Int,
  across: Int,
  down: Int,
) {
  claim if Tile(pattern.cell) returns tile
      and pattern.placements(motif) returns placements
      and 0 <= i < placements.size
      and 0 <= j < placements.size
      and motif.region().moved(tile.slid(motion_of(placements[i].transform), across, down))
        == motif.region().moved(motion_of(placements[j].transform)) {
    i == j and across == 0 and down == 0
  }

  if Tile(pattern.cell) returns tile
      and pattern.placements(motif) returns placements
      and 0 <= i < placements.size
      and 0 <= j < placements.size {
    only_unslid_are_alike(
      tile,
      motif,
      placements[i].transform,
      placements[j].transform,
      across,
      down,
    )
  }
}

// Rollers

pub proof fn fitting_keeps_the_tile(pattern: Pattern, circumference: F64, point: Point) {
  claim if pattern.fit_to_roller(circumference) returns fit {
    Tile(pattern.cell) returns before
      and Tile(fit.pattern.cell) returns after
      and after.outline == before.outline
      and after.area == before.area
      and after.place(point) == before.place(point)
  }
}

pub proof fn fitting_keeps_the_folds(pattern: Pattern, circumference: F64, point: Point) {
  claim if pattern.fit_to_roller(circumference) returns fit {
    fit.pattern.fold(point) == pattern.fold(point)
  }
}

// Each list has all of the other's copies, and `placements` claims that neither has one twice.
pub proof fn fitting_keeps_the_placements(pattern: Pattern, circumference: F64, motif: Shape) {
  claim if pattern.fit_to_roller(circumference) returns fit {
    pattern.placements(motif) returns before
      and fit.pattern.placements(motif) returns after
      and lists_all(after, before, motif)
      and lists_all(before, after, motif)
  }

  if pattern.fit_to_roller(circumference) returns fit {
    // The same argument goes both ways, so no placement is lost and none is gained.
    placements_carry_over(pattern, fit.pattern, motif)
    placements_carry_over(fit.pattern, pattern, motif)
  }
}

pub proof fn fitting_keeps_the_copies(
  pattern: Pattern,
  circumference: F64,
  motif: Shape,
  window: Shape,
) {
  claim if pattern.fit_to_roller(circumference) returns fit
      and pattern.copies(motif, window) returns before
      and fit.pattern.copies(motif, window) returns after {
    lists_all(after, before, motif) and lists_all(before, after, motif)
  }
}

pub spec fn lists_all(copies: [MotifCopy], others: [MotifCopy], motif: Shape) -> Bool {
  every other in others { lists(copies, motion_of(other.transform), motif) }
}

// Numbers

pub proof fn one_place_is_one_point(p: Point, q: Point) {
  require p.x * q.half == q.x * p.half, p.y * q.half == q.y * p.half
  claim p == q

  half_is_least(p, q)
  half_is_least(q, p)
}

pub proof fn inverse_carries_back(transform: Transform, from: Point, to: Point) {
  require transform.carries(from, to)
  claim if transform.inverse() returns back { back.carries(to, from) }

  if transform.inverse() returns back {
    spec o = back.operation
    spec slide = transform.slide_in_halves()
    prove o == transform.operation.inverse()
    prove back.slide_in_halves().0 == -(o.xx * slide.0 + o.xy * slide.1)
    prove back.slide_in_halves().1 == -(o.yx * slide.0 + o.yy * slide.1)
    slides_add_up(transform, back, Transform { operation: identity }, from, to)
  }
}

pub proof fn then_carries_on(
  first: Transform,
  next: Transform,
  from: Point,
  by_way: Point,
  to: Point,
) {
  require first.carries(from, by_way), next.carries(by_way, to)
  claim if first.then(next) returns both { both.carries(from, to) }

  if first.then(next) returns both {
    spec o = next.operation
    spec slide = first.slide_in_halves()
    prove first.operation.then(o) == both.operation

    // The first slide is turned by the next operation, and added to the next slide.
    prove both.slide_in_halves().0 == o.xx * slide.0 + o.xy * slide.1 + next.slide_in_halves().0
    prove both.slide_in_halves().1 == o.yx * slide.0 + o.yy * slide.1 + next.slide_in_halves().1
    slides_add_up(first, next, both, from, by_way)
  }
}
