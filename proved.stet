// The laws that compare several calls. This file is only here for its proofs.

import ./cell { Cell }
import ./group { Group }
import ./pattern { Pattern }
import ./point { Point }
import ./transform { Operation, Transform, identity }

// A cell is accepted exactly when it has the shape in the README's table, with no tolerance.
pub proof fn cells_are_matched_exactly(group: Group, cell: Cell) {
  spec has_equal_sides = match cell.kind {
    :angled(_) => cell.a == cell.b
    :staggered(given) => given.layout is :diamond
  }

  spec has_right_angle = match cell.kind {
    :angled(_) => cell.degrees == 90.0
    :staggered(given) => given.layout is :diamond and given.width == given.height
  }

  claim cell.suits(group.lattice) == match group {
    :p1 | :p2 => true
    :pm | :pg | :pmm | :pmg | :pgg => has_right_angle
    :cm | :cmm => has_equal_sides
    :p4 | :p4m | :p4g => has_equal_sides and has_right_angle
    :p3 | :p3m1 | :p31m | :p6 | :p6m => cell.kind is :angled(_)
      and has_equal_sides
      and (cell.degrees == 120.0 or cell.degrees == 60.0)
  }
}

pub proof fn four_turns_give_back_the_cell(cell: Cell) {
  claim identical(cell.turned().turned().turned().turned(), cell)
}

pub proof fn turning_keeps_the_groups(cell: Cell, group: Group) {
  claim cell.turned().suits(group.lattice) == cell.suits(group.lattice)
}

// If the group carries one point onto another, they have one representative.
pub proof fn copies_fold_together(pattern: Pattern, transform: Transform, from: Point, to: Point) {
  require pattern.has(transform), transform.carries(from, to)
  claim pattern.fold(from) == pattern.fold(to)

  slides_are_forgotten(transform, from, to)
  images_fold_together(pattern, transform.operation, from, to)
}

// If two points have one representative, then transform_between finds a transform, and its own
// claim says that this is in the group and carries one onto the other.
pub proof fn only_copies_fold_together(pattern: Pattern, from: Point, to: Point) {
  require pattern.fold(from) == pattern.fold(to)
  claim pattern.transform_between(from, to) is not none

  if pattern.operations.first_where(a => a.image(from) == pattern.fold(from)) is some(a)
      and pattern.operations.first_where(b => b.image(to) == pattern.fold(to)) is some(b)
      and a.then(b.inverse()) is some(product) {
    inverse_undoes(b, to)
    product_does_both(a, b.inverse(), product, from)
    prove pattern.operations.has(b.inverse())
    prove pattern.operations.has(product)

    // Going to the representative by a, and back by b's inverse, leads from one point to the other.
    prove product.image(from) == identity.image(to)
  }
}

// If an unmirrored symmetry carries one point onto another, transform_between finds such a one.
pub proof fn unmirrored_is_preferred(
  pattern: Pattern,
  transform: Transform,
  from: Point,
  to: Point,
) {
  require pattern.has(transform), transform.carries(from, to), transform.handedness() == :same
  claim pattern.transform_between(from, to) is some(found) and found.handedness() == :same

  slides_are_forgotten(transform, from, to)
}

// A point's orbit is just its copies in the home cell.
pub proof fn orbit_is_the_copies_at_home(pattern: Pattern, from: Point, to: Point) {
  claim pattern.orbit(from).has(to)
    == (to.is_home() and pattern.transform_between(from, to) is not none)

  prove if to.is_home() { identity.image(to) == to }
}

// The representative is one of the point's own copies.
pub proof fn folds_to_a_copy(pattern: Pattern, point: Point) {
  claim pattern.transform_between(point, pattern.fold(point)) is not none

  prove identity.image(pattern.fold(point)) == pattern.fold(point)
}

// No copy in the home cell is lower than the representative, or level with it and to its left.
pub proof fn folds_to_the_least(pattern: Pattern, transform: Transform, from: Point, to: Point) {
  spec least = pattern.fold(from)

  require pattern.has(transform), transform.carries(from, to), to.is_home()

  claim least.half == to.half and (least.y < to.y or (least.y == to.y and least.x <= to.x))

  slides_are_forgotten(transform, from, to)
  prove identity.image(to) == to
}

pub proof fn inverse_carries_back(transform: Transform, from: Point, to: Point) {
  require transform.carries(from, to)
  claim if transform.inverse() returns back { back.carries(to, from) }

  if transform.inverse() returns back {
    spec o = back.operation
    spec slide = transform.slide_in_halves()
    prove o == transform.operation.inverse()
    prove back.slide_in_halves().0 == -(o.xx * slide.0 + o.xy * slide.1)
    prove back.slide_in_halves().1 == -(o.yx * slide.0 + o.yy * slide.1)
    slides_add_up(transform, back, Transform { operation: identity }, from, to)
  }
}

pub proof fn then_carries_on(
  first: Transform,
  next: Transform,
  from: Point,
  by_way: Point,
  to: Point,
) {
  require first.carries(from, by_way), next.carries(by_way, to)
  claim if first.then(next) returns both { both.carries(from, to) }

  if first.then(next) returns both {
    spec o = next.operation
    spec slide = first.slide_in_halves()
    prove first.operation.then(o) == both.operation

    // The first slide is turned by the next operation, and added to the next slide.
    prove both.slide_in_halves().0 == o.xx * slide.0 + o.xy * slide.1 + next.slide_in_halves().0
    prove both.slide_in_halves().1 == o.yx * slide.0 + o.yy * slide.1 + next.slide_in_halves().1
    slides_add_up(first, next, both, from, by_way)
  }
}

proof fn slides_add_up(first: Transform, next: Transform, both: Transform, from: Point, to: Point) {
  spec o = next.operation
  spec slide = first.slide_in_halves()

  require first.carries(from, to), first.operation.then(o) == both.operation
  require both.slide_in_halves().0 == o.xx * slide.0 + o.xy * slide.1 + next.slide_in_halves().0
  require both.slide_in_halves().1 == o.yx * slide.0 + o.yy * slide.1 + next.slide_in_halves().1

  claim both.exact_x(from) == next.exact_x(to) and both.exact_y(from) == next.exact_y(to)
}

proof fn images_fold_together(pattern: Pattern, operation: Operation, from: Point, to: Point) {
  require pattern.operations.has(operation), operation.image(from) == identity.image(to)
  claim pattern.fold(from) == pattern.fold(to)

  inverse_undoes(operation, from)
  home_is_alike(operation.inverse(), to)
  folds_no_later(pattern, operation, from, to)
  folds_no_later(pattern, operation.inverse(), to, from)
}

// The representative of `to` is also an image of `from`, whose own is the least of those.
proof fn folds_no_later(pattern: Pattern, operation: Operation, from: Point, to: Point) {
  require pattern.operations.has(operation), operation.image(from) == identity.image(to)
  claim not pattern.fold(to).is_before(pattern.fold(from))

  if pattern.operations.first_where(next => next.image(to) == pattern.fold(to)) is some(next)
      and operation.then(next) is some(product) {
    product_does_both(operation, next, product, from)
    home_is_alike(next, to)
    prove product.image(from) == pattern.fold(to)
  }
}

proof fn slides_are_forgotten(transform: Transform, from: Point, to: Point) {
  require transform.carries(from, to)
  claim transform.operation.image(from) == identity.image(to)

  spec moved = transform.operation.numerators(from)
  same_remainder(to.x, moved.0, transform.column, 2 * from.half)
  same_remainder(to.y, moved.1, transform.row, 2 * from.half)
}

proof fn home_is_alike(operation: Operation, point: Point) {
  claim operation.image(identity.image(point)) == operation.image(point)

  product_does_both(identity, operation, operation, point)
}

proof fn inverse_undoes(operation: Operation, point: Point) {
  claim operation.inverse().image(operation.image(point)) == identity.image(point)

  product_does_both(operation, operation.inverse(), identity, point)
}

proof fn product_does_both(first: Operation, next: Operation, product: Operation, point: Point) {
  require first.then(next) == product
  claim product.image(point) == next.image(first.image(point))

  // The two ways differ by the cells that were dropped from the image, and from the product's
  // slide.
  spec whole = 2 * point.half
  spec between = first.image(point)
  spec cell = first.cell_of(point)
  prove between.x == first.numerators(point).0 - cell.0 * whole
  prove between.y == first.numerators(point).1 - cell.1 * whole

  spec slide_x = next.xx * first.halves_x + next.xy * first.halves_y + next.halves_x
  spec slide_y = next.yx * first.halves_x + next.yy * first.halves_y + next.halves_y
  spec columns = slide_x.floor_div(2) - next.xx * cell.0 - next.xy * cell.1
  spec rows = slide_y.floor_div(2) - next.yx * cell.0 - next.yy * cell.1
  prove product.halves_x == slide_x - 2 * slide_x.floor_div(2)
  prove product.halves_y == slide_y - 2 * slide_y.floor_div(2)
  same_remainder(next.numerators(between).0, product.numerators(point).0, columns, whole)
  same_remainder(next.numerators(between).1, product.numerators(point).1, rows, whole)
}

proof fn same_remainder(a: Int, b: Int, times: Int, divisor: Int) {
  require divisor > 0, a == b + times * divisor
  claim a.floor_mod(divisor) == b.floor_mod(divisor)
}
