// Lemmas for the laws of folding: a slide doesn't change a point's image, and images compose.

part of proved

proof fn images_fold_together(pattern: Pattern, operation: Operation, from: Point, to: Point) {
  require pattern.operations.has(operation), operation.image(from) == identity.image(to)
  claim pattern.fold(from) == pattern.fold(to)

  inverse_undoes(operation, from)
  home_is_alike(operation.inverse(), to)
  folds_no_later(pattern, operation, from, to)
  folds_no_later(pattern, operation.inverse(), to, from)
}

// The representative of `to` is also an image of `from`, whose own is the least of those.
proof fn folds_no_later(pattern: Pattern, operation: Operation, from: Point, to: Point) {
  require pattern.operations.has(operation), operation.image(from) == identity.image(to)
  claim not pattern.fold(to).is_before(pattern.fold(from))

  if pattern.operations.first_where(next => next.image(to) == pattern.fold(to)) is some(next)
      and operation.then(next) is some(product) {
    product_does_both(operation, next, product, from)
    home_is_alike(next, to)
    prove product.image(from) == pattern.fold(to)
  }
}

proof fn slides_are_forgotten(transform: Transform, from: Point, to: Point) {
  require transform.carries(from, to)
  claim transform.operation.image(from) == identity.image(to)

  spec moved = transform.operation.numerators(from)
  same_remainder(to.x, moved.0, transform.column, 2 * from.half)
  same_remainder(to.y, moved.1, transform.row, 2 * from.half)
}

proof fn home_is_alike(operation: Operation, point: Point) {
  claim operation.image(identity.image(point)) == operation.image(point)

  product_does_both(identity, operation, operation, point)
}

proof fn inverse_undoes(operation: Operation, point: Point) {
  claim operation.inverse().image(operation.image(point)) == identity.image(point)

  product_does_both(operation, operation.inverse(), identity, point)
}

proof fn product_does_both(first: Operation, next: Operation, product: Operation, point: Point) {
  require first.then(next) == product
  claim product.image(point) == next.image(first.image(point))

  // The two ways differ by the cells that were dropped from the image, and from the product's
  // slide.
  spec whole = 2 * point.half
  spec between = first.image(point)
  spec cell = first.cell_of(point)
  prove between.x == first.numerators(point).0 - cell.0 * whole
  prove between.y == first.numerators(point).1 - cell.1 * whole

  spec slide_x = next.xx * first.halves_x + next.xy * first.halves_y + next.halves_x
  spec slide_y = next.yx * first.halves_x + next.yy * first.halves_y + next.halves_y
  spec columns = slide_x.floor_div(2) - next.xx * cell.0 - next.xy * cell.1
  spec rows = slide_y.floor_div(2) - next.yx * cell.0 - next.yy * cell.1
  prove product.halves_x == slide_x - 2 * slide_x.floor_div(2)
  prove product.halves_y == slide_y - 2 * slide_y.floor_div(2)
  same_remainder(next.numerators(between).0, product.numerators(point).0, columns, whole)
  same_remainder(next.numerators(between).1, product.numerators(point).1, rows, whole)
}

proof fn same_remainder(a: Int, b: Int, times: Int, divisor: Int) {
  require divisor > 0, a == b + times * divisor
  claim a.floor_mod(divisor) == b.floor_mod(divisor)
}
