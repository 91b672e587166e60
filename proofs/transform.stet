// Why products and inverses have the right slides, and keep the lengths that their operations keep.

part of transform

pub proof fn keeps_every_length(o: Operation, metric: Metric, x: Int, y: Int) {
  require o.keeps(metric)
  claim metric.square(o.xx * x + o.xy * y, o.yx * x + o.yy * y) == metric.square(x, y)
}

internal proof fn product_keeps(
  first: Operation,
  next: Operation,
  product: Operation,
  metric: Metric,
) {
  require first.then(next) == product, first.keeps(metric), next.keeps(metric)
  claim product.keeps(metric)

  keeps_every_length(next, metric, first.xx, first.yx)
  keeps_every_length(next, metric, first.xy, first.yy)
  keeps_every_length(next, metric, first.xx + first.xy, first.yx + first.yy)
}

internal proof fn inverse_keeps(operation: Operation, metric: Metric) {
  require operation.keeps(metric)
  claim operation.inverse().keeps(metric)

  spec back = operation.inverse()
  undone_length(operation, metric, back.xx, back.yx, 1, 0)
  undone_length(operation, metric, back.xy, back.yy, 0, 1)
  undone_length(operation, metric, back.xx + back.xy, back.yx + back.yy, 1, 1)
}

proof fn undone_length(o: Operation, metric: Metric, x: Int, y: Int, to_x: Int, to_y: Int) {
  require o.keeps(metric), o.xx * x + o.xy * y == to_x, o.yx * x + o.yy * y == to_y
  claim metric.square(x, y) == metric.square(to_x, to_y)
}

// The slide back is the first one, turned back and reversed, and `o` has its odd halves.
proof fn slide_comes_back(first: Transform, o: Operation, x: Int, y: Int) {
  spec (first_x, first_y) =
    (first.operation.halves_x + 2 * first.column, first.operation.halves_y + 2 * first.row)

  require o == first.operation.inverse()
  require x == o.xx * first_x + o.xy * first_y, y == o.yx * first_x + o.yy * first_y

  claim every back: Transform {
    if back.operation == o and back.column == (-x).floor_div(2) and back.row == (-y).floor_div(2) {
      back.undoes(first) and first.undoes(back)
    }
  }

  spec a = first.operation
  prove multiply_to_identity(a, o) and multiply_to_identity(o, a)
  prove o.halves_x == (-o.xx * a.halves_x - o.xy * a.halves_y).floor_mod(2)
  prove o.halves_y == (-o.yx * a.halves_x - o.yy * a.halves_y).floor_mod(2)
  prove o.halves_x + 2 * (-x).floor_div(2) == -x
  prove o.halves_y + 2 * (-y).floor_div(2) == -y
  prove a.xx * x + a.xy * y == first_x
  prove a.yx * x + a.yy * y == first_y
}

internal proof fn slides_add_up(
  first: Transform,
  next: Transform,
  both: Transform,
  from: Point,
  to: Point,
) {
  spec o = next.operation
  spec slide = first.slide_in_halves()

  require first.carries(from, to), first.operation.then(o) == both.operation
  require both.slide_in_halves().0 == o.xx * slide.0 + o.xy * slide.1 + next.slide_in_halves().0
  require both.slide_in_halves().1 == o.yx * slide.0 + o.yy * slide.1 + next.slide_in_halves().1

  claim both.exact_x(from) == next.exact_x(to) and both.exact_y(from) == next.exact_y(to)
}
