// Why products and inverses keep the lengths that their operations keep.

part of transform

pub proof fn keeps_every_length(o: Operation, metric: Metric, x: Int, y: Int) {
  require o.keeps(metric)
  claim metric.square(o.xx * x + o.xy * y, o.yx * x + o.yy * y) == metric.square(x, y)

  spec first = metric.square(o.xx, o.yx)
  spec second = metric.square(o.xy, o.yy)
  spec diagonal = metric.square(o.xx + o.xy, o.yx + o.yy)
  prove metric.square(o.xx * x + o.xy * y, o.yx * x + o.yy * y)
    == first * x * x + (diagonal - first - second) * x * y + second * y * y
}

internal proof fn product_keeps(
  first: Operation,
  next: Operation,
  product: Operation,
  metric: Metric,
) {
  require first.then(next) == product, first.keeps(metric), next.keeps(metric)
  claim product.keeps(metric)

  keeps_every_length(next, metric, first.xx, first.yx)
  keeps_every_length(next, metric, first.xy, first.yy)
  keeps_every_length(next, metric, first.xx + first.xy, first.yx + first.yy)
}

internal proof fn inverse_keeps(operation: Operation, metric: Metric) {
  require operation.keeps(metric)
  claim operation.inverse().keeps(metric)

  spec back = operation.inverse()
  undone_length(operation, metric, back.xx, back.yx, 1, 0)
  undone_length(operation, metric, back.xy, back.yy, 0, 1)
  undone_length(operation, metric, back.xx + back.xy, back.yx + back.yy, 1, 1)
}

proof fn undone_length(o: Operation, metric: Metric, x: Int, y: Int, to_x: Int, to_y: Int) {
  require o.keeps(metric), o.xx * x + o.xy * y == to_x, o.yx * x + o.yy * y == to_y
  claim metric.square(x, y) == metric.square(to_x, to_y)

  keeps_every_length(o, metric, x, y)
}
