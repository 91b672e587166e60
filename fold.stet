// Folding a point to the representative of all its copies.

part of pattern

// Returns the representative of the point. Of its copies in the home cell, where 0 <= x < 1 and
// 0 <= y < 1, that's the one with the least y, and then the least x.
pub fn Pattern.fold(self, point: Point) -> Point {
  claim never panics
  claim result.is_home()
  claim any operation in @operations { result == operation.image(point) }
  claim every operation in @operations { not operation.image(point).is_before(result) }

  var least = identity.image(point)
  for operation in @operations {
    image = operation.image(point)
    if image.is_before(least) { least = image }
  }

  least
}

// Returns a symmetry that carries `from` onto `to`, if there is one. It's unmirrored if it can be.
pub fn Pattern.transform_between(self, from: Point, to: Point) -> Transform? {
  claim if result is some(transform) { @has(transform) and transform.carries(from, to) }
  claim if result is none {
    every operation in @operations { operation.image(from) != identity.image(to) }
  }

  claim if result is some(transform) and transform.handedness() == :mirrored {
    every operation in @operations {
      if operation.image(from) == identity.image(to) { operation.handedness() == :mirrored }
    }
  }

  target = identity.image(to)
  operation = try @operations.first_where(each => each.image(from) == target)
  (column, row) = operation.cell_of(from)
  (to_column, to_row) = identity.cell_of(to)
  Transform { operation, column: to_column - column, row: to_row - row }
}

// Returns the point's copies in the home cell, once each.
pub fn Pattern.orbit(self, point: Point) -> List<Point> {
  claim every image in result { result.count_of(image) == 1 }
  claim every operation in @operations { result.has(operation.image(point)) }
  claim every image in result {
    any operation in @operations { image == operation.image(point) }
  }

  var images = List<Point>()
  for operation in @operations { images.push_unique(operation.image(point)) }
  images
}
