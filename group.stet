// The seventeen wallpaper groups, and the operations that each one generates.

import ./transform { Metric, Operation, identity, inverse_keeps, product_keeps }

// The kind of cell that a group needs.
pub type Lattice = oblique | rectangular | rhombic | square | hexagonal

pub table Group | lattice: Lattice {
  p1            | :oblique
  p2            | :oblique
  pm            | :rectangular
  pg            | :rectangular
  cm            | :rhombic
  pmm           | :rectangular
  pmg           | :rectangular
  pgg           | :rectangular
  cmm           | :rhombic
  p4            | :square
  p4m           | :square
  p4g           | :square
  p3            | :hexagonal
  p3m1          | :hexagonal
  p31m          | :hexagonal
  p6            | :hexagonal
  p6m           | :hexagonal
}

// The largest group, p6m, has this many operations.
pub const max_operations = 12

const half_turn = Operation { xx: -1, yy: -1 }
const quarter_turn = Operation { xy: -1, yx: 1 }
const third_turn = Operation { xy: -1, yx: 1, yy: -1 }  // For a cell of 120 degrees.
const mirror = Operation { xx: -1, yy: 1 }
const diagonal_mirror = Operation { xy: 1, yx: 1 }
const cross_mirror = Operation { xy: -1, yx: -1 }
const shifted_mirror = Operation { xx: -1, yy: 1, halves_x: 1 }
const glide = Operation { xx: -1, yy: 1, halves_y: 1 }
const shifted_glide = Operation { xx: -1, yy: 1, halves_x: 1, halves_y: 1 }

// The origins and axes are those of the International Tables for Crystallography, except that cm
// and cmm are on their rhombic cell.
internal fn Group.generators(self) -> List<Operation> {
  match self {
    :p1 => []
    :p2 => [half_turn]
    :pm => [mirror]
    :pg => [glide]
    :cm => [diagonal_mirror]
    :pmm => [half_turn, mirror]
    :pmg => [half_turn, shifted_mirror]
    :pgg => [half_turn, shifted_glide]
    :cmm => [half_turn, diagonal_mirror]
    :p4 => [quarter_turn]
    :p4m => [quarter_turn, mirror]
    :p4g => [quarter_turn, shifted_glide]
    :p3 => [third_turn]
    :p3m1 => [third_turn, cross_mirror]
    :p31m => [third_turn, diagonal_mirror]
    :p6 => [third_turn, half_turn]
    :p6m => [third_turn, half_turn, diagonal_mirror]
  }
}

// Whether the list has the identity, and the inverses and products of all that's in it.
pub spec fn is_group(operations: [Operation]) -> Bool {
  operations.has(identity)
    and (every a in operations { operations.has(a.inverse()) })
    and every a in operations {
      every b in operations { a.then(b) is some(product) and operations.has(product) }
    }
}

pub spec fn has_mirrored_last(operations: [Operation]) -> Bool {
  every i in 0..operations.size {
    every j in 0..i {
      if operations[i].handedness() == :same { operations[j].handedness() == :same }
    }
  }
}

pub spec fn all_keep(operations: [Operation], metric: Metric) -> Bool {
  every operation in operations { operation.keeps(metric) }
}

// Returns all that the generators make. The identity is first, and the mirrored operations are
// last.
internal fn generate(generators: [Operation]) -> List<Operation> {
  require generators.size < max_operations
  claim result.size <= max_operations
  claim is_group(result)
  claim has_mirrored_last(result)
  claim every metric: Metric {
    if all_keep(generators, metric) { all_keep(result, metric) }
  }

  var operations: List<Operation> = [identity]
  operations.extend(generators)
  while missing_from(operations) is some(operation) {
    invariant operations.has(identity)
    invariant every metric: Metric {
      if all_keep(generators, metric) { all_keep(operations, metric) }
    }

    decreases max_operations - operations.size

    if operations.size >= max_operations { panic("the generators make a wallpaper group") }
    operations.push(operation)
  }

  operations.sorted_by(operation => operation.handedness() == :mirrored)
}

// Returns an inverse or a product that the list lacks.
fn missing_from(operations: [Operation]) -> Operation? {
  claim if result is none and operations.has(identity) { is_group(operations) }
  claim if result is some(missing) {
    every metric: Metric {
      if all_keep(operations, metric) { missing.keeps(metric) }
    }
  }

  for a in operations {
    prove every metric: Metric {
      if a.keeps(metric) { a.inverse().keeps(metric) }
    } by {
      inverse_keeps(a, metric)
    }

    if not operations.has(a.inverse()) { return a.inverse() }
    for b in operations {
      product = a.then(b) else panic("the generators suit one kind of cell")
      prove every metric: Metric {
        if a.keeps(metric) and b.keeps(metric) { product.keeps(metric) }
      } by {
        product_keeps(a, b, product, metric)
      }

      if not operations.has(product) { return product }
    }
  }

  none
}
