// Listing the copies of a motif that reach a window.

part of pattern

// One copy, which is `motif.moved(transform)`.
pub data MotifCopy { transform: Transform, handedness: Handedness }

// Returns the copies of the motif that share a point with the window. Where several symmetries put
// each of the motif's points in the same place, only one is listed, which is unmirrored if any is.
//
// At most, it tries each operation in each cell where the bounds of the motif and the window could
// overlap. If that would be more than `max_tries` tries, it fails before it makes any.
pub fn Pattern.copies(self, motif: Shape, window: Shape, max_tries: Size? = none) -> List<MotifCopy>
    fails Problem {
  claim if succeeds {
    every listed in result {
      @has(listed.transform) and listed.handedness == listed.transform.handedness()
    }
  }

  claim if succeeds { are_distinct(result, motif) }

  // Every copy that reaches the window is listed, and no other.
  claim if succeeds {
    every listed in result { reaches(motion_of(listed.transform), motif, window) }
  }

  claim if succeeds {
    every motion: Motion {
      if @operations.has(motion.operation) and reaches(motion, motif, window) {
        lists(result, motion, motif)
      }
    }
  }

  // At ordinary sizes, only `max_tries` can make it fail.
  claim if max_tries is none and is_ordinary(motif) and is_ordinary(window) { succeeds }

  operations = @distinct_operations(motif)
  if max_tries is some(limit) and count_tries(operations, motif, window) > limit {
    fail Problem.too_many_tries(limit)
  }

  search = Search(motif, window)
  var copies = List<MotifCopy>()
  for index, operation in operations {
    invariant every listed in copies { operations[..index].has(listed.transform.operation) }
    invariant every done in operations[..index] { has_all_by(copies, done, motif, window) }

    more = search.copies_by(operation)
    prove every later in more {
      every earlier in copies { not are_alike(later.transform, earlier.transform, motif) }
    } by {
      alike_only_if_merged(later.transform, earlier.transform, motif)
    }

    copies.append(more)
  }

  prove every motion: Motion {
    if @operations.has(motion.operation) and reaches(motion, motif, window) {
      lists(copies, motion, motif)
    }
  } by {
    if operations.first_where(each => stands_for(each, motion.operation, motif)) is some(kept) {
      prove reaches(stand_in(kept, motion, motif), motif, window)
      merged_copy_is_listed(copies, kept, motion, motif)
    }
  }

  copies
}

// Whether each point has a denominator of at most a billion, and is within a hundred million cells
// of the origin each way.
pub spec fn is_ordinary(shape: Shape) -> Bool {
  every point in shape.points { is_ordinary_point(point) }
}

spec fn is_ordinary_point(point: Point) -> Bool {
  limit = ordinary_reach * point.denominator()
  point.denominator() <= 1_000_000_000 and -limit <= point.x <= limit and -limit <= point.y <= limit
}

// Whether the moved motif shares a point with the window.
pub spec fn reaches(motion: Motion, motif: Shape, window: Shape) -> Bool {
  opaque
  window.region().overlaps(motif.region().moved(motion))
}

// Whether the spot is on some copy of the motif, anywhere in the plane.
pub spec fn Pattern.inks(self, motif: Shape, s: Spot) -> Bool {
  opaque
  any motion: Motion {
    @operations.has(motion.operation) and is_on_copy(s, motion, motif)
  }
}

pub spec fn is_on_copy(s: Spot, motion: Motion, motif: Shape) -> Bool {
  opaque
  motif.region().moved(motion).covers(s)
}

// Whether one of the copies puts each of the motif's points where the motion does, and is
// unmirrored if the motion is.
pub spec fn lists(copies: [MotifCopy], motion: Motion, motif: Shape) -> Bool {
  any listed in copies {
    motif.region().moved(motion_of(listed.transform)) == motif.region().moved(motion)
      and if motion.operation.handedness() == :same { listed.transform.handedness() == :same }
  }
}

// Whether no two of the copies put every point of the motif in the same place.
pub spec fn are_distinct(copies: [MotifCopy], motif: Shape) -> Bool {
  every i in 0..copies.size {
    every j in 0..i {
      not are_alike(copies[i].transform, copies[j].transform, motif)
    }
  }
}

pub spec fn are_alike(a: Transform, b: Transform, motif: Shape) -> Bool {
  every point in motif.points {
    a.exact_x(point) == b.exact_x(point) and a.exact_y(point) == b.exact_y(point)
  }
}
