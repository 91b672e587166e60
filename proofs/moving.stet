// Why moving two regions together doesn't change whether they overlap.

part of plane

pub proof fn overlap_is_kept(a: Region, b: Region, motion: Motion) {
  require a.overlaps(b)
  claim a.moved(motion).overlaps(b.moved(motion))

  prove every s: Spot {
    if a.covers(s) and b.covers(s) { a.moved(motion).overlaps(b.moved(motion)) }
  } by {
    // The shared spot moves along with both.
    cover_is_kept(a, s, motion)
    cover_is_kept(b, s, motion)
  }
}

pub proof fn cover_is_kept(region: Region, s: Spot, motion: Motion) {
  require region.covers(s)
  claim region.moved(motion).covers(s.moved(motion))

  spec moved = region.moved(motion)
  if region.has_on_outline(s) {
    prove every index in 0..region.corners.size {
      if s.is_between(region.start(index), region.corners[index]) {
        moved.has_on_outline(s.moved(motion))
      }
    } by {
      between_is_kept(region.start(index), region.corners[index], s, motion)
    }
  } else {
    crossings_are_kept(region, s, motion, region.corners.size)
  }
}

// An operation is called mirrored exactly when it swaps left turns with right ones.
pub proof fn turn_is_kept(a: Spot, b: Spot, c: Spot, motion: Motion) {
  claim turn(a.moved(motion), b.moved(motion), c.moved(motion))
    == if motion.operation.handedness() == :same { turn(a, b, c) } else { -turn(a, b, c) }
}

proof fn direction_is_turned(a: Spot, b: Spot, motion: Motion) {
  spec o = motion.operation

  claim a.moved(motion).run(b.moved(motion)) == o.xx * a.run(b) + o.xy * a.rise(b)
  claim a.moved(motion).rise(b.moved(motion)) == o.yx * a.run(b) + o.yy * a.rise(b)
}

proof fn between_is_kept(a: Spot, b: Spot, s: Spot, motion: Motion) {
  require s.is_between(a, b)
  claim s.moved(motion).is_between(a.moved(motion), b.moved(motion))

  turn_is_kept(a, b, s, motion)
  direction_is_turned(s, a, motion)
  direction_is_turned(s, b, motion)
  between_straddles(s, a, b, motion.operation.xx, motion.operation.xy)
  between_straddles(s, a, b, motion.operation.yx, motion.operation.yy)
}

// Counting crossings after a motion is like counting them along another ray before it. This is 1
// for the corners in the wedge from the usual ray round to that one, give or take a constant.
spec fn wedge(s: Spot, v: Spot, motion: Motion) -> Int {
  o = motion.operation
  is_up = s.rise(v) > 0
  is_past = (s.moved(motion).rise(v.moved(motion)) > 0) == (o.handedness() == :same)
  other_rise = if o.handedness() == :same { -o.yx } else { o.yx }
  if other_rise > 0 {
    return if is_up and not is_past { 1 } else { 0 }
  }

  if other_rise < 0 {
    return if is_up or not is_past { 1 } else { 0 }
  }

  // Both rays are level.
  is_level = s.rise(v) == 0
  if o.xx > 0 {
    return if o.yy < 0 and is_level and s.run(v) > 0 { -1 } else { 0 }
  }

  if is_up or (o.yy < 0 and is_level and s.run(v) < 0) { 1 } else { 0 }
}

proof fn crossing_is_kept(a: Spot, b: Spot, s: Spot, motion: Motion) {
  spec after = crossing(a.moved(motion), b.moved(motion), s.moved(motion))

  require not s.is_between(a, b)

  claim crossing(a, b, s) - (if motion.operation.handedness() == :same { after } else { -after })
    == wedge(s, b, motion) - wedge(s, a, motion)

  spec o = motion.operation
  spec rise_a = s.moved(motion).rise(a.moved(motion))
  spec rise_b = s.moved(motion).rise(b.moved(motion))
  turn_is_kept(a, b, s, motion)
  direction_is_turned(s, a, motion)
  direction_is_turned(s, b, motion)
  triangle(s, a, b)
  turn_is_cross_product(s, a, b)
  signs_multiply(s.half, turn(s, a, b))
  products_cancel(rise_a, s.rise(b), rise_b, -s.rise(a), -o.yx, s.half * turn(s, a, b))
  products_cancel(rise_a, s.run(b), rise_b, -s.run(a), o.yy, s.half * turn(s, a, b))
}

proof fn crossings_are_kept(region: Region, s: Spot, motion: Motion, count: Int) {
  require 0 <= count <= region.corners.size, not region.has_on_outline(s)
  decreases count

  spec after = region.moved(motion).crossings(s.moved(motion), count)
  claim region.crossings(s, count)
      - (if motion.operation.handedness() == :same { after } else { -after })
    == wedge(s, region.start(count), motion) - wedge(s, region.start(0), motion)

  if count > 0 {
    crossings_are_kept(region, s, motion, count - 1)
    crossing_is_kept(region.start(count - 1), region.corners[count - 1], s, motion)
    prove region.moved(motion).corners[count - 1] == region.corners[count - 1].moved(motion)
  }
}

// So the window can be moved back, in place of moving the motif.
pub proof fn overlap_is_seen_from_motif(
  window: Region,
  motif: Region,
  transform: Transform,
  back: Transform,
) {
  require back.undoes(transform), transform.undoes(back)
  claim window.moved(motion_of(back)).overlaps(motif)
    == window.overlaps(motif.moved(motion_of(transform)))

  // Moving both forward brings the window home, and moving both back brings the motif home.
  region_comes_back(window, back, transform)
  region_comes_back(motif, transform, back)
  if window.moved(motion_of(back)).overlaps(motif) {
    overlap_is_kept(window.moved(motion_of(back)), motif, motion_of(transform))
  } else if window.overlaps(motif.moved(motion_of(transform))) {
    overlap_is_kept(window, motif.moved(motion_of(transform)), motion_of(back))
  }
}

proof fn region_comes_back(region: Region, transform: Transform, back: Transform) {
  require back.undoes(transform)
  claim region.moved(motion_of(transform)).moved(motion_of(back)) == region

  prove every s in region.corners { s.moved(motion_of(transform)).moved(motion_of(back)) == s } by {
    spot_comes_back(s, transform, back)
  }
}

proof fn spot_comes_back(s: Spot, transform: Transform, back: Transform) {
  require back.undoes(transform)
  claim s.moved(motion_of(transform)).moved(motion_of(back)) == s
}
