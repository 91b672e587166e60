// Why an outline that doesn't touch a polygon's is either all inside it or all outside.

part of plane

pub spec fn Region.outline_touches(self, a: Spot, b: Spot) -> Bool {
  any index in 0..@corners.size { segments_touch(@start(index), @corners[index], a, b) }
}

pub spec fn outlines_touch(a: Region, b: Region) -> Bool {
  any index in 0..a.corners.size { b.outline_touches(a.start(index), a.corners[index]) }
}

// Is 1 if a ray passes over the corner as its start moves from p up to q, and -1 if down to q.
spec fn swept(p: Spot, q: Spot, v: Spot) -> Int {
  if p.rise(v) > 0 >= q.rise(v) and turn(p, q, v) < 0 { return 1 }
  if q.rise(v) > 0 >= p.rise(v) and turn(p, q, v) > 0 { return -1 }
  0
}

// If the ray's start doesn't go through an edge, the ray only gains or loses it at its ends.
proof fn crossing_changes_at_ends(a: Spot, b: Spot, p: Spot, q: Spot) {
  require not segments_touch(a, b, p, q)
  claim crossing(a, b, q) - crossing(a, b, p) == swept(p, q, a) - swept(p, q, b)

  test_is_right(a, b, p, q)
  triangle(a, b, p)
  triangle(a, b, q)
  triangle(p, q, a)
  triangle(p, q, b)
  fan(a, b, p, q)
  fan(b, a, p, q)
}

// Around a whole outline, those changes cancel.
proof fn crossings_change_at_ends(region: Region, p: Spot, q: Spot, count: Int) {
  require 0 <= count <= region.corners.size, not region.outline_touches(p, q)
  decreases count
  claim region.crossings(q, count) - region.crossings(p, count)
    == swept(p, q, region.start(0)) - swept(p, q, region.start(count))

  if count > 0 {
    crossings_change_at_ends(region, p, q, count - 1)
    crossing_changes_at_ends(region.start(count - 1), region.corners[count - 1], p, q)
  }
}

proof fn clear_segment_stays(region: Region, p: Spot, q: Spot) {
  require not region.outline_touches(p, q)
  claim region.surrounds(p) == region.surrounds(q)

  crossings_change_at_ends(region, p, q, region.corners.size)
}

proof fn corners_stay(path: Region, region: Region, index: Int) {
  require not outlines_touch(path, region), 0 <= index < path.corners.size
  decreases index
  claim region.surrounds(path.corners[index]) == region.surrounds(path.corners[0])

  if index > 0 {
    corners_stay(path, region, index - 1)
    clear_segment_stays(region, path.start(index), path.corners[index])
  }
}

proof fn outline_stays(path: Region, region: Region, s: Spot) {
  require not outlines_touch(path, region), path.has_on_outline(s)
  claim region.covers(s) == region.surrounds(path.corners[0])

  prove every index in 0..path.corners.size {
    if s.is_between(path.start(index), path.corners[index]) {
      region.covers(s) == region.surrounds(path.corners[0])
    }
  } by {
    corners_stay(path, region, index)
    edge_stays(region, path.start(index), path.corners[index], s)
  }
}

proof fn edge_stays(region: Region, p: Spot, q: Spot, s: Spot) {
  require not region.outline_touches(p, q), s.is_between(p, q)
  claim region.covers(s) == region.surrounds(q)

  prove every index in 0..region.corners.size {
    not segments_touch(region.start(index), region.corners[index], s, q)
      and not s.is_between(region.start(index), region.corners[index])
  } by {
    part_stays_clear(region.start(index), region.corners[index], p, q, s)
  }

  clear_segment_stays(region, s, q)
}

proof fn part_stays_clear(a: Spot, b: Spot, p: Spot, q: Spot, s: Spot) {
  require not segments_touch(a, b, p, q), s.is_between(p, q)
  claim not segments_touch(a, b, s, q) and not s.is_between(a, b)

  prove every t: Spot {
    if t.is_between(s, q) { t.is_between(p, q) }
  } by {
    between_in_turn(p, q, s, t)
  }
}

proof fn between_in_turn(p: Spot, q: Spot, s: Spot, t: Spot) {
  require s.is_between(p, q), t.is_between(s, q)
  claim t.is_between(p, q)

  triangle(p, q, s)
  triangle(s, q, t)
  triangle(p, q, t)
  triangle(p, s, t)
  fan(q, p, s, t)
}
