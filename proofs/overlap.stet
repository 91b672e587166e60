// Why two regions overlap exactly when their outlines touch, or one surrounds the other's first
// corner.

part of plane

pub proof fn overlap_is_found(a: Region, b: Region) {
  claim a.overlaps(b)
    == (outlines_touch(a, b) or a.surrounds(b.corners[0]) or b.surrounds(a.corners[0]))

  corner_is_covered(a, 0)
  corner_is_covered(b, 0)
  if not (outlines_touch(a, b) or a.surrounds(b.corners[0]) or b.surrounds(a.corners[0])) {
    prove every s: Spot { not (a.covers(s) and b.covers(s)) } by {
      outsiders_share_nothing(a, b, s)
    }
  }
}

proof fn corner_is_covered(region: Region, index: Int) {
  require 0 <= index < region.corners.size
  claim region.covers(region.corners[index])
}

proof fn outsiders_share_nothing(a: Region, b: Region, s: Spot) {
  require not outlines_touch(a, b), not outlines_touch(b, a)
  require not a.surrounds(b.corners[0]), not b.surrounds(a.corners[0])
  claim not (a.covers(s) and b.covers(s))

  if a.has_on_outline(s) {
    outline_stays(a, b, s)
  } else if b.has_on_outline(s) {
    outline_stays(b, a, s)
  } else if a.surrounds(s) and b.surrounds(s) {
    // The ray from the spot comes to one of the outlines first, while it's still inside the other.
    spec on_a = first_hit(a, s, a.corners.size)
    spec on_b = first_hit(b, s, b.corners.size)
    if on_a is some(p) and on_b is some(q) {
      // But each outline is all outside the other region.
      outline_stays(a, b, p)
      outline_stays(b, a, q)
      if p.run(q) >= 0 { covered_up_to_hit(b, s, p, q) } else { covered_up_to_hit(a, s, q, p) }
    }
  }
}

// Whether `to` is on the ray that goes right from the spot.
spec fn Spot.looks_at(self, to: Spot) -> Bool { @rise(to) == 0 and @run(to) > 0 }

spec fn spans(a: Spot, b: Spot, s: Spot) -> Bool { (s.rise(a) > 0) != (s.rise(b) > 0) }

// Returns the spot of an edge that's level with s, if the edge spans that height.
spec fn hit(a: Spot, b: Spot, s: Spot) -> Spot {
  opaque
  if not spans(a, b, s) { return a }
  if s.rise(b) > 0 { mix(a, b, s.rise(b), -s.rise(a)) } else { mix(a, b, -s.rise(b), s.rise(a)) }
}

proof fn hit_is_level(a: Spot, b: Spot, s: Spot) {
  require spans(a, b, s)
  claim hit(a, b, s).is_between(a, b) and s.rise(hit(a, b, s)) == 0

  // The edge may go up or down.
  if s.rise(b) > 0 {
    mix_is_between(a, b, s.rise(b), -s.rise(a))
  } else {
    mix_is_between(a, b, -s.rise(b), s.rise(a))
  }
}

// An edge counts for those spots at one height that are to the left of it.
proof fn crossing_at_level(a: Spot, b: Spot, s: Spot, p: Spot) {
  require s.rise(p) == 0
  claim crossing(a, b, p)
    == if spans(a, b, s) and p.run(hit(a, b, s)) > 0 { sign(a.rise(b)) } else { 0 }
  claim if spans(a, b, s) and p.run(hit(a, b, s)) == 0 { p.is_between(a, b) }

  round_trip(s, p, a)
  round_trip(s, p, b)
  if spans(a, b, s) {
    spec h = hit(a, b, s)
    hit_is_level(a, b, s)
    round_trip(s, a, b)
    round_trip(s, p, h)
    round_trip(p, h, a)
    round_trip(p, h, b)
    turn_from(a, b, h, p)
  }
}

// Whether the ray from s reaches p no later than it crosses the edge, if it crosses it at all.
spec fn Region.is_behind(self, index: Int, s: Spot, p: Spot) -> Bool {
  require 0 <= index < @corners.size

  crossing(@start(index), @corners[index], s) == 0
    or p.run(hit(@start(index), @corners[index], s)) >= 0
}

// Returns the first place where the ray from s crosses one of the first `count` edges.
spec fn first_hit(region: Region, s: Spot, count: Int) -> Spot? {
  require 0 <= count <= region.corners.size
  claim if result is none {
    region.crossings(s, count) == 0
      and every index in 0..count { crossing(region.start(index), region.corners[index], s) == 0 }
  }

  claim if result is some(p) {
    s.looks_at(p)
      and region.has_on_outline(p)
      and every index in 0..count { region.is_behind(index, s, p) }
  }

  if count == 0 { return none }
  earlier = first_hit(region, s, count - 1)
  (a, b) = (region.start(count - 1), region.corners[count - 1])
  if crossing(a, b, s) == 0 { return earlier }

  h = hit(a, b, s)
  proof ends_are_between(s, h)
  proof no_way(s)
  proof no_way(h)
  proof hit_is_level(a, b, s)
  proof crossing_at_level(a, b, s, s)
  p = earlier else return h
  if p.run(h) >= 0 { return p }
  prove every index in 0..count - 1 { region.is_behind(index, s, h) } by {
    round_trip(h, p, hit(region.start(index), region.corners[index], s))
  }

  h
}

proof fn no_way(s: Spot) { claim s.run(s) == 0 and s.rise(s) == 0 }

proof fn covered_up_to_hit(region: Region, s: Spot, p: Spot, first: Spot) {
  require region.surrounds(s), s.looks_at(p), p.run(first) >= 0
  require every index in 0..region.corners.size { region.is_behind(index, s, first) }
  claim region.covers(p)

  if not region.has_on_outline(p) {
    crossings_up_to_hit(region, s, p, first, region.corners.size)
  }
}

proof fn crossings_up_to_hit(region: Region, s: Spot, p: Spot, first: Spot, count: Int) {
  require 0 <= count <= region.corners.size,
    s.looks_at(p),
    p.run(first) >= 0,
    not region.has_on_outline(p)
  require every index in 0..region.corners.size { region.is_behind(index, s, first) }
  decreases count
  claim region.crossings(p, count) == region.crossings(s, count)

  if count > 0 {
    crossings_up_to_hit(region, s, p, first, count - 1)
    crossing_up_to_hit(region.start(count - 1), region.corners[count - 1], s, p, first)
  }
}

proof fn crossing_up_to_hit(a: Spot, b: Spot, s: Spot, p: Spot, first: Spot) {
  require s.looks_at(p), p.run(first) >= 0, not p.is_between(a, b)
  require crossing(a, b, s) == 0 or first.run(hit(a, b, s)) >= 0
  claim crossing(a, b, p) == crossing(a, b, s)

  crossing_at_level(a, b, s, s)
  crossing_at_level(a, b, s, p)
  round_trip(s, p, hit(a, b, s))
  round_trip(p, first, hit(a, b, s))
}
