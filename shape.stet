// Dots, strokes and filled polygons. A motif is a shape, and so is a window.

import ./geometry { segments_meet, winds_around }
import ./plane { Region, motion_of, overlap_is_found, spot }
import ./point { Point }
import ./problem { Problem }
import ./transform { Transform }

// A shape includes its edges and its ends, and its lines have no width.
pub type Shape { pub readonly points: List<Point>, pub readonly is_filled: Bool }
  where points.size > 0

pub Shape is Equal

// All the places that the shape covers.
pub spec fn Shape.region(self) -> Region {
  Region { corners: @points.map(spot), is_filled: @is_filled }
}

pub fn Shape.dot(point: Point) -> Shape { Shape { points: [point], is_filled: false } }

// Returns the straight lines from each point to the next.
pub fn Shape.stroke(points: [Point]) -> Shape fails Problem {
  claim if points.is_empty() {
    fails :empty_shape
  } else {
    succeeds and result.points == points and not result.is_filled
  }

  if points.is_empty() { fail Problem.empty_shape }
  Shape { points: copy points, is_filled: false }
}

// Returns a closed outline and all that it winds around, as SVG's nonzero rule fills it.
pub fn Shape.polygon(corners: [Point]) -> Shape fails Problem {
  claim if corners.is_empty() {
    fails :empty_shape
  } else {
    succeeds and result.points == corners and result.is_filled
  }

  if corners.is_empty() { fail Problem.empty_shape }
  Shape { points: copy corners, is_filled: true }
}

// Returns the polygon that's parallel to the cell, from (x0, y0) / over to (x1, y1) / over.
pub fn Shape.box(x0: Int, y0: Int, x1: Int, y1: Int, over: Int = 1) -> Shape fails Problem {
  Shape.polygon([
    Point(x0, y0, over),
    Point(x1, y0, over),
    Point(x1, y1, over),
    Point(x0, y1, over),
  ])
}

pub fn Shape.moved(self, transform: Transform) -> Shape fails Problem {
  claim succeeds == every point in @points { transform.keeps_in_range(point) }
  claim if succeeds { result.region() == @region().moved(motion_of(transform)) }

  Shape { points: @points.map(point => transform.apply(point)), is_filled: @is_filled }
}

// Whether the two shapes share a point.
pub fn Shape.meets(self, other: Shape) -> Bool {
  claim result == @region().overlaps(other.region())

  proof overlap_is_found(@region(), other.region())

  // If no edges meet, then each shape is either all inside the other or all outside it.
  if @surrounds(other.points[0]) { return true }
  for index in 0..@points.size {
    (from, to) = @edge(index)
    if other.has_edge_meeting(from, to) { return true }
  }

  other.surrounds(@points[0])
}

fn Shape.surrounds(self, point: Point) -> Bool { @is_filled and winds_around(@points, point) }

fn Shape.has_edge_meeting(self, from: Point, to: Point) -> Bool {
  claim result == @region().outline_touches(spot(from), spot(to))

  @points.size.any_below(index => {
    (start, end) = @edge(index)
    segments_meet(start, end, from, to)
  })
}

// Returns the edge that ends at a point. A stroke's first has no length, so a dot has an edge too.
fn Shape.edge(self, index: Int) -> (Point, Point) {
  require 0 <= index < @points.size
  claim spot(result.0) == @region().start(index) and spot(result.1) == @region().corners[index]

  before = if index > 0 { index - 1 } else if @is_filled { @points.size - 1 } else { 0 }
  (@points[before], @points[index])
}
