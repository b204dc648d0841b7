// Upright bounding boxes.

part proofs/bounds

import ./clearance { Clearance }
import ./meaning { Arrow, can_separate, separates }
import ./polygon { Polygon }
import ./position { Position, Spot }
import ./proofs/loops { is_loop, strictly_surrounds }
import ./ratio { Ratio }
import ./region { Edge, Region }
import ./vector { Offset, Point, Vector }

pub data Bounds { left: Offset, bottom: Offset, right: Offset, top: Offset }

pub fn around(point: Vector) -> Bounds {
  Bounds { left: point.x, bottom: point.y, right: point.x, top: point.y }
}

pub fn around_edge(edge: Edge) -> Bounds { around(edge.start).union(around(edge.end())) }

pub fn around_polygon(polygon: Polygon) -> Bounds {
  claim result.holds_all(polygon.corners)

  var bounds = around_point(polygon.corners[0])
  for corner in polygon.corners { bounds = bounds.union(around_point(corner)) }
  bounds
}

pub fn around_region(region: Region) -> Bounds {
  proved require is_loop(region.edges)
  claim every spot: Spot {
    if region.has_inside(spot) { result.has_inside(spot) }
  } by {
    has_the_inside(result, region.edges, spot)
  }

  var bounds = around(region.edges[0].start)
  for edge in region.edges { bounds = bounds.union(around(edge.start)) }
  bounds
}

fn around_point(point: Point) -> Bounds { around(Vector { x: point.x, y: point.y }) }

pub fn Bounds.union(self, other: Bounds) -> Bounds {
  Bounds {
    left: min(@left, other.left),
    bottom: min(@bottom, other.bottom),
    right: max(@right, other.right),
    top: max(@top, other.top),
  }
}

// Whether anything in `other` is strictly inside these bounds.
pub fn Bounds.is_entered_by(self, other: Bounds) -> Bool {
  other.left < @right and @left < other.right and other.bottom < @top and @bottom < other.top
}

// Whether the moving box is clear of the fixed one at a position.
pub fn boxes_are_apart(moving: Bounds, at: Position, fixed: Bounds, clearance: Clearance) -> Bool {
  least_gap = if clearance == :needs_gap { 1 } else { 0 }
  scale = i128(at.denominator)
  scale * (fixed.left - moving.right) - at.x_numerator >= least_gap
    or at.x_numerator - scale * (fixed.right - moving.left) >= least_gap
    or scale * (fixed.bottom - moving.top) - at.y_numerator >= least_gap
    or at.y_numerator - scale * (fixed.top - moving.bottom) >= least_gap
}

// Measures how far apart the centers of the two boxes are then, in a unit that only depends on the
// position.
pub fn off_center(moving: Bounds, at: Position, fixed: Bounds) -> i128 {
  across = fixed.left + fixed.right - moving.left - moving.right
  up = fixed.bottom + fixed.top - moving.bottom - moving.top
  (i128(at.denominator) * across - 2 * at.x_numerator).abs()
    + (i128(at.denominator) * up - 2 * at.y_numerator).abs()
}

// How much these bounds would have to stretch, and then how large they'd be.
pub fn Bounds.cost_to_enclose(self, other: Bounds) -> (Int, Int) {
  span = @union(other).span()
  (span - @span(), span)
}

pub fn Bounds.span(self) -> Int { (@right - @left) + (@top - @bottom) }

pub fn Bounds.center(self) -> Vector { Vector { x: (@left + @right) / 2, y: (@bottom + @top) / 2 } }

pub spec fn encloses(outer: Bounds, inner: Bounds) -> Bool {
  outer.left <= inner.left
    and inner.right <= outer.right
    and outer.bottom <= inner.bottom
    and inner.top <= outer.top
}

pub spec fn Bounds.includes(self, spot: Spot) -> Bool {
  @left * spot.scale <= spot.x <= @right * spot.scale
    and @bottom * spot.scale <= spot.y <= @top * spot.scale
}

pub spec fn Bounds.has_inside(self, spot: Spot) -> Bool {
  @left * spot.scale < spot.x < @right * spot.scale
    and @bottom * spot.scale < spot.y < @top * spot.scale
}

pub spec fn Bounds.holds_all(self, points: [Point]) -> Bool {
  every point in points { @left <= point.x <= @right and @bottom <= point.y <= @top }
}
