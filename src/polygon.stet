// Convex polygons, which are checked and put in one standard form as they're made.

part footprint, proofs/footprint, proofs/interior, proofs/polygon

import ./clearance { Clearance }
import ./hull { height, hull_of, reaches_all }
import ./meaning {
  Arrow, are_apart, crossing, crossings, holds, is_above, is_close, is_in_angle_order, is_within,
  keeps_parts_apart, least_side, leftness_at, nth_corner, nth_step, overlaps, point_of, points_of,
  rounds_to, separates, side_at, side_seen, traces, winding,
}
import ./outline {
  OutOfRange, checked_point, checked_points, cleaned, cleaned_counterclockwise, corner_at,
  step_from,
}
import ./position { Denominator, Numerator, Position, Spot }
import ./proofs/angles { in_between, is_up_to, is_zero }
import ./proofs/loops
import ./proofs/rings
import ./ratio { is_less }
import ./region { Edge }
import ./vector { Point, Vector, between, cross, has_smaller_angle, max_coordinate, opposite }

// A convex polygon that has some area. Its corners run counterclockwise from the lowest, or from
// the leftmost of those, so two polygons are equal exactly when they cover the same points.
pub type Polygon { pub readonly corners: List<Point> } where corners.size >= 3
  claim is_in_angle_order(@corners)

Polygon is Equal

pub type PolygonError = out_of_range(i128) | no_area | not_convex

PolygonError is Shown {
  fn text(self) -> Text {
    match self {
      :out_of_range(number) => "the coordinate {number} is further than {max_coordinate} from 0"
      :no_area => "the polygon has no area"
      :not_convex => "the polygon isn't convex"
    }
  }
}

// Makes a polygon from the (x, y) of each corner, in order around it in either direction. It's
// fine to give a corner twice in a row, to end on the first one, or to give points along an edge.
pub fn Polygon.new(outline: [(Int, Int)]) -> Polygon fails PolygonError {
  claim (fails :out_of_range(_)) == any pair in outline { point_of(pair) is none }
  claim if succeeds { traces(points_of(outline), result.corners) }

  points = checked_points(outline) catch error { fail :out_of_range(error.number) }
  corners = cleaned_counterclockwise(points) else fail :no_area
  if corners.size < 3 or not goes_around_once(corners) { fail :not_convex }
  Polygon { corners }
}

// Makes an upright rectangle from two opposite corners.
pub fn Polygon.rectangle(left: Int, bottom: Int, right: Int, top: Int) -> Polygon
    fails PolygonError {
  spec outline = [(left, bottom), (right, bottom), (right, top), (left, top)]
  claim if succeeds { traces(points_of(outline), result.corners) }

  Polygon([(left, bottom), (right, bottom), (right, top), (left, top)])
}

// Returns the polygon that a ring goes around counterclockwise, if that's convex.
pub fn to_the_left_of(take ring: List<Point>) -> Polygon? {
  claim if result is some(polygon) { rings.wind_alike(polygon.corners, ring) }

  corners = try cleaned(ring)
  if corners.size < 3 or not goes_around_once(corners) { return none }
  Polygon { corners }
}

// Reflects a polygon through (0, 0), which makes its highest corner the lowest.
pub fn mirrored(polygon: Polygon) -> Polygon {
  claim every corner in polygon.corners { result.corners.has(opposite(corner)) }
  claim every corner in result.corners { polygon.corners.has(opposite(corner)) }

  corners = polygon.corners
  var highest: Size = 0
  while highest < corners.size and step_from(corners, highest).is_rising() { highest += 1 }

  var reflected = List<Point>()
  for count in 0..corners.size {
    invariant reflected.size == count
    invariant every at in 0..count { reflected[at] == opposite(nth_corner(corners, highest + at)) }

    reflected.push(opposite(corner_at(corners, highest + count)))
  }

  proof reflection_is_in_order(corners, highest, reflected)
  proof reflection_has_all(corners, highest, reflected)
  Polygon { corners: reflected }
}

// Whether each edge has a larger angle than the last. Turning left at each corner isn't enough to
// be convex, since a star does that too.
fn goes_around_once(corners: [Point]) -> Bool {
  claim result == is_in_angle_order(corners)

  every at in 1..corners.size {
    has_smaller_angle(step_from(corners, at - 1), step_from(corners, at))
  }
}
