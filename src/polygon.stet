// Convex polygons, which are checked and put in one standard form as they're made.

part proofs/footprint, proofs/interior, proofs/polygon

import ./meaning {
  Arrow, are_apart, are_in_line, crossing, crossings, holds, is_above, is_along_an_edge, is_close,
  is_in_angle_order, is_within, keeps_parts_apart, leftness_at, nth_corner, nth_step, overlaps,
  point_of, points_of, rounds_to, runs_against, runs_along, separates, side_at, side_seen, traces,
  winding,
}
import ./outline {
  OutOfRange, checked_point, checked_points, cleaned, cleaned_counterclockwise, corner_at,
  step_from,
}
import ./position { Denominator, Numerator, Position, Spot }
import ./proofs/angles { in_between, is_up_to, is_zero }
import ./proofs/loops
import ./proofs/rings
import ./ratio { is_less }
import ./region { Edge }
import ./vector {
  Coordinate, Point, Vector, between, cross, dot, has_smaller_angle, max_coordinate, opposite,
}

// A convex polygon that has some area. Its corners run counterclockwise from the lowest, or from
// the leftmost of those, so two polygons are equal exactly when they cover the same points.
pub type Polygon { pub readonly corners: List<Point> } where corners.size >= 3
  claim is_in_angle_order(@corners)

Polygon is Equal

pub type PolygonError = out_of_range(i128) | no_area | not_convex

PolygonError is Shown {
  fn text(self) -> Text {
    match self {
      :out_of_range(number) => "the coordinate {number} is further than {max_coordinate} from 0"
      :no_area => "the polygon has no area"
      :not_convex => "the polygon isn't convex"
    }
  }
}

// Makes a polygon from the (x, y) of each corner, in order around it in either direction. It's
// fine to give a corner twice in a row, to end on the first one, or to give points along an edge.
pub fn Polygon.new(outline: [(Int, Int)]) -> Polygon fails PolygonError {
  claim (fails :out_of_range(_)) == any pair in outline { point_of(pair) is none }
  claim if succeeds { traces(points_of(outline), result.corners) }

  points = checked_points(outline) catch error { fail :out_of_range(error.number) }
  corners = cleaned_counterclockwise(points) else fail :no_area
  if corners.size < 3 or not goes_around_once(corners) { fail :not_convex }
  Polygon { corners }
}

// Makes an upright rectangle from two opposite corners.
pub fn Polygon.rectangle(left: Int, bottom: Int, right: Int, top: Int) -> Polygon
    fails PolygonError {
  spec outline = [(left, bottom), (right, bottom), (right, top), (left, top)]
  claim if succeeds { traces(points_of(outline), result.corners) }

  Polygon([(left, bottom), (right, bottom), (right, top), (left, top)])
}

// Returns the polygon as it stands at a position, so that it can be an obstacle for the next shape.
// That's exact if the position is whole. Corners have to be whole, so along an axis where it isn't,
// the result covers the polygon at the whole numbers on both sides, and is 1 longer.
pub fn Polygon.footprint(self, at: Position) -> Polygon fails PolygonError {
  claim if succeeds { is_within([self], at, result, 0) }
  claim if succeeds { keeps_parts_apart(result, self, at) }
  claim if succeeds {
    every corner in result.corners { is_close(corner, @corners, at) }
  }

  var points = List<Point>()
  for x in floor_and_ceiling(at.x_numerator, at.denominator) {
    for y in floor_and_ceiling(at.y_numerator, at.denominator) {
      add_moved(edit points, @corners, x, y) catch error { fail :out_of_range(error.number) }
    }
  }

  proof rounding_surrounds(points, @corners, at)
  spec moved = points
  cover = hull_of(points)
  proof hull_covers(cover, moved, self, at)
  cover
}

// Returns the polygon that a ring goes around counterclockwise, if that's convex.
pub fn to_the_left_of(take ring: List<Point>) -> Polygon? {
  claim if result is some(polygon) { rings.wind_alike(polygon.corners, ring) }

  corners = try cleaned(ring)
  if corners.size < 3 or not goes_around_once(corners) { return none }
  Polygon { corners }
}

// Reflects a polygon through (0, 0), which makes its highest corner the lowest.
pub fn mirrored(polygon: Polygon) -> Polygon {
  claim every corner in polygon.corners { result.corners.has(opposite(corner)) }
  claim every corner in result.corners { polygon.corners.has(opposite(corner)) }

  corners = polygon.corners
  var highest: Size = 0
  while highest < corners.size and step_from(corners, highest).is_rising() { highest += 1 }

  var reflected = List<Point>()
  for count in 0..corners.size {
    invariant reflected.size == count
    invariant every at in 0..count { reflected[at] == opposite(nth_corner(corners, highest + at)) }

    reflected.push(opposite(corner_at(corners, highest + count)))
  }

  proof reflection_is_in_order(corners, highest, reflected)
  proof reflection_has_all(corners, highest, reflected)
  Polygon { corners: reflected }
}

fn floor_and_ceiling(numerator: Numerator, denominator: Denominator) -> [Numerator; 2] {
  claim result[0] * denominator <= numerator <= result[1] * denominator
  claim every whole in result { rounds_to(numerator, denominator, whole) }

  [numerator.floor_div(denominator), -(-numerator).floor_div(denominator)]
}

fn add_moved(edit points: List<Point>, corners: [Point], x: Numerator, y: Numerator)
    fails OutOfRange {
  claim if succeeds {
    every point: Point {
      points.has(point)
        == ((old points).has(point) or any corner in corners { is_moved(point, corner, x, y) })
    }
  }

  claim if succeeds { has_moved(points, corners, x, y) }

  for corner in corners { points.push(checked_point(x + corner.x, y + corner.y)) }
}

// Returns the smallest convex polygon that holds all the points.
pub fn hull_of(take points: List<Point>) -> Polygon fails PolygonError {
  claim if succeeds {
    every corner in result.corners { points.has(corner) }
  }

  claim if succeeds {
    every direction: Arrow { reaches_all(result.corners, direction, points) }
  }

  spec given = points
  points.sort_by(point => (point.x, point.y))
  chain = half_hull(points) + half_hull(points.reversed())

  // The lower half reaches furthest right if you face toward larger x, and otherwise the upper
  // does.
  prove every direction: Arrow { reaches_all(chain, direction, given) }

  outline = chain.map(point => (Int(point.x), Int(point.y)))
  prove points_of(outline) == chain
  hull = Polygon(outline)
  prove every direction: Arrow { reaches_all(hull.corners, direction, chain) } by {
    reaches_its_outline(hull.corners, direction, chain)
  }

  hull
}

// Returns the lower half of the convex hull of sorted points. Reversed, they give the upper half.
fn half_hull(points: [Point]) -> List<Point> {
  claim every point in result { points.has(point) }
  claim every direction: Arrow {
    if are_sorted_for(points, direction) { reaches_all(result, direction, points) }
  }

  var hull = List<Point>()
  for at, point in points {
    invariant every direction: Arrow {
      if are_sorted_for(points, direction) {
        are_sorted_for(hull, direction) and reaches_all(hull, direction, points[..at])
      }
    }

    while hull.size >= 2 {
      (before, last) = (hull[hull.size - 2], hull[hull.size - 1])
      if cross(between(before, last), between(last, point)) > 0 { break }
      proof can_drop_the_last(hull, point, points[..=at])
      _ = hull.pop()
    }

    hull.push(point)
  }

  hull
}

// Whether each edge has a larger angle than the last. Turning left at each corner isn't enough to
// be convex, since a star does that too.
fn goes_around_once(corners: [Point]) -> Bool {
  claim result == is_in_angle_order(corners)

  every at in 1..corners.size {
    has_smaller_angle(step_from(corners, at - 1), step_from(corners, at))
  }
}
