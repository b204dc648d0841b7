// Convex hulls.

part proofs/hull

import ./meaning { Arrow, are_in_line, is_along_an_edge, nth_corner, points_of, runs_along, traces }
import ./polygon { Polygon, PolygonError }
import ./vector { Point, between, cross }

// Returns the smallest convex polygon that holds all the points.
pub fn hull_of(take points: List<Point>) -> Polygon fails PolygonError {
  claim if succeeds {
    every corner in result.corners { points.has(corner) }
  }

  claim if succeeds {
    every direction: Arrow { reaches_all(result.corners, direction, points) }
  }

  spec given = points
  points.sort_by(point => (point.x, point.y))
  chain = half_hull(points) + half_hull(points.reversed())

  // The lower half reaches furthest right if you face toward larger x, and otherwise the upper
  // does.
  prove every direction: Arrow { reaches_all(chain, direction, given) }

  outline = chain.map(point => (Int(point.x), Int(point.y)))
  prove points_of(outline) == chain
  hull = Polygon(outline)
  prove every direction: Arrow { reaches_all(hull.corners, direction, chain) } by {
    reaches_its_outline(hull.corners, direction, chain)
  }

  hull
}

// Returns the lower half of the convex hull of sorted points. Reversed, they give the upper half.
fn half_hull(points: [Point]) -> List<Point> {
  claim every point in result { points.has(point) }
  claim every direction: Arrow {
    if are_sorted_for(points, direction) { reaches_all(result, direction, points) }
  }

  var hull = List<Point>()
  for at, point in points {
    invariant every direction: Arrow {
      if are_sorted_for(points, direction) {
        are_sorted_for(hull, direction) and reaches_all(hull, direction, points[..at])
      }
    }

    while hull.size >= 2 {
      (before, last) = (hull[hull.size - 2], hull[hull.size - 1])
      if cross(between(before, last), between(last, point)) > 0 { break }
      proof can_drop_the_last(hull, point, points[..=at])
      _ = hull.pop()
    }

    hull.push(point)
  }

  hull
}
