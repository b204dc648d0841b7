// What a placed polygon takes up, in whole coordinates.

part of polygon

// Returns the polygon as it stands at a position, so that it can be an obstacle for the next shape.
// That's exact if the position is whole. Corners have to be whole, so along an axis where it isn't,
// the result covers the polygon at the whole numbers on both sides, and is 1 longer.
pub fn Polygon.footprint(self, at: Position) -> Polygon fails PolygonError {
  claim if succeeds { is_within([self], at, result, :may_touch) }
  claim if succeeds { keeps_parts_apart(result, self, at) }
  claim if succeeds {
    every corner in result.corners { is_close(corner, @corners, at) }
  }

  var points = List<Point>()
  for x in floor_and_ceiling(at.x_numerator, at.denominator) {
    for y in floor_and_ceiling(at.y_numerator, at.denominator) {
      add_moved(edit points, @corners, x, y) catch error { fail :out_of_range(error.number) }
    }
  }

  proof rounding_surrounds(points, @corners, at)
  spec moved = points
  footprint = hull_of(points)
  proof hull_covers(footprint, moved, self, at)
  footprint
}

fn floor_and_ceiling(numerator: Numerator, denominator: Denominator) -> [Numerator; 2] {
  claim result[0] * denominator <= numerator <= result[1] * denominator
  claim every whole in result { rounds_to(numerator, denominator, whole) }

  [numerator.floor_div(denominator), -(-numerator).floor_div(denominator)]
}

fn add_moved(edit points: List<Point>, corners: [Point], x: Numerator, y: Numerator)
    fails OutOfRange {
  claim if succeeds {
    every point: Point {
      points.has(point)
        == ((old points).has(point) or any corner in corners { is_moved(point, corner, x, y) })
    }
  }

  claim if succeeds { has_moved(points, corners, x, y) }

  for corner in corners { points.push(checked_point(x + corner.x, y + corner.y)) }
}
