// Why a footprint covers the polygon that it's for. Whichever way you face, some corner of it is at
// least as far to your right as any of the polygon's.

part of polygon

spec fn is_moved(point: Point, corner: Point, x: Int, y: Int) -> Bool {
  point.x == corner.x + x and point.y == corner.y + y
}

spec fn has_moved(points: [Point], corners: [Point], x: Int, y: Int) -> Bool {
  every corner in corners {
    any point in points { is_moved(point, corner, x, y) }
  }
}

// Whichever way you face from a moved corner, the points aren't all strictly to your left.
spec fn surround(points: [Point], corners: [Point], at: Position) -> Bool {
  every direction: Arrow {
    every corner in corners {
      any point in points { side_seen(direction, corner, at, point) <= 0 }
    }
  }
}

proof fn is_to_the_right(direction: Arrow, corner: Point, at: Position, x: Int, y: Int) {
  require if direction.y >= 0 {
    x * at.denominator >= at.x_numerator
  } else {
    x * at.denominator <= at.x_numerator
  }

  require if direction.x >= 0 {
    y * at.denominator <= at.y_numerator
  } else {
    y * at.denominator >= at.y_numerator
  }

  claim every point: Point {
    if is_moved(point, corner, x, y) { side_seen(direction, corner, at, point) <= 0 }
  }
}

// One of the four ways to round a position moves it to the right, or not at all.
proof fn rounding_surrounds(points: [Point], corners: [Point], at: Position) {
  spec xs = floor_and_ceiling(at.x_numerator, at.denominator)
  spec ys = floor_and_ceiling(at.y_numerator, at.denominator)

  require every x in xs {
    every y in ys { has_moved(points, corners, x, y) }
  }

  claim every direction: Arrow {
    every corner in corners {
      any point in points { side_seen(direction, corner, at, point) <= 0 }
    }
  } by {
    x = if direction.y >= 0 { xs[1] } else { xs[0] }
    y = if direction.x >= 0 { ys[0] } else { ys[1] }
    is_to_the_right(direction, corner, at, x, y)
  }
}

proof fn hull_covers(footprint: Polygon, points: [Point], polygon: Polygon, at: Position) {
  require surround(points, polygon.corners, at)
  require every direction: Arrow { reaches_all(footprint.corners, direction, points) }
  claim is_within([polygon], at, footprint, :may_touch)
    and keeps_parts_apart(footprint, polygon, at)

  prove every direction: Arrow {
    every corner in polygon.corners {
      any fixed in footprint.corners { side_seen(direction, corner, at, fixed) <= 0 }
    }
  }

  prove every index in 0..footprint.corners.size {
    meaning.keeps_left(
      [polygon],
      at,
      footprint.corners[index],
      nth_step(footprint.corners, index),
      :may_touch,
    )
  } by {
    edge_keeps_it_left(footprint, index, polygon, at)
  }

  prove every next: Polygon {
    every next_at: Position {
      overlaps(next, next_at, footprint) or are_apart(polygon, at, next, next_at)
    }
  } by {
    footprint_keeps_apart(footprint, polygon, at, next, next_at)
  }
}

proof fn edge_keeps_it_left(footprint: Polygon, index: Int, polygon: Polygon, at: Position) {
  require surround(footprint.corners, polygon.corners, at), 0 <= index < footprint.corners.size
  claim meaning.keeps_left(
    [polygon],
    at,
    footprint.corners[index],
    nth_step(footprint.corners, index),
    :may_touch,
  )

  is_convex(footprint, index)
}

proof fn compares_with_fixed(direction: Arrow, corner: Point, at: Position, fixed: Point) {
  spec (moved, mark) = (leftness_at(direction, corner, at), ratio.whole(height(direction, fixed)))
  claim (side_seen(direction, corner, at, fixed) > 0) == is_less(moved, mark)
  claim (side_seen(direction, corner, at, fixed) < 0) == is_less(mark, moved)
}

proof fn footprint_keeps_apart(
  footprint: Polygon,
  first: Polygon,
  first_at: Position,
  next: Polygon,
  next_at: Position,
) {
  require surround(footprint.corners, first.corners, first_at),
    not overlaps(next, next_at, footprint)
  claim are_apart(first, first_at, next, next_at)

  prove every direction: Arrow {
    every left in first.corners {
      every right in next.corners {
        if separates(direction, next, next_at, footprint, :may_touch) {
          not is_less(
            leftness_at(direction, left, first_at),
            leftness_at(direction, right, next_at),
          )
        }
      }
    }
  } by {
    if footprint.corners.first_where(fixed => side_seen(direction, left, first_at, fixed) <= 0)
        is some(fixed) {
      compares_with_fixed(direction, left, first_at, fixed)
      compares_with_fixed(direction, right, next_at, fixed)
    }
  }
}
