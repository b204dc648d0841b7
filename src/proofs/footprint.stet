// Why a footprint covers the polygon that it's for. Whichever way you face, some corner of it is at
// least as far to your right as any of the polygon's.

part of polygon

// This is `leftness`, for a direction of any size.
spec fn height(direction: Arrow, point: Point) -> Int {
  direction.x * point.y - direction.y * point.x
}

spec fn reaches(corners: [Point], direction: Arrow, point: Point) -> Bool {
  any corner in corners { height(direction, corner) <= height(direction, point) }
}

spec fn reaches_all(corners: [Point], direction: Arrow, points: [Point]) -> Bool {
  every point in points { reaches(corners, direction, point) }
}

spec fn is_in_order_for(a: Point, b: Point, direction: Arrow) -> Bool {
  if direction.x >= 0 {
    a.x < b.x or (a.x == b.x and a.y <= b.y)
  } else {
    a.x > b.x or (a.x == b.x and a.y >= b.y)
  }
}

spec fn are_sorted_for(points: [Point], direction: Arrow) -> Bool {
  every j in 0..points.size {
    every i in 0..j { is_in_order_for(points[i], points[j], direction) }
  }
}

proof fn dent_is_no_lower(a: Point, b: Point, c: Point, direction: Arrow) {
  require is_in_order_for(a, b, direction), is_in_order_for(b, c, direction)
  require cross(between(a, b), between(b, c)) <= 0
  claim height(direction, a) <= height(direction, b) or height(direction, c) <= height(direction, b)

  prove (height(direction, b) - height(direction, a)) * (c.x - b.x)
      + (height(direction, b) - height(direction, c)) * (b.x - a.x)
    == -direction.x * cross(between(a, b), between(b, c))
}

proof fn can_drop_the_last(hull: [Point], next: Point, points: [Point]) {
  require hull.size >= 2

  spec (before, last) = (hull[hull.size - 2], hull[hull.size - 1])

  require cross(between(before, last), between(last, next)) <= 0

  spec shorter = hull[..hull.size - 1] + [next]
  claim every direction: Arrow {
    if are_sorted_for(hull + [next], direction) and reaches_all(hull + [next], direction, points) {
      are_sorted_for(shorter, direction) and reaches_all(shorter, direction, points)
    }
  } by {
    dent_is_no_lower(before, last, next, direction)
  }
}

proof fn an_end_is_no_higher(from: Point, a: Point, b: Point, to: Point, direction: Arrow) {
  require are_in_line(from, a, b, to)
  claim min(height(direction, from), height(direction, to)) <= height(direction, a)

  if is_in_order_for(from, to, direction) {
    dent_is_no_lower(from, a, to, direction)
  } else {
    dent_is_no_lower(to, a, from, direction)
  }
}

proof fn reaches_an_edge(corners: [Point], direction: Arrow, a: Point, b: Point) {
  require is_along_an_edge(a, b, corners)
  claim reaches(corners, direction, a) and reaches(corners, direction, b)

  prove every at in 0..corners.size {
    if are_in_line(corners[at], a, b, nth_corner(corners, at + 1)) {
      reaches(corners, direction, a) and reaches(corners, direction, b)
    }
  } by {
    next = corners[if at + 1 < corners.size { at + 1 } else { 0 }]
    an_end_is_no_higher(corners[at], a, b, next, direction)
  }
}

proof fn reaches_its_outline(corners: [Point], direction: Arrow, outline: [Point]) {
  require traces(outline, corners)
  claim every at in 0..outline.size { reaches(corners, direction, outline[at]) } by {
    if runs_along(outline, corners) {
      reaches_an_edge(corners, direction, outline[at], nth_corner(outline, at + 1))
    } else {
      // The outline is clockwise.
      reaches_an_edge(corners, direction, nth_corner(outline, at + 1), outline[at])
    }
  }
}

spec fn is_moved(point: Point, corner: Point, x: Int, y: Int) -> Bool {
  point.x == corner.x + x and point.y == corner.y + y
}

spec fn has_moved(points: [Point], corners: [Point], x: Int, y: Int) -> Bool {
  every corner in corners {
    any point in points { is_moved(point, corner, x, y) }
  }
}

// Whichever way you face from a moved corner, the points aren't all strictly to your left.
spec fn surround(points: [Point], corners: [Point], at: Position) -> Bool {
  every direction: Arrow {
    every corner in corners {
      any point in points { side_seen(direction, corner, at, point) <= 0 }
    }
  }
}

proof fn is_to_the_right(direction: Arrow, corner: Point, at: Position, x: Int, y: Int) {
  require if direction.y >= 0 {
    x * at.denominator >= at.x_numerator
  } else {
    x * at.denominator <= at.x_numerator
  }

  require if direction.x >= 0 {
    y * at.denominator <= at.y_numerator
  } else {
    y * at.denominator >= at.y_numerator
  }

  claim every point: Point {
    if is_moved(point, corner, x, y) { side_seen(direction, corner, at, point) <= 0 }
  }
}

// One of the four ways to round a position moves it to the right, or not at all.
proof fn rounding_surrounds(points: [Point], corners: [Point], at: Position) {
  spec xs = floor_and_ceiling(at.x_numerator, at.denominator)
  spec ys = floor_and_ceiling(at.y_numerator, at.denominator)

  require every x in xs {
    every y in ys { has_moved(points, corners, x, y) }
  }

  claim every direction: Arrow {
    every corner in corners {
      any point in points { side_seen(direction, corner, at, point) <= 0 }
    }
  } by {
    x = if direction.y >= 0 { xs[1] } else { xs[0] }
    y = if direction.x >= 0 { ys[0] } else { ys[1] }
    is_to_the_right(direction, corner, at, x, y)
  }
}

proof fn hull_covers(cover: Polygon, points: [Point], polygon: Polygon, at: Position) {
  require surround(points, polygon.corners, at)
  require every direction: Arrow { reaches_all(cover.corners, direction, points) }
  claim is_within([polygon], at, cover, 0) and keeps_parts_apart(cover, polygon, at)

  prove every direction: Arrow {
    every corner in polygon.corners {
      any fixed in cover.corners { side_seen(direction, corner, at, fixed) <= 0 }
    }
  }

  prove every index in 0..cover.corners.size {
    meaning.keeps_left([polygon], at, cover.corners[index], nth_step(cover.corners, index), 0)
  } by {
    edge_keeps_it_left(cover, index, polygon, at)
  }

  prove every next: Polygon {
    every next_at: Position {
      overlaps(next, next_at, cover) or are_apart(polygon, at, next, next_at)
    }
  } by {
    cover_keeps_apart(cover, polygon, at, next, next_at)
  }
}

proof fn edge_keeps_it_left(cover: Polygon, index: Int, polygon: Polygon, at: Position) {
  require surround(cover.corners, polygon.corners, at), 0 <= index < cover.corners.size
  claim meaning.keeps_left([polygon], at, cover.corners[index], nth_step(cover.corners, index), 0)

  is_convex(cover, index)
}

proof fn compares_with_fixed(direction: Arrow, corner: Point, at: Position, fixed: Point) {
  spec (moved, mark) = (leftness_at(direction, corner, at), ratio.whole(height(direction, fixed)))
  claim (side_seen(direction, corner, at, fixed) > 0) == is_less(moved, mark)
  claim (side_seen(direction, corner, at, fixed) < 0) == is_less(mark, moved)
}

proof fn cover_keeps_apart(
  cover: Polygon,
  first: Polygon,
  first_at: Position,
  next: Polygon,
  next_at: Position,
) {
  require surround(cover.corners, first.corners, first_at), not overlaps(next, next_at, cover)
  claim are_apart(first, first_at, next, next_at)

  prove every direction: Arrow {
    every left in first.corners {
      every right in next.corners {
        if separates(direction, next, next_at, cover, 0) {
          not is_less(
            leftness_at(direction, left, first_at),
            leftness_at(direction, right, next_at),
          )
        }
      }
    }
  } by {
    if cover.corners.first_where(fixed => side_seen(direction, left, first_at, fixed) <= 0)
        is some(fixed) {
      compares_with_fixed(direction, left, first_at, fixed)
      compares_with_fixed(direction, right, next_at, fixed)
    }
  }
}
