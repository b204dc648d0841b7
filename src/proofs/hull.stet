// Why a hull holds all its points. Whichever way you face, some corner of it is at least as far to
// your right as any of them.

part of hull

// This is `leftness`, for a direction of any size.
pub spec fn height(direction: Arrow, point: Point) -> Int {
  direction.x * point.y - direction.y * point.x
}

spec fn reaches(corners: [Point], direction: Arrow, point: Point) -> Bool {
  any corner in corners { height(direction, corner) <= height(direction, point) }
}

pub spec fn reaches_all(corners: [Point], direction: Arrow, points: [Point]) -> Bool {
  every point in points { reaches(corners, direction, point) }
}

spec fn is_in_order_for(a: Point, b: Point, direction: Arrow) -> Bool {
  if direction.x >= 0 {
    a.x < b.x or (a.x == b.x and a.y <= b.y)
  } else {
    a.x > b.x or (a.x == b.x and a.y >= b.y)
  }
}

spec fn are_sorted_for(points: [Point], direction: Arrow) -> Bool {
  every j in 0..points.size {
    every i in 0..j { is_in_order_for(points[i], points[j], direction) }
  }
}

proof fn dent_is_no_lower(a: Point, b: Point, c: Point, direction: Arrow) {
  require is_in_order_for(a, b, direction), is_in_order_for(b, c, direction)
  require cross(between(a, b), between(b, c)) <= 0
  claim height(direction, a) <= height(direction, b) or height(direction, c) <= height(direction, b)

  prove (height(direction, b) - height(direction, a)) * (c.x - b.x)
      + (height(direction, b) - height(direction, c)) * (b.x - a.x)
    == -direction.x * cross(between(a, b), between(b, c))
}

proof fn can_drop_the_last(hull: [Point], next: Point, points: [Point]) {
  require hull.size >= 2

  spec (before, last) = (hull[hull.size - 2], hull[hull.size - 1])

  require cross(between(before, last), between(last, next)) <= 0

  spec shorter = hull[..hull.size - 1] + [next]
  claim every direction: Arrow {
    if are_sorted_for(hull + [next], direction) and reaches_all(hull + [next], direction, points) {
      are_sorted_for(shorter, direction) and reaches_all(shorter, direction, points)
    }
  } by {
    dent_is_no_lower(before, last, next, direction)
  }
}

proof fn an_end_is_no_higher(from: Point, a: Point, b: Point, to: Point, direction: Arrow) {
  require are_in_line(from, a, b, to)
  claim min(height(direction, from), height(direction, to)) <= height(direction, a)

  if is_in_order_for(from, to, direction) {
    dent_is_no_lower(from, a, to, direction)
  } else {
    dent_is_no_lower(to, a, from, direction)
  }
}

proof fn reaches_an_edge(corners: [Point], direction: Arrow, a: Point, b: Point) {
  require is_along_an_edge(a, b, corners)
  claim reaches(corners, direction, a) and reaches(corners, direction, b)

  prove every at in 0..corners.size {
    if are_in_line(corners[at], a, b, nth_corner(corners, at + 1)) {
      reaches(corners, direction, a) and reaches(corners, direction, b)
    }
  } by {
    next = corners[if at + 1 < corners.size { at + 1 } else { 0 }]
    an_end_is_no_higher(corners[at], a, b, next, direction)
  }
}

proof fn reaches_its_outline(corners: [Point], direction: Arrow, outline: [Point]) {
  require traces(outline, corners)
  claim every at in 0..outline.size { reaches(corners, direction, outline[at]) } by {
    if runs_along(outline, corners) {
      reaches_an_edge(corners, direction, outline[at], nth_corner(outline, at + 1))
    } else {
      // The outline is clockwise.
      reaches_an_edge(corners, direction, nth_corner(outline, at + 1), outline[at])
    }
  }
}
