// Why a polygon whose edges are in order of angle is convex.

part of polygon

// If the first edges all rise, their end is above or to the right of the first corner.
proof fn rises_up_to(corners: [Point], end: Int) {
  require is_in_angle_order(corners), 0 < end <= corners.size
  require nth_step(corners, end - 1).is_rising()
  claim between(corners[0], nth_corner(corners, end)).is_rising()
  decreases end

  if end > 1 { rises_up_to(corners, end - 1) }
}

pub proof fn step_has_length(corners: [Point], at: Int) {
  require is_in_angle_order(corners), corners.size >= 3, 0 <= at < corners.size
  claim not is_zero(nth_step(corners, at))

  // If all the edges before the last one rise, then it has to come back down.
  if at + 1 == corners.size and nth_step(corners, at - 1).is_rising() { rises_up_to(corners, at) }
}

pub proof fn steps_are_in_order(corners: [Point], i: Int, j: Int) {
  require is_in_angle_order(corners), corners.size >= 3, 0 <= i <= j < corners.size
  claim is_up_to(nth_step(corners, i), nth_step(corners, j))
  decreases j

  step_has_length(corners, j)
  if i < j {
    steps_are_in_order(corners, i, j - 1)

    // Neighbors are in order, and the order is transitive.
    in_between(nth_step(corners, i), nth_step(corners, j - 1), nth_step(corners, j))
  }
}

// Measures how far a point is to the left, for someone who faces in the given direction.
pub spec fn leftness(direction: Vector, point: Point) -> Int {
  direction.x * point.y - direction.y * point.x
}

proof fn moves_left(corners: [Point], direction: Vector, from: Int, to: Int) {
  require from <= to, every at in from..to { cross(direction, nth_step(corners, at)) >= 0 }
  claim leftness(direction, nth_corner(corners, from))
    <= leftness(direction, nth_corner(corners, to))
  decreases to - from

  if from < to { moves_left(corners, direction, from, to - 1) }
}

proof fn moves_right(corners: [Point], direction: Vector, from: Int, to: Int) {
  require from <= to, every at in from..to { cross(direction, nth_step(corners, at)) <= 0 }
  claim leftness(direction, nth_corner(corners, from))
    >= leftness(direction, nth_corner(corners, to))
  decreases to - from

  if from < to { moves_right(corners, direction, from, to - 1) }
}

// The direction's angle is between those of the edges before and after this corner.
pub spec fn turns_through(corners: [Point], at: Int, direction: Vector) -> Bool {
  (at == 0 or is_up_to(nth_step(corners, at - 1), direction))
    and (at == corners.size or is_up_to(direction, nth_step(corners, at)))
}

// Where the outline turns through a direction, it's as far to the right of that as it ever gets.
pub proof fn is_furthest_right(corners: [Point], at: Int, direction: Vector) {
  require is_in_angle_order(corners), corners.size >= 3, 0 <= at <= corners.size
  require turns_through(corners, at, direction)
  claim every corner in corners {
    leftness(direction, nth_corner(corners, at)) <= leftness(direction, corner)
  }

  size = corners.size
  prove every k in 0..at { is_up_to(nth_step(corners, k), direction) } by {
    steps_are_in_order(corners, k, at - 1)
  }

  prove every k in at..size { is_up_to(direction, nth_step(corners, k)) } by {
    steps_are_in_order(corners, at, k)
  }

  // One way or the other around, the first corner is less than half a turn away.
  if direction.is_rising() {
    moves_right(corners, direction, 0, at)
  } else {
    moves_left(corners, direction, at, size)
  }

  prove every other in 0..size {
    leftness(direction, nth_corner(corners, at)) <= leftness(direction, corners[other])
  } by {
    if other >= at {
      later_corner(corners, at, direction, other)
    } else {
      earlier_corner(corners, at, direction, other)
    }
  }
}

// The edges after the turn move left and then right, so no corner there is beyond both ends.
proof fn later_corner(corners: [Point], at: Int, direction: Vector, other: Int) {
  require is_in_angle_order(corners), corners.size >= 3, 0 <= at <= other < corners.size
  require every k in at..corners.size { is_up_to(direction, nth_step(corners, k)) }
  claim leftness(direction, corners[other])
    >= min(leftness(direction, nth_corner(corners, at)), leftness(direction, corners[0]))

  step = nth_step(corners, other)
  if cross(direction, step) >= 0 {
    prove every k in at..other { cross(direction, nth_step(corners, k)) >= 0 } by {
      steps_are_in_order(corners, k, other)
    }

    moves_left(corners, direction, at, other)
  } else {
    prove every k in other..corners.size { cross(direction, nth_step(corners, k)) <= 0 } by {
      steps_are_in_order(corners, other, k)
    }

    moves_right(corners, direction, other, corners.size)
  }
}

// The same goes for the edges before it.
proof fn earlier_corner(corners: [Point], at: Int, direction: Vector, other: Int) {
  require is_in_angle_order(corners), corners.size >= 3, 0 <= other < at <= corners.size
  require every k in 0..at { is_up_to(nth_step(corners, k), direction) }
  claim leftness(direction, corners[other])
    >= min(leftness(direction, nth_corner(corners, at)), leftness(direction, corners[0]))

  step = nth_step(corners, other)
  if cross(direction, step) <= 0 {
    prove every k in other..at { cross(direction, nth_step(corners, k)) <= 0 } by {
      steps_are_in_order(corners, other, k)
    }

    moves_right(corners, direction, other, at)
  } else {
    prove every k in 0..other { cross(direction, nth_step(corners, k)) >= 0 } by {
      steps_are_in_order(corners, k, other)
    }

    moves_left(corners, direction, 0, other)
  }
}

// No corner of any Polygon is to the right of any of its edges.
pub proof fn is_convex(polygon: Polygon, at: Int) {
  require 0 <= at < polygon.corners.size
  claim every corner in polygon.corners {
    cross(nth_step(polygon.corners, at), between(polygon.corners[at], corner)) >= 0
  }

  corners = polygon.corners
  steps_are_in_order(corners, max(at - 1, 0), at)
  is_furthest_right(corners, at, nth_step(corners, at))
}

// An outline that doubled back would have all its corners on one line.
proof fn never_doubles_back(polygon: Polygon, at: Int, next: Int) {
  spec corners = polygon.corners
  spec (a, b) = (nth_step(corners, at), nth_step(corners, next))

  require 0 <= at < corners.size, next == if at + 1 < corners.size { at + 1 } else { 0 }

  claim cross(a, b) != 0 or a.is_rising() == b.is_rising()

  if cross(a, b) == 0 and a.is_rising() != b.is_rising() {
    is_convex(polygon, at)
    is_convex(polygon, next)
    step_has_length(corners, at)
    prove every corner in corners { leftness(a, corner) == leftness(a, corners[next]) } by {
      // No corner is to the right of either edge, and they point opposite ways.
      angles.are_opposite(a, b, between(corners[next], corner))
    }

    prove every k in 0..3 { cross(a, nth_step(corners, k)) == 0 }
  }
}

// Every Polygon turns left at each of its corners, and never goes straight on.
pub proof fn turns_left(polygon: Polygon, at: Int) {
  spec corners = polygon.corners
  spec next = if at + 1 < corners.size { at + 1 } else { 0 }

  require 0 <= at < corners.size

  claim cross(nth_step(corners, at), nth_step(corners, next)) > 0

  is_convex(polygon, at)
  never_doubles_back(polygon, at, next)
  if next == 0 and cross(nth_step(corners, at), nth_step(corners, 0)) == 0 {
    steps_are_in_order(corners, 1, at)
  }
}

spec fn is_reflection(corners: [Point], first: Int, reflected: [Point]) -> Bool {
  0 <= first <= corners.size
    and reflected.size == corners.size
    and every at in 0..corners.size { reflected[at] == opposite(nth_corner(corners, first + at)) }
}

proof fn reflection_has_all(corners: [Point], first: Int, reflected: [Point]) {
  require is_reflection(corners, first, reflected)
  claim every corner in corners { reflected.has(opposite(corner)) }
  claim every corner in reflected { corners.has(opposite(corner)) }

  prove every at in 0..corners.size { reflected.has(opposite(corners[at])) } by {
    prove reflected[if at >= first { at - first } else { at - first + corners.size }]
      == opposite(corners[at])
  }
}

proof fn reflected_step(corners: [Point], first: Int, reflected: [Point], at: Int, source: Int) {
  require is_reflection(corners, first, reflected), 0 <= at < corners.size
  require source == if first + at < corners.size { first + at } else { first + at - corners.size }
  claim nth_step(reflected, at).x == -nth_step(corners, source).x
  claim nth_step(reflected, at).y == -nth_step(corners, source).y
}

// Reflection swaps the edges that rise with those that don't, and keeps each group in order.
proof fn reflection_is_in_order(corners: [Point], highest: Int, reflected: [Point]) {
  require is_in_angle_order(corners), corners.size >= 3, is_reflection(corners, highest, reflected)
  require every at in 0..highest { nth_step(corners, at).is_rising() }
  require highest == corners.size or not nth_step(corners, highest).is_rising()
  claim is_in_angle_order(reflected)

  size = corners.size
  prove every at in 1..size {
    has_smaller_angle(nth_step(reflected, at - 1), nth_step(reflected, at))
  } by {
    i = if highest + at - 1 < size { highest + at - 1 } else { highest + at - 1 - size }
    j = if highest + at < size { highest + at } else { highest + at - size }
    reflected_step(corners, highest, reflected, at, j)
    if i >= highest { steps_are_in_order(corners, highest, i) }
  }
}
