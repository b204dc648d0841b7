// Why leaving out the points along an edge changes no winding.

part of outline

// An edge passes a spot just as any stretch of it does that spans the spot's height.
proof fn stretch_passes_alike(from: Point, middle: Point, to: Point, spot: Spot) {
  require cross(between(from, to), between(from, middle)) == 0, from.y <= middle.y <= to.y
  claim crossing(from, middle, spot) + crossing(middle, to, spot) == crossing(from, to, spot)

  whole = side_at(from, to, spot)
  prove side_at(from, middle, spot) * (to.y - from.y) == whole * (middle.y - from.y)
  prove side_at(middle, to, spot) * (to.y - from.y) == whole * (to.y - middle.y)
  prove from.y == middle.y or (side_at(from, middle, spot) > 0) == (whole > 0)
}

proof fn joins_in_line(from: Point, middle: Point, to: Point, spot: Spot) {
  require are_in_line(from, middle, to, to)
  claim crossing(from, middle, spot) + crossing(middle, to, spot) == crossing(from, to, spot)

  if from.y <= to.y {
    stretch_passes_alike(from, middle, to, spot)
  } else {
    stretch_passes_alike(to, middle, from, spot)
  }
}

// The run may go on into a second lap.
proof fn run_is_one_edge(points: [Point], from: Int, to: Int, spot: Spot) {
  require always_moves(points), 0 <= from < points.size, from < to <= from + points.size
  require every k in from + 1..to {
    goes_straight(points, if k < points.size { k } else { k - points.size })
  }

  claim crossings(points, to, spot) - crossings(points, from, spot)
    == crossing(points[from], nth_corner(points, to), spot)
  decreases to

  if to > from + 1 {
    run_is_one_edge(points, from, to - 1, spot)
    is_one_run(points, from, to, to - 1)
    joins_in_line(points[from], nth_corner(points, to - 1), nth_corner(points, to), spot)
  }
}

// The corners so far pass each spot as the points do, from the first turn to the last.
spec fn crosses_alike(points: [Point], first: Int, last: Int, corners: [Point]) -> Bool {
  every spot: Spot {
    crossings(corners, corners.size - 1, spot)
      == crossings(points, last, spot) - crossings(points, first, spot)
  }
}

proof fn crosses_one_more(points: [Point], first: Int, last: Int, corners: [Point], next: Int) {
  require always_moves(points), 0 <= last < next < points.size, corners.last() == points[last]
  require crosses_alike(points, first, last, corners)
  require every at in last + 1..next { goes_straight(points, at) }
  claim crosses_alike(points, first, next, corners + [points[next]])

  longer = corners + [points[next]]
  prove every spot: Spot {
    crossings(longer, corners.size, spot)
      == crossings(points, next, spot) - crossings(points, first, spot)
  } by {
    run_is_one_edge(points, last, next, spot)
  }
}

proof fn crosses_all_around(points: [Point], first: Int, last: Int, corners: [Point]) {
  require always_moves(points), 0 <= first <= last < points.size
  require corners.first() == points[first], corners.last() == points[last]
  require crosses_alike(points, first, last, corners)
  require every at in 0..first { goes_straight(points, at) }
  require every at in last + 1..points.size { goes_straight(points, at) }
  claim every spot: Spot { winding(corners, spot) == winding(points, spot) } by {
    run_is_one_edge(points, last, first + points.size, spot)
    rings.same_walk(points, 0, points, points.size, first, spot)
  }
}
