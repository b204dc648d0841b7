// Why a polygon winds once around the spots inside it, and not at all around those outside.

part of polygon

spec fn nth_edge(corners: [Point], at: Int) -> Edge {
  corner = nth_corner(corners, at)
  Edge { start: Vector { x: corner.x, y: corner.y }, step: nth_step(corners, at) }
}

// This is positive if a corner is to the left, for someone at the spot who faces that way.
pub spec fn seen_from(spot: Spot, facing: Arrow, corner: Point) -> Int {
  facing.x * (corner.y * spot.scale - spot.y) - facing.y * (corner.x * spot.scale - spot.x)
}

// Whichever way you face from in a polygon, some corner isn't to your left. From strictly inside,
// one is to your right.
pub proof fn has_a_corner_to_the_right(
  polygon: Polygon,
  spot: Spot,
  facing: Arrow,
  clearance: Clearance,
) {
  require holds(polygon, spot, clearance), facing.x != 0 or facing.y != 0
  claim any corner in polygon.corners { seen_from(spot, facing, corner) <= -least_side(clearance) }

  corners = polygon.corners
  edges = range_list(0, corners.size).map(at => nth_edge(corners, at))
  turns_left(polygon, 0)
  prove every at, edge in edges { loops.side(edge, spot) >= least_side(clearance) } by {
    prove loops.side(edge, spot) == side_at(corners[at], nth_corner(corners, at + 1), spot)
  }

  prove every at, edge in edges {
    loops.turn(facing, loops.arrow_to(edge.start, spot)) == seen_from(spot, facing, corners[at])
  }

  loops.surrounds(edges, spot, facing)
  if clearance == :needs_gap { loops.strictly_surrounds(edges, spot, facing) }
}

// The corners rise, and then fall.
proof fn never_dips(corners: [Point], i: Int, j: Int, k: Int, spot: Spot) {
  require is_in_angle_order(corners), corners.size >= 3, 0 <= i <= j <= k <= corners.size
  require is_above(nth_corner(corners, i), spot), is_above(nth_corner(corners, k), spot)
  claim is_above(nth_corner(corners, j), spot)

  east = Vector { x: 1, y: 0 }
  if j < k and nth_step(corners, j).is_rising() {
    prove every at in i..j { cross(east, nth_step(corners, at)) >= 0 } by {
      steps_are_in_order(corners, at, j)
    }

    moves_left(corners, east, i, j)
  } else {
    prove every at in j..k { cross(east, nth_step(corners, at)) <= 0 } by {
      steps_are_in_order(corners, j, at)
    }

    moves_right(corners, east, j, k)
  }
}

proof fn stays_on_one_side(corners: [Point], from: Int, to: Int, spot: Spot, is_high: Bool) {
  require 0 <= from <= to
  require every at in from..=to { is_above(nth_corner(corners, at), spot) == is_high }
  claim crossings(corners, to, spot) == crossings(corners, from, spot)
  decreases to

  if from < to { stays_on_one_side(corners, from, to - 1, spot, is_high) }
}

// If both ends of a segment are to the left of a line, so is its point at the spot's height.
proof fn is_left_at_that_height(from: Point, to: Point, low: Point, high: Point, spot: Spot) {
  spec (rise, beside) = (to.y - from.y, side_at(low, high, spot))

  require not is_above(low, spot), is_above(high, spot)
  require vector.side_of(from, to, low) >= 0, vector.side_of(from, to, high) >= 0

  claim if (rise >= 0 and beside >= 0) or (rise <= 0 and beside <= 0) {
    side_at(from, to, spot) >= 0
  }

  claim if rise > 0 and beside > 0 { side_at(from, to, spot) > 0 }

  under = vector.side_of(from, to, low) * (high.y * spot.scale - spot.y)
  over = vector.side_of(from, to, high) * (spot.y - low.y * spot.scale)
  prove side_at(from, to, spot) * (high.y - low.y) == rise * beside + under + over
  prove under >= 0 and over >= 0 and high.y > low.y
}

// One edge passes the spot's height on the way up, and one on the way down.
proof fn is_between_two_edges(polygon: Polygon, up: Int, down: Int, spot: Spot) {
  spec corners = polygon.corners
  spec (a, b) = (nth_corner(corners, up), nth_corner(corners, up + 1))
  spec (c, d) = (nth_corner(corners, down), nth_corner(corners, down + 1))
  spec total = crossing(a, b, spot) + crossing(c, d, spot)

  require 0 <= up < corners.size, 0 <= down < corners.size
  require not is_above(a, spot), is_above(b, spot), is_above(c, spot), not is_above(d, spot)

  claim total == 0 or (total == 1 and holds(polygon, spot, :may_touch))
  claim if holds(polygon, spot, :needs_gap) { total == 1 }

  is_convex(polygon, up)
  prove b.y > a.y and side_at(d, c, spot) == -side_at(c, d, spot)
  is_left_at_that_height(a, b, d, c, spot)
  if side_at(a, b, spot) > 0 and side_at(d, c, spot) <= 0 {
    prove every at, from in corners { side_at(from, nth_corner(corners, at + 1), spot) >= 0 } by {
      is_convex(polygon, at)
      is_left_at_that_height(from, nth_corner(corners, at + 1), a, b, spot)
      is_left_at_that_height(from, nth_corner(corners, at + 1), d, c, spot)
    }
  }
}

pub proof fn winds_once(polygon: Polygon, spot: Spot) {
  spec corners = polygon.corners
  claim winding(corners, spot) == 0
    or (winding(corners, spot) == 1 and holds(polygon, spot, :may_touch))
  claim if holds(polygon, spot, :needs_gap) { winding(corners, spot) == 1 }

  if is_above(corners[0], spot) {
    prove every at in 0..=corners.size { is_above(nth_corner(corners, at), spot) } by {
      never_dips(corners, 0, at, corners.size, spot)
    }

    stays_on_one_side(corners, 0, corners.size, spot, true)
    if holds(polygon, spot, :needs_gap) {
      has_a_corner_to_the_right(polygon, spot, Arrow { x: 1, y: 0 }, :needs_gap)
    }
  } else if corners.find_where(corner => is_above(corner, spot)) is some(first)
      and corners.find_last_where(corner => is_above(corner, spot)) is some(last) {
    prove every at in first..=last { is_above(nth_corner(corners, at), spot) } by {
      never_dips(corners, first, at, last, spot)
    }

    stays_on_one_side(corners, 0, first - 1, spot, false)
    stays_on_one_side(corners, first, last, spot, true)
    stays_on_one_side(corners, last + 1, corners.size, spot, false)
    is_between_two_edges(polygon, first - 1, last, spot)
  } else {
    stays_on_one_side(corners, 0, corners.size, spot, false)
    if holds(polygon, spot, :needs_gap) {
      has_a_corner_to_the_right(polygon, spot, Arrow { x: -1, y: 0 }, :needs_gap)
    }
  }
}

// How many of the polygons cover a spot. One that's on a seam belongs to just one side.
pub spec fn layers(polygons: [Polygon], spot: Spot) -> Int {
  polygons.sum(polygon => winding(polygon.corners, spot))
}

pub proof fn layers_are_counted(polygons: [Polygon], spot: Spot) {
  claim polygons.count(polygon => holds(polygon, spot, :needs_gap)) <= layers(polygons, spot)
  claim layers(polygons, spot) <= polygons.count(polygon => holds(polygon, spot, :may_touch))
  decreases polygons.size

  if polygons.size > 0 {
    layers_are_counted(polygons[..polygons.size - 1], spot)
    winds_once(polygons[polygons.size - 1], spot)
  }
}
