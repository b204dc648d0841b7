// Why merging two polygons' edges gives their Minkowski sum.

part of region

// The edge starts at the sum of two corners, and no such sum is to its right.
pub spec fn bounds_sum(edge: Edge, first: [Point], second: [Point]) -> Bool {
  not is_zero(edge.step)
    and (any a in first {
      any b in second { edge.start == sum(a, b) }
    })
    and is_on_the_right(edge.start, edge.step, first, second)
}

pub spec fn is_on_the_right(start: Vector, step: Vector, first: [Point], second: [Point]) -> Bool {
  every a in first {
    every b in second { cross(step, start) <= leftness(step, a) + leftness(step, b) }
  }
}

pub spec fn is_sum(edges: [Edge], first: [Point], second: [Point]) -> Bool {
  is_loop(edges) and every edge in edges { bounds_sum(edge, first, second) }
}

spec fn is_path(edges: [Edge], from: Vector, to: Vector) -> Bool {
  if edges.size == 0 { return from == to }
  edges[0].start == from
    and (every at in 1..edges.size { edges[at - 1].end() == edges[at].start })
    and edges[edges.size - 1].end() == to
}

spec fn has_edge_by(edges: [Edge], step: Vector) -> Bool {
  any edge in edges { edge.step == step }
}

// No edge that's been taken has a larger angle than one that's left.
spec fn is_merged_up_to(first: [Point], i: Int, second: [Point], j: Int) -> Bool {
  (i == 0 or j == second.size or is_up_to(nth_step(first, i - 1), nth_step(second, j)))
    and (j == 0 or i == first.size or is_up_to(nth_step(second, j - 1), nth_step(first, i)))
}

proof fn take_from_first(first: [Point], i: Int, second: [Point], j: Int) {
  require is_in_angle_order(first), first.size >= 3, 0 <= i < first.size
  require is_in_angle_order(second), second.size >= 3, 0 <= j <= second.size
  require is_merged_up_to(first, i, second, j)
  require j == second.size or not has_smaller_angle(nth_step(second, j), nth_step(first, i))

  spec start = sum(nth_corner(first, i), nth_corner(second, j))
  claim is_merged_up_to(first, i + 1, second, j) and not is_zero(nth_step(first, i))
  claim is_on_the_right(start, nth_step(first, i), first, second)
  claim any a in first {
    any b in second { start == sum(a, b) }
  }

  step = nth_step(first, i)
  if j < second.size { polygon.step_has_length(second, j) }

  polygon.is_furthest_right(first, i, step)
  polygon.is_furthest_right(second, j, step)
}

proof fn take_from_second(first: [Point], i: Int, second: [Point], j: Int) {
  require is_in_angle_order(first), first.size >= 3, 0 <= i <= first.size
  require is_in_angle_order(second), second.size >= 3, 0 <= j < second.size
  require is_merged_up_to(first, i, second, j)
  require i == first.size or has_smaller_angle(nth_step(second, j), nth_step(first, i))

  spec start = sum(nth_corner(first, i), nth_corner(second, j))
  claim is_merged_up_to(first, i, second, j + 1) and not is_zero(nth_step(second, j))
  claim is_on_the_right(start, nth_step(second, j), first, second)
  claim any a in first {
    any b in second { start == sum(a, b) }
  }

  take_from_first(second, j, first, i)
}

// Two of a polygon's first three edges are in the same half turn, so they aren't parallel.
proof fn has_a_turn(corners: [Point], edges: [Edge]) {
  require is_in_angle_order(corners), corners.size >= 3
  require every at in 0..3 { has_edge_by(edges, nth_step(corners, at)) }
  claim any a in edges {
    any b in edges { cross(a.step, b.step) != 0 }
  }
}

pub spec fn is_mirror(mirror: Polygon, piece: Polygon) -> Bool {
  (every corner in piece.corners { mirror.corners.has(opposite(corner)) })
    and every corner in mirror.corners { piece.corners.has(opposite(corner)) }
}

// An edge that doesn't have the position to its left gives a line that separates the two polygons.
proof fn edge_separates(
  edge: Edge,
  barrier: Polygon,
  piece: Polygon,
  mirror: Polygon,
  at: Position,
  clearance: Clearance,
) {
  require bounds_sum(edge, barrier.corners, mirror.corners), is_mirror(mirror, piece)
  require side(edge, spot_of(at)) <= -least_side(clearance)
  claim can_separate(piece, at, barrier, clearance)

  direction = loops.arrow(edge.step)
  prove every corner in piece.corners {
    every fixed in barrier.corners {
      side_seen(direction, corner, at, fixed) >= least_side(clearance)
    }
  } by {
    slack = leftness(edge.step, fixed)
      + leftness(edge.step, opposite(corner))
      - cross(edge.step, edge.start)
    prove slack >= 0
  }
}

// A line that separates the two polygons has all the corners of their sum to one side.
proof fn corner_is_beyond(
  edge: Edge,
  barrier: Polygon,
  piece: Polygon,
  mirror: Polygon,
  at: Position,
  direction: Arrow,
  clearance: Clearance,
) {
  require bounds_sum(edge, barrier.corners, mirror.corners), is_mirror(mirror, piece)
  require separates(direction, piece, at, barrier, clearance)
  claim loops.turn(direction, arrow_to(edge.start, spot_of(at))) >= least_side(clearance)

  prove every a in barrier.corners {
    every b in mirror.corners {
      loops.turn(direction, arrow_to(sum(a, b), spot_of(at))) >= least_side(clearance)
    }
  } by {
    prove piece.corners.has(opposite(b))
  }
}

// The piece overlaps the barrier just inside their sum, and touches it just on the sum's boundary.
pub proof fn sum_decides(
  region: Region,
  barrier: Polygon,
  piece: Polygon,
  mirror: Polygon,
  at: Position,
) {
  require is_sum(region.edges, barrier.corners, mirror.corners), is_mirror(mirror, piece)
  claim overlaps(piece, at, barrier) == (region.locate(at) == :inside)
  claim touches(piece, at, barrier) == (region.locate(at) == :on_boundary)

  edges = region.edges
  if edges.first_where(edge => side(edge, spot_of(at)) <= 0) is some(edge) {
    edge_separates(edge, barrier, piece, mirror, at, :may_touch)
  } else {
    prove every direction: Arrow {
      if separates(direction, piece, at, barrier, :may_touch) { false }
    } by {
      loops.strictly_surrounds(edges, spot_of(at), direction)
      prove every edge in edges {
        loops.turn(direction, arrow_to(edge.start, spot_of(at))) >= 0
      } by {
        corner_is_beyond(edge, barrier, piece, mirror, at, direction, :may_touch)
      }
    }
  }

  if edges.first_where(edge => side(edge, spot_of(at)) < 0) is some(edge) {
    edge_separates(edge, barrier, piece, mirror, at, :needs_gap)
  } else {
    prove every direction: Arrow {
      if separates(direction, piece, at, barrier, :needs_gap) { false }
    } by {
      surrounds(edges, spot_of(at), direction)
      prove every edge in edges {
        loops.turn(direction, arrow_to(edge.start, spot_of(at))) >= 1
      } by {
        corner_is_beyond(edge, barrier, piece, mirror, at, direction, :needs_gap)
      }
    }
  }
}
