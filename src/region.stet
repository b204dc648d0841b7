// Convex sets of positions. These turn a question about a whole shape into one about a point.

part proofs/boundary, proofs/fan, proofs/region, proofs/room

import ./clearance { Clearance }
import ./meaning {
  Arrow, can_separate, is_in_angle_order, is_within, keeps_left, least_side, nth_corner, nth_step,
  overlaps, separates, side_seen, touches,
}
import ./outline { corner_at, step_from }
import ./polygon { Polygon, leftness }
import ./position { Position, Spot, is_same, spot_of, whole_spot }
import ./proofs/angles { is_up_to, is_zero }
import ./proofs/loops { arrow, arrow_to, is_loop, side, surrounds, turn }
import ./ratio { Ratio }
import ./vector { Point, Vector, between, cross, has_smaller_angle, max_offset, opposite, sum }

// A line segment from start to start + step.
pub data Edge { start: Vector, step: Vector }
  where -max_offset <= start.x + step.x <= max_offset
    and -max_offset <= start.y + step.y <= max_offset

pub fn Edge.end(self) -> Vector { Vector { x: @start.x + @step.x, y: @start.y + @step.y } }

// The positions that are on or to the left of every edge's line. Its whole boundary is on the
// edges themselves, though they may reach beyond it.
pub data Region { edges: List<Edge> }

pub type Location = inside | on_boundary | outside

// Returns the Minkowski sum of an obstacle's polygon and a piece of the shape, mirrored. The piece
// overlaps the obstacle at the positions inside it, and touches it at those on its boundary.
pub fn grow(obstacle: Polygon, mirrored_piece: Polygon) -> Region {
  claim is_sum(result.edges, obstacle.corners, mirrored_piece.corners)
  claim result.is_outlined() by {
    sum_is_outlined(result, obstacle.corners, mirrored_piece.corners)
  }

  claim result.has_its_corners() by {
    sum_has_its_corners(result, obstacle.corners, mirrored_piece.corners)
  }

  first = obstacle.corners
  second = mirrored_piece.corners
  var edges = List<Edge>(), i: Size = 0, j: Size = 0
  edges.reserve(first.size + second.size)

  // Both polygons' edges are in order of angle, so merging them walks around the sum. Parallel
  // edges aren't joined, since the step could then be too long for a Vector.
  while i < first.size or j < second.size {
    invariant i <= first.size and j <= second.size and edges.size == i + j

    // This is why each new edge has the whole sum on its left.
    invariant is_merged_up_to(first, i, second, j)
    invariant is_path(
      edges,
      sum(first[0], second[0]),
      sum(nth_corner(first, i), nth_corner(second, j)),
    )
    invariant every edge in edges { bounds_sum(edge, first, second) }
    invariant every at in 0..i { has_edge_by(edges, nth_step(first, at)) }

    start = sum(corner_at(first, i), corner_at(second, j))
    is_seconds_turn = i == first.size
      or (j < second.size and has_smaller_angle(step_from(second, j), step_from(first, i)))
    if is_seconds_turn {
      proof take_from_second(first, i, second, j)
      edges.push(Edge { start, step: step_from(second, j) })
      j += 1
    } else {
      proof take_from_first(first, i, second, j)
      edges.push(Edge { start, step: step_from(first, i) })
      i += 1
    }
  }

  proof has_a_turn(first, edges)
  Region { edges }
}

// Returns the positions at which all of a shape is in the container. That may be a polygon, a
// segment, a single point or nothing.
pub fn shrink(container: Polygon, shape: [Polygon]) -> Region {
  require shape.size > 0
  claim is_room(result.edges, container, shape)
  claim result.is_outlined() and result.has_floor() by {
    room_is_outlined(result, container, shape)
  }

  var edges = List<Edge>()
  for at, corner in container.corners {
    step = step_from(container.corners, at)
    edges.push(Edge { start: between(furthest_right(shape, step), corner), step })
  }

  Region { edges }
}

// Returns the corner that's furthest to the right, for someone who faces in the given direction.
fn furthest_right(shape: [Polygon], direction: Vector) -> Point {
  require shape.size > 0
  claim is_corner_of(shape, result) and is_right_of_all(shape, direction, result)

  var furthest = shape[0].corners[0]
  for index, piece in shape {
    for at, corner in piece.corners {
      invariant is_corner_of(shape, furthest)
        and is_right_of_all(shape[..index], direction, furthest)
      invariant every seen in piece.corners[..at] {
        leftness(direction, furthest) <= leftness(direction, seen)
      }

      if cross(direction, between(furthest, corner)) < 0 { furthest = corner }
    }
  }

  furthest
}

pub fn Region.locate(self, position: Position) -> Location {
  claim (result != :outside) == @includes(spot_of(position))
  claim (result == :inside) == @has_inside(spot_of(position))

  var location = Location.inside
  for edge in @edges {
    leftward = edge.side_of(position)
    if leftward < 0 { return :outside }
    if leftward == 0 { location = :on_boundary }
  }

  location
}

// This is positive to the left of the edge's line, 0 on it, and negative to its right.
fn Edge.side_of(self, position: Position) -> i128 {
  claim result == side(self, spot_of(position))

  x = position.x_numerator - i128(@start.x) * position.denominator
  y = position.y_numerator - i128(@start.y) * position.denominator
  y * @step.x - x * @step.y
}

// Lines from the first corner to the others cut a region into a fan of triangles, one for each
// edge. This finds the edge whose triangle is in the point's direction, by a binary search.
pub fn Region.edge_facing(self, point: Vector) -> Edge {
  require @edges.size > 0
  claim @edges.has(result)

  hub = @edges[0].start
  @edges[@edges[1..].partition_point(edge => twice_area(hub, edge.start, point) >= 0)]
}

// Whether each end of an edge is strictly inside a triangle of the fan. An edge that ends on a line
// between two triangles may be in the region too, though this returns false.
pub fn Region.surely_holds(self, edge: Edge) -> Bool {
  require @edges.size > 0
  proved require @has_its_corners()
  claim every along: Ratio {
    if result and along.is_share() { @has_inside(edge.at(along)) }
  } by {
    if result and along.is_share() { has_all_between(self, edge, along) }
  }

  @is_in_fan(edge.start) and @is_in_fan(edge.end())
}

fn Region.is_in_fan(self, point: Vector) -> Bool {
  require @edges.size > 0
  proved require @has_its_corners()
  claim if result { @has_inside(whole_spot(point)) }

  edge = @edge_facing(point)
  (a, b, c) = (@edges[0].start, edge.start, edge.end())
  proof has_its_triangles(self, @edges[0], edge, point)
  twice_area(a, b, point) > 0 and twice_area(b, c, point) > 0 and twice_area(c, a, point) > 0
}

// This is positive if the triangle's corners run counterclockwise, and negative if clockwise.
fn twice_area(a: Vector, b: Vector, c: Vector) -> i128 {
  i128(cross(a, b)) + cross(b, c) + cross(c, a)
}

pub spec fn Region.includes(self, spot: Spot) -> Bool {
  every edge in @edges { side(edge, spot) >= 0 }
}

pub spec fn Region.has_inside(self, spot: Spot) -> Bool {
  every edge in @edges { side(edge, spot) > 0 }
}

// The spot that's some fraction of the way along the edge.
pub spec fn Edge.at(self, along: Ratio) -> Spot {
  Spot {
    x: @start.x * along.denominator + @step.x * along.numerator,
    y: @start.y * along.denominator + @step.y * along.numerator,
    scale: along.denominator,
  }
}

pub spec fn Edge.passes(self, spot: Spot) -> Bool {
  any along: Ratio { along.is_share() and is_same(spot, @at(along)) }
}

// Each spot of the boundary is on an edge itself, and not only on its line.
pub spec fn Region.is_outlined(self) -> Bool {
  opaque
  every spot: Spot {
    if @includes(spot) and not @has_inside(spot) {
      any edge in @edges { edge.passes(spot) }
    }
  }
}

// No edge reaches beyond the region, and each has some length.
pub spec fn Region.has_its_corners(self) -> Bool {
  opaque
  every edge in @edges {
    not is_zero(edge.step)
      and @includes(whole_spot(edge.start))
      and @includes(whole_spot(edge.end()))
  }
}

// You can't go down forever and stay in the region.
pub spec fn Region.has_floor(self) -> Bool {
  any edge in @edges { edge.step.x > 0 }
}
