// Why a region's edges cover its whole boundary.

part of region

// Measures how far a point is ahead of a spot, for someone who faces in the given direction.
spec fn ahead(direction: Vector, point: Vector, from: Spot) -> Int {
  turn(Arrow { x: direction.y, y: -direction.x }, arrow_to(point, from))
}

proof fn is_on_edge(edge: Edge, spot: Spot) {
  require not is_zero(edge.step), side(edge, spot) == 0
  require ahead(edge.step, edge.start, spot) <= 0, ahead(edge.step, edge.end(), spot) >= 0
  claim edge.passes(spot)

  length = vector.dot(edge.step, edge.step)
  along = Ratio { numerator: -ahead(edge.step, edge.start, spot), denominator: length * spot.scale }
  prove along.is_share()
}

// a and b lead to the ends of an edge that has the spot on its left. If they're both on the left of
// some line through the spot, and the edge goes forward past it, then it goes right through it.
proof fn can_only_pass_through(line: Arrow, a: Arrow, b: Arrow) {
  spec forward = Arrow { x: line.y, y: -line.x }

  require turn(line, a) >= 0, turn(line, b) >= 0, turn(a, b) >= 0
  require turn(forward, a) <= 0, turn(forward, b) >= 0, turn(forward, a) < turn(forward, b)

  claim turn(a, b) == 0 and a.x * b.x + a.y * b.y <= 0

  length = line.x * line.x + line.y * line.y
  prove length * turn(a, b) == turn(forward, a) * turn(line, b) - turn(line, a) * turn(forward, b)
  prove turn(line, a) == 0 or turn(line, b) == 0
  prove length * (a.x * b.x + a.y * b.y)
    == turn(forward, a) * turn(forward, b) + turn(line, a) * turn(line, b)
}

proof fn passes_through(line: Vector, edge: Edge, spot: Spot) {
  spec (a, b) = (arrow_to(edge.start, spot), arrow_to(edge.end(), spot))

  require turn(arrow(line), a) >= 0, turn(arrow(line), b) >= 0, side(edge, spot) >= 0
  require ahead(line, edge.start, spot) <= 0, ahead(line, edge.end(), spot) >= 0
  require ahead(line, edge.start, spot) < ahead(line, edge.end(), spot)

  claim edge.passes(spot)

  loops.sweeps(edge, spot)
  can_only_pass_through(arrow(line), a, b)
  both = a.x * b.x + a.y * b.y
  prove ahead(edge.step, edge.end(), spot) * spot.scale == b.x * b.x + b.y * b.y - both
  prove ahead(edge.step, edge.start, spot) <= 0
  is_on_edge(edge, spot)
}

// A loop that has corners behind a mark and beyond it has an edge that goes forward over it.
proof fn goes_over(edges: [Edge], line: Vector, spot: Spot, mark: Int) {
  require is_loop(edges)
  require any edge in edges { ahead(line, edge.start, spot) < mark }
  require any edge in edges { ahead(line, edge.start, spot) >= mark }
  claim any edge in edges {
    ahead(line, edge.start, spot) < mark <= ahead(line, edge.end(), spot)
  }

  heights = edges.map(edge => ahead(line, edge.start, spot))

  rises_somewhere(heights, mark)
}

proof fn stays_below(heights: [Int], mark: Int, from: Int, to: Int) {
  require 0 <= from <= to < heights.size, heights[from] < mark
  require every at in 1..heights.size { not (heights[at - 1] < mark <= heights[at]) }
  claim heights[to] < mark
  decreases to

  if from < to { stays_below(heights, mark, from, to - 1) }
}

proof fn rises_somewhere(heights: [Int], mark: Int) {
  require any height in heights { height < mark }, any height in heights { height >= mark }
  claim any at in 0..heights.size {
    heights[at] < mark <= heights[if at + 1 < heights.size { at + 1 } else { 0 }]
  }

  if heights.find_where(height => height < mark) is some(low)
      and heights.find_where(height => height >= mark) is some(high)
      and every at in 1..heights.size { not (heights[at - 1] < mark <= heights[at]) } {
    stays_below(heights, mark, low, heights.size - 1)
    if heights[0] < mark { stays_below(heights, mark, 0, high) }
  }
}

proof fn corner_is_on_the_left(
  line: Edge,
  edge: Edge,
  first: [Point],
  second: [Point],
  spot: Spot,
) {
  require bounds_sum(line, first, second), bounds_sum(edge, first, second), side(line, spot) == 0
  claim turn(arrow(line.step), arrow_to(edge.start, spot)) >= 0

  prove turn(arrow(line.step), arrow_to(edge.start, spot))
    == (cross(line.step, edge.start) - cross(line.step, line.start)) * spot.scale - side(line, spot)
}

proof fn ends_at_a_corner(edges: [Edge], at: Int) {
  require is_loop(edges), 0 <= at < edges.size
  claim edges[at].end() == edges[if at + 1 < edges.size { at + 1 } else { 0 }].start
}

// Parallel edges aren't joined, so the spot may be on another edge than the one whose line it's on.
proof fn sum_passes(edges: [Edge], first: [Point], second: [Point], spot: Spot, index: Int) {
  require is_sum(edges, first, second), every edge in edges { side(edge, spot) >= 0 }
  require 0 <= index < edges.size, side(edges[index], spot) == 0
  claim any edge in edges { edge.passes(spot) }

  line = edges[index].step
  prove every edge in edges { turn(arrow(line), arrow_to(edge.start, spot)) >= 0 } by {
    corner_is_on_the_left(edges[index], edge, first, second, spot)
  }

  surrounds(edges, spot, Arrow { x: line.y, y: -line.x })
  surrounds(edges, spot, Arrow { x: -line.y, y: line.x })
  ends_at_a_corner(edges, index)
  prove ahead(line, edges[index].end(), spot) - ahead(line, edges[index].start, spot)
    == vector.dot(line, line) * spot.scale
  prove ahead(line, edges[index].end(), spot) > ahead(line, edges[index].start, spot)
  mark = if ahead(line, edges[index].start, spot) < 0 { 0 } else { 1 }
  goes_over(edges, line, spot, mark)
  if edges.find_where(edge => ahead(line, edge.start, spot) < mark <= ahead(line, edge.end(), spot))
      is some(at) {
    passes_through(line, edges[at], spot)
  }
}

proof fn sum_is_outlined(region: Region, first: [Point], second: [Point]) {
  require is_sum(region.edges, first, second)
  claim region.is_outlined()

  prove every spot: Spot {
    if region.includes(spot) and not region.has_inside(spot) {
      any edge in region.edges { edge.passes(spot) }
    }
  } by {
    if region.edges.find_where(edge => side(edge, spot) <= 0) is some(index) {
      sum_passes(region.edges, first, second, spot, index)
    }
  }
}

// A point of the edge's line that's on or beyond another edge is on that edge's side of the spot.
proof fn is_cut_off(edge: Edge, point: Vector, other: Edge, spot: Spot) {
  require side(edge, spot) == 0, side(other, spot) >= 0, point == edge.start or point == edge.end()
  require cross(other.step, point) <= cross(other.step, other.start)
  claim ahead(edge.step, point, spot) * cross(edge.step, other.step) >= 0

  to_point = arrow_to(point, spot)
  prove turn(to_point, arrow(edge.step)) == 0
  prove turn(to_point, arrow(other.step))
    == side(other, spot) + (cross(other.step, other.start) - cross(other.step, point)) * spot.scale
  prove turn(to_point, arrow(other.step)) >= 0
  prove ahead(edge.step, point, spot) * cross(edge.step, other.step)
    == vector.dot(edge.step, edge.step) * turn(to_point, arrow(other.step))
      - vector.dot(edge.step, other.step) * turn(to_point, arrow(edge.step))
}

// Returns the corner of the shape that an edge was made for.
spec fn outer_corner(edge: Edge, container: Polygon, index: Int, shape: [Polygon]) -> Point {
  require 0 <= index < container.corners.size, is_room_edge(edge, container, index, shape)
  claim edge.start == between(result, container.corners[index])
  claim is_corner_of(shape, result) and is_right_of_all(shape, edge.step, result)

  from = container.corners[index]
  Point { x: from.x - edge.start.x, y: from.y - edge.start.y }
}

// Each of two neighboring edges reaches at least as far as the other's line.
proof fn neighbors_meet(edge: Edge, next: Edge, container: Polygon, index: Int, shape: [Polygon]) {
  require 0 <= index < container.corners.size, is_room_edge(edge, container, index, shape)
  require is_room_edge(
    next,
    container,
    if index + 1 < container.corners.size { index + 1 } else { 0 },
    shape,
  )
  claim cross(edge.step, next.step) > 0
  claim cross(next.step, edge.end()) <= cross(next.step, next.start)
  claim cross(edge.step, next.start) <= cross(edge.step, edge.start)

  polygon.turns_left(container, index)
  after = if index + 1 < container.corners.size { index + 1 } else { 0 }
  (from, to) = (container.corners[index], container.corners[after])
  prove edge.step == between(from, to)
  outer = outer_corner(edge, container, index, shape)
  next_outer = outer_corner(next, container, after, shape)
  prove leftness(next.step, next_outer) <= leftness(next.step, outer)
  prove leftness(edge.step, outer) <= leftness(edge.step, next_outer)
  prove edge.end() == between(outer, to) and next.start == between(next_outer, to)
}

proof fn room_edge_passes(
  room: Region,
  container: Polygon,
  shape: [Polygon],
  spot: Spot,
  index: Int,
) {
  require is_room(room.edges, container, shape), room.includes(spot)
  require 0 <= index < room.edges.size, side(room.edges[index], spot) == 0
  claim room.edges[index].passes(spot)

  edges = room.edges
  before = if index > 0 { index - 1 } else { edges.size - 1 }
  after = if index + 1 < edges.size { index + 1 } else { 0 }
  neighbors_meet(edges[before], edges[index], container, before, shape)
  neighbors_meet(edges[index], edges[after], container, index, shape)
  is_cut_off(edges[index], edges[index].start, edges[before], spot)
  is_cut_off(edges[index], edges[index].end(), edges[after], spot)
  is_on_edge(edges[index], spot)
}

proof fn room_is_outlined(room: Region, container: Polygon, shape: [Polygon]) {
  require is_room(room.edges, container, shape)
  claim room.is_outlined() and room.has_floor()

  prove every spot: Spot {
    if room.includes(spot) and not room.has_inside(spot) {
      any edge in room.edges { edge.passes(spot) }
    }
  } by {
    if room.edges.find_where(edge => side(edge, spot) <= 0) is some(index) {
      room_edge_passes(room, container, shape, spot, index)
    }
  }

  last = room.edges.size - 1
  polygon.turns_left(container, last)
  polygon.steps_are_in_order(container.corners, 0, last)
  prove room.edges[0].step.x > 0 or room.edges[last].step.x > 0
}
