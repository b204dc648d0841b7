// Why only the outermost corner of the shape matters to each edge of the container.

part of region

spec fn is_corner_of(shape: [Polygon], corner: Point) -> Bool {
  any piece in shape { piece.corners.has(corner) }
}

spec fn is_right_of_all(shape: [Polygon], direction: Vector, point: Point) -> Bool {
  every piece in shape {
    every corner in piece.corners { leftness(direction, point) <= leftness(direction, corner) }
  }
}

// The room's edge holds the positions that put the outermost corner on that edge of the container.
spec fn is_room_edge(edge: Edge, container: Polygon, index: Int, shape: [Polygon]) -> Bool {
  edge.step == nth_step(container.corners, index) and any corner: Point {
    edge.start == between(corner, nth_corner(container.corners, index))
      and is_corner_of(shape, corner)
      and is_right_of_all(shape, edge.step, corner)
  }
}

pub spec fn is_room(edges: [Edge], container: Polygon, shape: [Polygon]) -> Bool {
  edges.size == container.corners.size
    and every index in 0..edges.size { is_room_edge(edges[index], container, index, shape) }
}

proof fn edge_decides(
  edge: Edge,
  from: Point,
  outermost: Point,
  shape: [Polygon],
  at: Position,
  clearance: Clearance,
) {
  require edge.start == between(outermost, from)
  require is_corner_of(shape, outermost), is_right_of_all(shape, edge.step, outermost)
  claim keeps_left(shape, at, from, edge.step, clearance)
    == (side(edge, spot_of(at)) >= least_side(clearance))
}

proof fn edges_decide(
  edges: [Edge],
  container: Polygon,
  shape: [Polygon],
  at: Position,
  clearance: Clearance,
) {
  require is_room(edges, container, shape)
  claim is_within(shape, at, container, clearance)
    == every edge in edges { side(edge, spot_of(at)) >= least_side(clearance) }

  prove every index, from in container.corners {
    keeps_left(shape, at, from, nth_step(container.corners, index), clearance)
      == (side(edges[index], spot_of(at)) >= least_side(clearance))
  } by {
    edge = edges[index]
    prove every corner: Point {
      if edge.start == between(corner, from)
          and is_corner_of(shape, corner)
          and is_right_of_all(shape, edge.step, corner) {
        keeps_left(shape, at, from, edge.step, clearance)
          == (side(edge, spot_of(at)) >= least_side(clearance))
      }
    } by {
      edge_decides(edge, from, corner, shape, at, clearance)
    }
  }
}

pub proof fn room_decides(room: Region, container: Polygon, shape: [Polygon], at: Position) {
  require is_room(room.edges, container, shape)
  claim is_within(shape, at, container, :may_touch) == (room.locate(at) != :outside)
  claim is_within(shape, at, container, :needs_gap) == (room.locate(at) == :inside)

  edges_decide(room.edges, container, shape, at, :may_touch)
  edges_decide(room.edges, container, shape, at, :needs_gap)  // This gives the second claim.
}
