// Why only the outermost corner of the shape matters to each edge of the container.

part of region

spec fn is_corner_of(shape: [Polygon], corner: Point) -> Bool {
  any piece in shape { piece.corners.has(corner) }
}

spec fn is_right_of_all(shape: [Polygon], direction: Vector, point: Point) -> Bool {
  every piece in shape {
    every corner in piece.corners { leftness(direction, point) <= leftness(direction, corner) }
  }
}

// The wall holds the positions at which the outermost corner is on this edge of the container.
spec fn is_wall(wall: Edge, container: Polygon, index: Int, shape: [Polygon]) -> Bool {
  wall.step == nth_step(container.corners, index) and any corner: Point {
    wall.start == between(corner, nth_corner(container.corners, index))
      and is_corner_of(shape, corner)
      and is_right_of_all(shape, wall.step, corner)
  }
}

pub spec fn is_room(walls: [Edge], container: Polygon, shape: [Polygon]) -> Bool {
  walls.size == container.corners.size
    and every index in 0..walls.size { is_wall(walls[index], container, index, shape) }
}

proof fn wall_decides(
  wall: Edge,
  from: Point,
  outermost: Point,
  shape: [Polygon],
  at: Position,
  margin: Int,
) {
  require wall.start == between(outermost, from)
  require is_corner_of(shape, outermost), is_right_of_all(shape, wall.step, outermost)
  claim keeps_left(shape, at, from, wall.step, margin) == (side(wall, spot_of(at)) >= margin)
}

proof fn walls_decide(
  walls: [Edge],
  container: Polygon,
  shape: [Polygon],
  at: Position,
  margin: Int,
) {
  require is_room(walls, container, shape)
  claim is_within(shape, at, container, margin)
    == every wall in walls { side(wall, spot_of(at)) >= margin }

  prove every index, from in container.corners {
    keeps_left(shape, at, from, nth_step(container.corners, index), margin)
      == (side(walls[index], spot_of(at)) >= margin)
  } by {
    wall = walls[index]
    prove every corner: Point {
      if wall.start == between(corner, from)
          and is_corner_of(shape, corner)
          and is_right_of_all(shape, wall.step, corner) {
        keeps_left(shape, at, from, wall.step, margin) == (side(wall, spot_of(at)) >= margin)
      }
    } by {
      wall_decides(wall, from, corner, shape, at, margin)
    }
  }
}

pub proof fn room_decides(room: Region, container: Polygon, shape: [Polygon], at: Position) {
  require is_room(room.edges, container, shape)
  claim is_within(shape, at, container, 0) == (room.locate(at) != :outside)
  claim is_within(shape, at, container, 1) == (room.locate(at) == :inside)

  walls_decide(room.edges, container, shape, at, 0)
  walls_decide(room.edges, container, shape, at, 1)  // The same, with touching ruled out.
}
