// What it means for a shape to fit, in terms of its corners alone. Only claims use these.

import ./polygon { Polygon, nth_corner, nth_step, points_of }
import ./position { Position, Spot }
import ./ratio { Ratio, is_less }
import ./vector { Point, Vector }

// A container is a convex hull, less any walls that fill its notches and holes.
pub spec data Layout {
  shape: List<Polygon>,
  hull: Polygon,
  walls: List<Polygon>,
  obstacles: List<List<Polygon>>,
}

pub spec fn Layout.fits(self, at: Position) -> Bool {
  @contains(at) and every obstacle in @obstacles { not overlaps_obstacle(@shape, at, obstacle) }
}

pub spec fn Layout.contains(self, at: Position) -> Bool {
  is_within(@shape, at, @hull, 0) and not overlaps_obstacle(@shape, at, @walls)
}

pub spec fn Layout.touches_container(self, at: Position) -> Bool {
  not is_within(@shape, at, @hull, 1) or touches_obstacle(@shape, at, @walls)
}

pub spec fn Layout.overlaps(self, at: Position, index: Int) -> Bool {
  0 <= index < @obstacles.size and overlaps_obstacle(@shape, at, @obstacles[index])
}

pub spec fn Layout.touches(self, at: Position, index: Int) -> Bool {
  0 <= index < @obstacles.size and touches_obstacle(@shape, at, @obstacles[index])
}

// A vector of any size.
pub spec data Arrow { x: Int, y: Int }

// Move a corner of the shape to a position, and stand on it, facing in some direction. This is
// positive if the fixed point is then to your left, and 0 if it's dead ahead or behind.
pub spec fn side_seen(direction: Arrow, corner: Point, at: Position, fixed: Point) -> Int {
  x = (fixed.x - corner.x) * at.denominator - at.x_numerator
  y = (fixed.y - corner.y) * at.denominator - at.y_numerator
  direction.x * y - direction.y * x
}

// Whether some straight line has the moved piece on one side, and the fixed part on the other. With
// a margin of 0, both may touch the line. With a margin of 1, there has to be a gap, however small.
pub spec fn can_separate(piece: Polygon, at: Position, part: Polygon, margin: Int) -> Bool {
  any direction: Arrow { separates(direction, piece, at, part, margin) }
}

pub spec fn separates(
  direction: Arrow,
  piece: Polygon,
  at: Position,
  part: Polygon,
  margin: Int,
) -> Bool {
  (direction.x != 0 or direction.y != 0) and every corner in piece.corners {
    every fixed in part.corners { side_seen(direction, corner, at, fixed) >= margin }
  }
}

// Two convex polygons share no interior point exactly when a line separates them.
pub spec fn overlaps(piece: Polygon, at: Position, part: Polygon) -> Bool {
  not can_separate(piece, at, part, 0)
}

pub spec fn touches(piece: Polygon, at: Position, part: Polygon) -> Bool {
  can_separate(piece, at, part, 0) and not can_separate(piece, at, part, 1)
}

pub spec fn overlaps_obstacle(shape: [Polygon], at: Position, obstacle: [Polygon]) -> Bool {
  any part in obstacle {
    any piece in shape { overlaps(piece, at, part) }
  }
}

pub spec fn touches_obstacle(shape: [Polygon], at: Position, obstacle: [Polygon]) -> Bool {
  any part in obstacle {
    any piece in shape { touches(piece, at, part) }
  }
}

// Whether every corner of the moved shape is on the inner side of every edge of the container. With
// a margin of 0 it may be on the edge, and with 1 it may not.
pub spec fn is_within(shape: [Polygon], at: Position, container: Polygon, margin: Int) -> Bool {
  every index, fixed in container.corners {
    keeps_left(shape, at, fixed, nth_step(container.corners, index), margin)
  }
}

pub spec fn keeps_left(
  shape: [Polygon],
  at: Position,
  from: Point,
  step: Vector,
  margin: Int,
) -> Bool {
  every piece in shape {
    every corner in piece.corners {
      side_seen(Arrow { x: step.x, y: step.y }, corner, at, from) <= -margin
    }
  }
}

// Whether a line separates two polygons that have both been moved.
pub spec fn are_apart(a: Polygon, a_at: Position, b: Polygon, b_at: Position) -> Bool {
  any direction: Arrow {
    (direction.x != 0 or direction.y != 0) and every left in a.corners {
      every right in b.corners {
        not is_less(leftness_at(direction, left, a_at), leftness_at(direction, right, b_at))
      }
    }
  }
}

// Measures how far a moved corner is to the left, for someone who faces in the given direction.
pub spec fn leftness_at(direction: Arrow, corner: Point, at: Position) -> Ratio {
  (x, y) = (corner.x * at.denominator + at.x_numerator, corner.y * at.denominator + at.y_numerator)
  Ratio { part: direction.x * y - direction.y * x, whole: at.denominator }
}

// This is positive if the spot is to the left of the line through two points, and 0 if it's on it.
pub spec fn side_at(from: Point, to: Point, spot: Spot) -> Int {
  (to.x - from.x) * (spot.y - from.y * spot.scale)
    - (to.y - from.y) * (spot.x - from.x * spot.scale)
}

// With a margin of 0, the spot is in the polygon or on its edge. With 1, it's strictly inside.
pub spec fn holds(polygon: Polygon, spot: Spot, margin: Int) -> Bool {
  every at, corner in polygon.corners {
    side_at(corner, nth_corner(polygon.corners, at + 1), spot) >= margin
  }
}

// A figure's rings, just as the caller gave them.
pub spec data Drawing { outline: List<(Int, Int)>, holes: List<List<(Int, Int)>> }

// The outline goes around the spot, and no hole does.
pub spec fn Drawing.is_material(self, spot: Spot) -> Bool {
  goes_around(@outline, spot) and every hole in @holes { not goes_around(hole, spot) }
}

pub spec fn goes_around(drawn: [(Int, Int)], spot: Spot) -> Bool {
  winding(points_of(drawn), spot) != 0
}

// No material is lost, none is gained, and none is inside two pieces.
pub spec fn Drawing.is_cut_into(self, pieces: [Polygon], spot: Spot) -> Bool {
  if @is_material(spot) {
    pieces.any(piece => holds(piece, spot, 0)) and pieces.count(piece => holds(piece, spot, 1)) <= 1
  } else {
    not pieces.any(piece => holds(piece, spot, 1))
  }
}

// The material is what's in the hull and in no wall.
pub spec fn Drawing.is_bounded_by(self, hull: Polygon, walls: [Polygon], spot: Spot) -> Bool {
  if @is_material(spot) {
    holds(hull, spot, 0) and not walls.any(wall => holds(wall, spot, 1))
  } else {
    not holds(hull, spot, 1) or walls.any(wall => holds(wall, spot, 0))
  }
}

// Every spot inside the moved shape's pieces is on the material.
pub spec fn Drawing.carries(self, shape: [Polygon], at: Position) -> Bool {
  every piece in shape {
    every spot: Spot { not holds(piece, spot, 1) or @is_material(moved(spot, at)) }
  }
}

pub spec fn moved(spot: Spot, at: Position) -> Spot {
  opaque
  Spot {
    x: spot.x * at.denominator + at.x_numerator * spot.scale,
    y: spot.y * at.denominator + at.y_numerator * spot.scale,
    scale: spot.scale * at.denominator,
  }
}

// How many times a ring goes counterclockwise around a spot. One that's on the ring counts as if it
// were a hair to the right, and a much finer hair higher.
pub spec fn winding(ring: [Point], spot: Spot) -> Int {
  opaque
  crossings(ring, ring.size, spot)
}

// Adds up `crossing` over the ring's first edges.
pub spec fn crossings(ring: [Point], count: Int, spot: Spot) -> Int {
  if count <= 0 { return 0 }
  crossings(ring, count - 1, spot)
    + crossing(nth_corner(ring, count - 1), nth_corner(ring, count), spot)
}

// This is 1 if an edge passes the spot's right on its way up, and -1 if it does on its way down.
pub spec fn crossing(from: Point, to: Point, spot: Spot) -> Int {
  opaque
  if is_above(from, spot) == is_above(to, spot) { return 0 }
  if is_above(to, spot) {
    Int(side_at(from, to, spot) > 0)
  } else {
    -Int(side_at(to, from, spot) > 0)
  }
}

pub spec fn is_above(point: Point, spot: Spot) -> Bool { point.y * spot.scale > spot.y }

// This is why a cut changes no winding: it's an edge each way.
pub proof fn there_and_back(a: Point, b: Point, spot: Spot) {
  about crossing(a, b, spot)
  claim crossing(a, b, spot) + crossing(b, a, spot) == 0
}

// Whether a has the smaller y, or the same y and the smaller x.
pub spec fn is_lower(a: Spot, b: Spot) -> Bool {
  is_less(y_of(a), y_of(b)) or (not is_less(y_of(b), y_of(a)) and is_less(x_of(a), x_of(b)))
}

// Whether a is closer to the target, or is as close and lower.
pub spec fn is_nearer(a: Spot, b: Spot, target: Vector) -> Bool {
  (for_a, for_b) = (distance_squared(a, target), distance_squared(b, target))
  is_less(for_a, for_b) or (not is_less(for_b, for_a) and is_lower(a, b))
}

pub spec fn x_of(spot: Spot) -> Ratio { Ratio { part: spot.x, whole: spot.scale } }

pub spec fn y_of(spot: Spot) -> Ratio { Ratio { part: spot.y, whole: spot.scale } }

pub spec fn distance_squared(spot: Spot, target: Vector) -> Ratio {
  (x, y) = (spot.x - target.x * spot.scale, spot.y - target.y * spot.scale)
  Ratio { part: x * x + y * y, whole: spot.scale * spot.scale }
}

// Both coordinates are whole multiples of the step.
pub spec fn is_on_grid(at: Position, step: Int) -> Bool {
  step > 0 and at.denominator == 1 and at.x_numerator % step == 0 and at.y_numerator % step == 0
}

// Whether a position is on the grid, and less than a step from the start along each axis.
pub spec fn is_in_reach(at: Position, start: Position, step: Int) -> Bool {
  move = move_between(start, at)
  is_on_grid(at, step) and move.x.abs() < step * move.scale and move.y.abs() < step * move.scale
}

// This is `is_nearer`, for a start that needn't be whole.
pub spec fn is_nearer_to(a: Position, b: Position, start: Position) -> Bool {
  is_nearer(move_between(start, a), move_between(start, b), Vector { x: 0, y: 0 })
}

pub spec fn move_between(from: Position, to: Position) -> Spot {
  Spot {
    x: to.x_numerator * from.denominator - from.x_numerator * to.denominator,
    y: to.y_numerator * from.denominator - from.y_numerator * to.denominator,
    scale: from.denominator * to.denominator,
  }
}
