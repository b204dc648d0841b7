// The words of the public claims: what it means for a shape to fit, in terms of its corners alone,
// and for a polygon, a figure or a footprint to be right. Only claims use these.

import ./clearance { Clearance }
import ./polygon { Polygon }
import ./position { Position, Spot }
import ./ratio { Ratio, is_less }
import ./vector { Coordinate, Point, Vector, between, cross, has_smaller_angle }

// A container is a convex hull, less any walls that fill its notches and holes. Each polygon of the
// shape is called a piece, and each that's in its way, as a wall or in an obstacle, a barrier.
pub spec data Layout {
  shape: List<Polygon>,
  hull: Polygon,
  walls: List<Polygon>,
  obstacles: List<List<Polygon>>,
}

pub spec fn Layout.fits(self, at: Position) -> Bool {
  @contains(at) and every obstacle in @obstacles { not overlaps_obstacle(@shape, at, obstacle) }
}

pub spec fn Layout.contains(self, at: Position) -> Bool {
  is_within(@shape, at, @hull, :may_touch) and not overlaps_obstacle(@shape, at, @walls)
}

pub spec fn Layout.touches_container(self, at: Position) -> Bool {
  not is_within(@shape, at, @hull, :needs_gap) or touches_obstacle(@shape, at, @walls)
}

pub spec fn Layout.overlaps(self, at: Position, index: Int) -> Bool {
  0 <= index < @obstacles.size and overlaps_obstacle(@shape, at, @obstacles[index])
}

pub spec fn Layout.touches(self, at: Position, index: Int) -> Bool {
  0 <= index < @obstacles.size and touches_obstacle(@shape, at, @obstacles[index])
}

// A vector of any size.
pub spec data Arrow { x: Int, y: Int }

// Move a corner of the shape to a position, and stand on it, facing in some direction. This is
// positive if the fixed point is then to your left, and 0 if it's dead ahead or behind.
pub spec fn side_seen(direction: Arrow, corner: Point, at: Position, fixed: Point) -> Int {
  x = (fixed.x - corner.x) * at.denominator - at.x_numerator
  y = (fixed.y - corner.y) * at.denominator - at.y_numerator
  direction.x * y - direction.y * x
}

// The least that a measure of sides may be. Those are whole numbers, so any gap gives at least 1.
pub spec fn least_side(clearance: Clearance) -> Int {
  match clearance {
    :may_touch => 0
    :needs_gap => 1
  }
}

// Whether some straight line has the moved piece on one side, and the barrier on the other. Either
// both may touch the line, or there has to be a gap, however small.
pub spec fn can_separate(
  piece: Polygon,
  at: Position,
  barrier: Polygon,
  clearance: Clearance,
) -> Bool {
  any direction: Arrow { separates(direction, piece, at, barrier, clearance) }
}

pub spec fn separates(
  direction: Arrow,
  piece: Polygon,
  at: Position,
  barrier: Polygon,
  clearance: Clearance,
) -> Bool {
  (direction.x != 0 or direction.y != 0) and every corner in piece.corners {
    every fixed in barrier.corners {
      side_seen(direction, corner, at, fixed) >= least_side(clearance)
    }
  }
}

// Two convex polygons share no interior point exactly when a line separates them.
pub spec fn overlaps(piece: Polygon, at: Position, barrier: Polygon) -> Bool {
  not can_separate(piece, at, barrier, :may_touch)
}

pub spec fn touches(piece: Polygon, at: Position, barrier: Polygon) -> Bool {
  can_separate(piece, at, barrier, :may_touch) and not can_separate(piece, at, barrier, :needs_gap)
}

pub spec fn overlaps_obstacle(shape: [Polygon], at: Position, obstacle: [Polygon]) -> Bool {
  any barrier in obstacle {
    any piece in shape { overlaps(piece, at, barrier) }
  }
}

pub spec fn touches_obstacle(shape: [Polygon], at: Position, obstacle: [Polygon]) -> Bool {
  any barrier in obstacle {
    any piece in shape { touches(piece, at, barrier) }
  }
}

// Whether every corner of the moved shape is on the inner side of every edge of the container.
pub spec fn is_within(
  shape: [Polygon],
  at: Position,
  container: Polygon,
  clearance: Clearance,
) -> Bool {
  every index, fixed in container.corners {
    keeps_left(shape, at, fixed, nth_step(container.corners, index), clearance)
  }
}

pub spec fn keeps_left(
  shape: [Polygon],
  at: Position,
  from: Point,
  step: Vector,
  clearance: Clearance,
) -> Bool {
  every piece in shape {
    every corner in piece.corners {
      side_seen(Arrow { x: step.x, y: step.y }, corner, at, from) <= -least_side(clearance)
    }
  }
}

// Whether a line separates two polygons that have both been moved.
pub spec fn are_apart(a: Polygon, a_at: Position, b: Polygon, b_at: Position) -> Bool {
  any direction: Arrow {
    (direction.x != 0 or direction.y != 0) and every left in a.corners {
      every right in b.corners {
        not is_less(leftness_at(direction, left, a_at), leftness_at(direction, right, b_at))
      }
    }
  }
}

// Measures how far a moved corner is to the left, for someone who faces in the given direction.
pub spec fn leftness_at(direction: Arrow, corner: Point, at: Position) -> Ratio {
  (x, y) = (corner.x * at.denominator + at.x_numerator, corner.y * at.denominator + at.y_numerator)
  Ratio { numerator: direction.x * y - direction.y * x, denominator: at.denominator }
}

// Any part that's clear of the footprint is clear of the moved polygon, where that really is.
pub spec fn keeps_parts_apart(footprint: Polygon, polygon: Polygon, at: Position) -> Bool {
  every next: Polygon {
    every next_at: Position {
      overlaps(next, next_at, footprint) or are_apart(polygon, at, next, next_at)
    }
  }
}

// Along each axis, the point is less than 1 from the same one of the moved corners.
pub spec fn is_close(point: Point, corners: [Point], at: Position) -> Bool {
  any corner in corners {
    rounds_to(at.x_numerator, at.denominator, point.x - corner.x)
      and rounds_to(at.y_numerator, at.denominator, point.y - corner.y)
  }
}

pub spec fn rounds_to(numerator: Int, denominator: Int, whole: Int) -> Bool {
  -denominator < whole * denominator - numerator < denominator
}

// These two count on around a list of corners, and have a value for every index.
pub spec fn nth_corner(corners: [Point], at: Int) -> Point {
  corners.get(if at < corners.size { at } else { at - corners.size }) else Point { x: 0, y: 0 }
}

pub spec fn nth_step(corners: [Point], at: Int) -> Vector {
  between(nth_corner(corners, at), nth_corner(corners, at + 1))
}

pub spec fn point_of(pair: (Int, Int)) -> Point? {
  Point { x: try Coordinate.of(pair.0), y: try Coordinate.of(pair.1) }
}

pub spec fn points_of(outline: [(Int, Int)]) -> [Point] {
  outline.map(pair => point_of(pair) else Point { x: 0, y: 0 })
}

// Each edge has a larger angle than the last, so the corners go once around a convex polygon.
pub spec fn is_in_angle_order(corners: [Point]) -> Bool {
  every at in 1..corners.size {
    has_smaller_angle(nth_step(corners, at - 1), nth_step(corners, at))
  }
}

// The outline is the polygon's boundary. It visits every corner, and each of its steps, including
// the one back to its start, goes along an edge. Either they all go forward, or they all go back.
pub spec fn traces(outline: [Point], corners: [Point]) -> Bool {
  (every corner in corners { outline.has(corner) })
    and (runs_along(outline, corners) or runs_against(outline, corners))
}

pub spec fn runs_along(outline: [Point], corners: [Point]) -> Bool {
  every at, point in outline {
    is_along_an_edge(point, nth_corner(outline, at + 1), corners)
  }
}

pub spec fn runs_against(outline: [Point], corners: [Point]) -> Bool {
  every at, point in outline {
    is_along_an_edge(nth_corner(outline, at + 1), point, corners)
  }
}

pub spec fn is_along_an_edge(a: Point, b: Point, corners: [Point]) -> Bool {
  any at, corner in corners { are_in_line(corner, a, b, nth_corner(corners, at + 1)) }
}

// Going straight from one point to another, you come to a and then to b. Any of them may coincide.
pub spec fn are_in_line(from: Point, a: Point, b: Point, to: Point) -> Bool {
  opaque
  cross(between(from, to), between(from, a)) == 0
    and cross(between(from, to), between(from, b)) == 0
    and (from.x <= a.x <= b.x <= to.x or from.x >= a.x >= b.x >= to.x)
    and (from.y <= a.y <= b.y <= to.y or from.y >= a.y >= b.y >= to.y)
}

pub proof fn is_in_line_both_ways(from: Point, a: Point, b: Point, to: Point) {
  about are_in_line(from, a, b, to)
  claim if are_in_line(from, a, b, to) {
    are_in_line(to, b, a, from) and are_in_line(from, a, a, to)
  }
}

// This is positive if the spot is to the left of the line through two points, and 0 if it's on it.
pub spec fn side_at(from: Point, to: Point, spot: Spot) -> Int {
  (to.x - from.x) * (spot.y - from.y * spot.scale)
    - (to.y - from.y) * (spot.x - from.x * spot.scale)
}

// Whether the spot is in the polygon. It may only be on an edge if it may touch.
pub spec fn holds(polygon: Polygon, spot: Spot, clearance: Clearance) -> Bool {
  every at, corner in polygon.corners {
    side_at(corner, nth_corner(polygon.corners, at + 1), spot) >= least_side(clearance)
  }
}

// A figure's rings, just as the caller gave them.
pub spec data Drawing { outline: List<(Int, Int)>, holes: List<List<(Int, Int)>> }

// The outline goes around the spot, and no hole does.
pub spec fn Drawing.is_material(self, spot: Spot) -> Bool {
  goes_around(@outline, spot) and every hole in @holes { not goes_around(hole, spot) }
}

pub spec fn goes_around(drawn: [(Int, Int)], spot: Spot) -> Bool {
  winding(points_of(drawn), spot) != 0
}

// No material is lost, none is gained, and none is inside two pieces.
pub spec fn Drawing.is_cut_into(self, pieces: [Polygon], spot: Spot) -> Bool {
  if @is_material(spot) {
    pieces.any(piece => holds(piece, spot, :may_touch))
      and pieces.count(piece => holds(piece, spot, :needs_gap)) <= 1
  } else {
    not pieces.any(piece => holds(piece, spot, :needs_gap))
  }
}

// The material is what's in the hull and in no wall.
pub spec fn Drawing.is_bounded_by(self, hull: Polygon, walls: [Polygon], spot: Spot) -> Bool {
  if @is_material(spot) {
    holds(hull, spot, :may_touch) and not walls.any(wall => holds(wall, spot, :needs_gap))
  } else {
    not holds(hull, spot, :needs_gap) or walls.any(wall => holds(wall, spot, :may_touch))
  }
}

// Every spot inside the moved shape's pieces is on the material.
pub spec fn Drawing.carries(self, shape: [Polygon], at: Position) -> Bool {
  every piece in shape {
    every spot: Spot {
      not holds(piece, spot, :needs_gap) or @is_material(moved(spot, at))
    }
  }
}

pub spec fn moved(spot: Spot, at: Position) -> Spot {
  opaque
  Spot {
    x: spot.x * at.denominator + at.x_numerator * spot.scale,
    y: spot.y * at.denominator + at.y_numerator * spot.scale,
    scale: spot.scale * at.denominator,
  }
}

// How many times a ring goes counterclockwise around a spot. One that's on the ring counts as if it
// were a hair to the right, and a much finer hair higher.
pub spec fn winding(ring: [Point], spot: Spot) -> Int {
  opaque
  crossings(ring, ring.size, spot)
}

// Adds up `crossing` over the ring's first edges.
pub spec fn crossings(ring: [Point], count: Int, spot: Spot) -> Int {
  if count <= 0 { return 0 }
  crossings(ring, count - 1, spot)
    + crossing(nth_corner(ring, count - 1), nth_corner(ring, count), spot)
}

// This is 1 if an edge passes the spot's right on its way up, and -1 if it does on its way down.
pub spec fn crossing(from: Point, to: Point, spot: Spot) -> Int {
  opaque
  if is_above(from, spot) == is_above(to, spot) { return 0 }
  if is_above(to, spot) {
    Int(side_at(from, to, spot) > 0)
  } else {
    -Int(side_at(to, from, spot) > 0)
  }
}

pub spec fn is_above(point: Point, spot: Spot) -> Bool { point.y * spot.scale > spot.y }

// This is why a cut changes no winding: it's an edge each way.
pub proof fn there_and_back(a: Point, b: Point, spot: Spot) {
  about crossing(a, b, spot)
  claim crossing(a, b, spot) + crossing(b, a, spot) == 0
}

// Whether a has the smaller y, or the same y and the smaller x.
pub spec fn is_lower(a: Spot, b: Spot) -> Bool {
  is_less(y_of(a), y_of(b)) or (not is_less(y_of(b), y_of(a)) and is_less(x_of(a), x_of(b)))
}

// Whether a is closer to the target, or is as close and lower.
pub spec fn is_nearer(a: Spot, b: Spot, target: Vector) -> Bool {
  (for_a, for_b) = (distance_squared(a, target), distance_squared(b, target))
  is_less(for_a, for_b) or (not is_less(for_b, for_a) and is_lower(a, b))
}

pub spec fn x_of(spot: Spot) -> Ratio { Ratio { numerator: spot.x, denominator: spot.scale } }

pub spec fn y_of(spot: Spot) -> Ratio { Ratio { numerator: spot.y, denominator: spot.scale } }

pub spec fn distance_squared(spot: Spot, target: Vector) -> Ratio {
  (x, y) = (spot.x - target.x * spot.scale, spot.y - target.y * spot.scale)
  Ratio { numerator: x * x + y * y, denominator: spot.scale * spot.scale }
}

// Both coordinates are whole multiples of the step.
pub spec fn is_on_grid(at: Position, step: Int) -> Bool {
  step > 0 and at.denominator == 1 and at.x_numerator % step == 0 and at.y_numerator % step == 0
}

// Whether a position is on the grid, and less than a step from the start along each axis.
pub spec fn is_in_reach(at: Position, start: Position, step: Int) -> Bool {
  move = move_between(start, at)
  is_on_grid(at, step) and move.x.abs() < step * move.scale and move.y.abs() < step * move.scale
}

// This is `is_nearer`, for a start that needn't be whole.
pub spec fn is_nearer_to(a: Position, b: Position, start: Position) -> Bool {
  is_nearer(move_between(start, a), move_between(start, b), Vector { x: 0, y: 0 })
}

pub spec fn move_between(from: Position, to: Position) -> Spot {
  Spot {
    x: to.x_numerator * from.denominator - from.x_numerator * to.denominator,
    y: to.y_numerator * from.denominator - from.y_numerator * to.denominator,
    scale: from.denominator * to.denominator,
  }
}
