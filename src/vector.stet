// Whole-number points and vectors. x grows to the right, and y grows upward.

// The ranges of all the other numbers follow from this one. With it, the cross product of two
// vectors just fits in an Int.
pub const max_coordinate = 1_000_000_000
pub const max_offset = 2 * max_coordinate

pub type Coordinate = Int where -max_coordinate <= it <= max_coordinate

// The difference between two coordinates.
pub type Offset = Int where -max_offset <= it <= max_offset

pub data Point { x: Coordinate, y: Coordinate }
pub data Vector { x: Offset, y: Offset }

// Returns the vector that leads from one point to another.
pub fn between(from: Point, to: Point) -> Vector {
  claim from.x + result.x == to.x and from.y + result.y == to.y

  Vector { x: to.x - from.x, y: to.y - from.y }
}

pub fn sum(a: Point, b: Point) -> Vector { Vector { x: a.x + b.x, y: a.y + b.y } }

pub fn opposite(point: Point) -> Point { Point { x: -point.x, y: -point.y } }

// This is positive if b points to the left of a, and 0 if they're parallel.
pub fn cross(a: Vector, b: Vector) -> Int { a.x * b.y - a.y * b.x }

pub fn dot(a: Vector, b: Vector) -> Int { a.x * b.x + a.y * b.y }

// Whether the vector's angle, counterclockwise from the x axis, is under half a turn.
pub fn Vector.is_rising(self) -> Bool { @y > 0 or (@y == 0 and @x > 0) }

// Whether a's angle, counterclockwise from the x axis, is less than b's.
pub fn has_smaller_angle(a: Vector, b: Vector) -> Bool {
  if a.is_rising() == b.is_rising() { cross(a, b) > 0 } else { a.is_rising() }
}

// This is positive if the point is to the left of the line through the other two, and 0 if it's on
// that line.
pub fn side_of(from: Point, to: Point, point: Point) -> Int {
  cross(between(from, to), between(from, point))
}
