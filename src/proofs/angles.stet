// The order of vectors by angle.

import ../vector { Vector, cross, has_smaller_angle }

pub spec fn is_zero(a: Vector) -> Bool { a.x == 0 and a.y == 0 }

// Both vectors have an angle, and a's is no larger than b's.
pub spec fn is_up_to(a: Vector, b: Vector) -> Bool {
  not is_zero(a) and not is_zero(b) and not has_smaller_angle(b, a)
}

// b is between a and c. So the order is transitive, and if the turn from a to c is a left turn,
// then so are the turns to b and from it.
pub proof fn in_between(a: Vector, b: Vector, c: Vector) {
  require is_up_to(a, b), is_up_to(b, c)
  claim is_up_to(a, c)
  claim if cross(a, c) >= 0 { cross(a, b) >= 0 and cross(b, c) >= 0 }
}

pub proof fn are_parallel(line: Vector, a: Vector, b: Vector) {
  require not is_zero(line), cross(line, a) == 0, cross(line, b) == 0
  claim cross(a, b) == 0
}

// What's to the left of a vector is to the right of one that points the other way.
pub proof fn are_opposite(a: Vector, b: Vector, other: Vector) {
  require not is_zero(a), not is_zero(b), cross(a, b) == 0, a.is_rising() != b.is_rising()
  claim if cross(a, other) > 0 { cross(b, other) < 0 }
}
