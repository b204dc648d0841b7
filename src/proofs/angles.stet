// Lemmas about the order of vectors by angle.

import ../vector { Vector, cross, has_smaller_angle }

pub spec fn is_zero(a: Vector) -> Bool { a.x == 0 and a.y == 0 }

// Both vectors have an angle, and a's is no larger than b's.
pub spec fn is_up_to(a: Vector, b: Vector) -> Bool {
  not is_zero(a) and not is_zero(b) and not has_smaller_angle(b, a)
}

// Left turns add up to a left turn, within the half of the plane above the x axis. Each vector is
// given by its x and y.
pub proof fn turns_add_up(x1: Int, y1: Int, x2: Int, y2: Int, x3: Int, y3: Int) {
  require y1 > 0 or (y1 == 0 and x1 > 0), y2 > 0 or (y2 == 0 and x2 > 0)
  require y3 > 0 or (y3 == 0 and x3 > 0)
  require x1 * y2 >= y1 * x2, x2 * y3 >= y2 * x3
  claim x1 * y3 >= y1 * x3
  claim if x1 * y2 > y1 * x2 or x2 * y3 > y2 * x3 { x1 * y3 > y1 * x3 }

  prove (x1 * y3 - y1 * x3) * y2 == (x1 * y2 - y1 * x2) * y3 + (x2 * y3 - y2 * x3) * y1
}

// The same, for any three vectors, each flipped into the upper half.
proof fn flipped_turns_add_up(a: Vector, b: Vector, c: Vector) {
  require not is_zero(a), not is_zero(b), not is_zero(c)
  claim if flipped_cross(a, b) >= 0 and flipped_cross(b, c) >= 0 {
    flipped_cross(a, c) >= 0
      and if flipped_cross(a, b) > 0 or flipped_cross(b, c) > 0 { flipped_cross(a, c) > 0 }
  }

  (p, q, r) = (flipped(a), flipped(b), flipped(c))
  prove cross(p, q) == flipped_cross(a, b)
  prove cross(q, r) == flipped_cross(b, c)
  prove cross(p, r) == flipped_cross(a, c)
  if cross(p, q) >= 0 and cross(q, r) >= 0 { turns_add_up(p.x, p.y, q.x, q.y, r.x, r.y) }
}

spec fn flipped(a: Vector) -> Vector {
  if a.is_rising() { a } else { Vector { x: -a.x, y: -a.y } }
}

spec fn flipped_cross(a: Vector, b: Vector) -> Int {
  if a.is_rising() == b.is_rising() { cross(a, b) } else { cross(b, a) }
}

// b is between a and c. So the order is transitive, and if the turn from a to c is a left turn,
// then so are its two parts.
pub proof fn in_between(a: Vector, b: Vector, c: Vector) {
  require is_up_to(a, b), is_up_to(b, c)
  claim is_up_to(a, c)
  claim if cross(a, c) >= 0 { cross(a, b) >= 0 and cross(b, c) >= 0 }

  flipped_turns_add_up(a, b, c)
  flipped_turns_add_up(b, c, a)
  flipped_turns_add_up(c, a, b)
}
