// What it means for a shape to fit, in terms of its corners alone. Only claims use these.

import ./polygon { Polygon, nth_step }
import ./position { Position }
import ./vector { Point }

// A vector of any size.
pub spec data Arrow { x: Int, y: Int }

// Move a corner of the shape to a position, and stand on it, facing in some direction. This is
// positive if the fixed point is then to your left, and 0 if it's dead ahead or behind.
pub spec fn side_seen(direction: Arrow, corner: Point, at: Position, fixed: Point) -> Int {
  x = (fixed.x - corner.x) * at.denominator - at.x_numerator
  y = (fixed.y - corner.y) * at.denominator - at.y_numerator
  direction.x * y - direction.y * x
}

// Whether some straight line has the moved piece on one side, and the fixed part on the other. With
// a margin of 0, both may touch the line. With a margin of 1, there has to be a gap, however small.
pub spec fn can_separate(piece: Polygon, at: Position, part: Polygon, margin: Int) -> Bool {
  any direction: Arrow { separates(direction, piece, at, part, margin) }
}

pub spec fn separates(
  direction: Arrow,
  piece: Polygon,
  at: Position,
  part: Polygon,
  margin: Int,
) -> Bool {
  (direction.x != 0 or direction.y != 0) and every corner in piece.corners {
    every fixed in part.corners { side_seen(direction, corner, at, fixed) >= margin }
  }
}

// Two convex polygons share no interior point exactly when a line separates them.
pub spec fn overlaps(piece: Polygon, at: Position, part: Polygon) -> Bool {
  not can_separate(piece, at, part, 0)
}

pub spec fn touches(piece: Polygon, at: Position, part: Polygon) -> Bool {
  can_separate(piece, at, part, 0) and not can_separate(piece, at, part, 1)
}
