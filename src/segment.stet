// Straight lines between whole points, and how two of them can meet.

import ./vector { Point, side_of }

pub data Segment { from: Point, to: Point }

// Whether the two share a point, even an end.
pub fn Segment.meets(self, other: Segment) -> Bool {
  ranges_meet(@from.x, @to.x, other.from.x, other.to.x)
    and ranges_meet(@from.y, @to.y, other.from.y, other.to.y)
    and @sides_of(other) <= 0
    and other.sides_of(self) <= 0
}

// Whether each passes from one side of the other to its other side.
pub fn Segment.crosses(self, other: Segment) -> Bool {
  @sides_of(other) < 0 and other.sides_of(self) < 0
}

// Of two segments that this one crosses, whether it comes to a before b.
pub fn Segment.reaches_sooner(self, a: Segment, b: Segment) -> Bool {
  a.distance_to(@from) * b.distance_to(@to) < b.distance_to(@from) * a.distance_to(@to)
}

// Measures how far a point is from this line, in a unit that depends on the segment.
fn Segment.distance_to(self, point: Point) -> i128 { i128(side_of(@from, @to, point)).abs() }

// This is -1 if the other's ends are on opposite sides of this line, 0 if one is on it, and else 1.
fn Segment.sides_of(self, other: Segment) -> Int {
  side_of(@from, @to, other.from).sign() * side_of(@from, @to, other.to).sign()
}

// Whether some number is between a and b, and also between c and d.
fn ranges_meet(a: Int, b: Int, c: Int, d: Int) -> Bool {
  min(a, b) <= max(c, d) and min(c, d) <= max(a, b)
}
