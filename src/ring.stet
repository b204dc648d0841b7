// The outline of a figure, or one of its holes, and the checks that a drawing has to pass.

import ./meaning { goes_around, winding }
import ./outline { checked_points, cleaned_counterclockwise, corner_at }
import ./position { Spot }
import ./segment { Segment }
import ./vector { Point, max_coordinate, side_of }

// A loop that never meets itself. It runs counterclockwise from its lowest corner, and turns at
// every corner.
pub type Ring { pub readonly corners: List<Point> } where corners.size >= 3

// What's wrong with a ring. If several of these apply, the first is given.
pub type RingFault = out_of_range(Int) | no_area | meets_itself | not_inside | meets_earlier_hole

RingFault is Shown {
  fn text(self) -> Text {
    match self {
      :out_of_range(number) => "has the coordinate {number}, further than {max_coordinate} from 0"
      :no_area => "has no area"
      :meets_itself => "crosses, touches or doubles back on itself"
      :not_inside => "isn't strictly inside the outline"
      :meets_earlier_hole => "shares a point with an earlier hole"
    }
  }
}

pub fn Ring.new(drawn: [(Int, Int)]) -> Ring fails RingFault {
  claim if succeeds { follows(result.corners, drawn) }

  points = checked_points(drawn) catch error { fail :out_of_range(Int(error.number)) }
  corners = cleaned_counterclockwise(points) else fail :no_area
  if corners.size < 3 or meets_itself(edges_of(corners)) { fail :meets_itself }
  Ring { corners }
}

pub fn Ring.new_hole(drawn: [(Int, Int)], outline: Ring, earlier: [Ring]) -> Ring fails RingFault {
  claim if succeeds { follows(result.corners, drawn) }

  hole = Ring(drawn)

  // If two rings don't meet, then each is all inside the other or all outside, so one corner tells.
  if hole.meets(outline) or not hole.starts_in(outline) { fail :not_inside }
  if earlier.any(other => hole.meets(other) or hole.starts_in(other) or other.starts_in(hole)) {
    fail :meets_earlier_hole
  }

  hole
}

fn edges_of(corners: [Point]) -> List<Segment> {
  List.filled_by(corners.size, at => Segment { from: corners[at], to: corner_at(corners, at + 1) })
}

// Neighbors always share a corner, so they aren't compared. Where an edge doubles back along the
// last, the shorter one ends on the longer, and so its other neighbor meets that too.
fn meets_itself(edges: [Segment]) -> Bool {
  any at in 2..edges.size {
    first = if at == edges.size - 1 { 1 } else { 0 }
    edges[first..at - 1].any(other => other.meets(edges[at]))
  }
}

fn Ring.meets(self, other: Ring) -> Bool {
  others = edges_of(other.corners)
  edges_of(@corners).any(edge => others.any(another => edge.meets(another)))
}

// Whether the first corner is inside the other ring, given that it isn't on it. It is if a line
// from there to the right crosses an odd number of edges.
fn Ring.starts_in(self, other: Ring) -> Bool {
  start = @corners[0]
  crossed = edges_of(other.corners).count(edge => {
    (low, high) = if edge.from.y < edge.to.y { (edge.from, edge.to) } else { (edge.to, edge.from) }
    low.y <= start.y < high.y and side_of(low, high, start) > 0
  })

  crossed % 2 == 1
}

// The corners go around just the spots that the drawn ring does.
pub spec fn follows(corners: [Point], drawn: [(Int, Int)]) -> Bool {
  opaque
  every spot: Spot { (winding(corners, spot) != 0) == goes_around(drawn, spot) }
}
