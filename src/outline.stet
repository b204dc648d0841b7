// Lists of points that go around something: how to step along one, and how to clean one up.

part proofs/straightening, proofs/tracing

import ./meaning {
  are_in_line, crossing, crossings, is_along_an_edge, nth_corner, nth_step, point_of, points_of,
  runs_along, side_at, traces, winding,
}
import ./position { Spot }
import ./proofs/angles { is_zero }
import ./proofs/rings
import ./vector { Coordinate, Point, Vector, between, cross, dot }

pub data OutOfRange { number: i128 }

// Fails for the first number that's too large to be a coordinate.
pub fn checked_points(pairs: [(Int, Int)]) -> List<Point> fails OutOfRange {
  claim fails == any pair in pairs { point_of(pair) is none }
  claim if fails OutOfRange { number } { Int.of(number) is not none }
  claim if succeeds { result == points_of(pairs) }

  var points = List<Point>()
  for (x, y) in pairs { points.push(checked_point(x, y)) }
  points
}

pub fn checked_point(x: i128, y: i128) -> Point fails OutOfRange {
  Point {
    x: Coordinate.of(x) else fail OutOfRange { number: x },
    y: Coordinate.of(y) else fail OutOfRange { number: y },
  }
}

// Returns the corners at which an outline turns, in its own direction, from the lowest. Returns
// none if it has no area because its points are all on one line.
pub fn cleaned(take given: List<Point>) -> List<Point>? {
  claim if result is some(corners) {
    corners.size > 0 and traces_forward(given, corners) and rings.wind_alike(corners, given)
  }

  spec all = given
  points = without_repeats(given)
  if is_flat(points) { return none }

  turns = turning_points(points)
  lowest = try turns.find_min_by(corner => (corner.y, corner.x))
  corners = turns[lowest..] + turns[..lowest]
  proof rings.may_start_anywhere(turns, lowest, corners)
  proof stages_trace(all, points, turns, corners)
  corners
}

// The same, but reversed if that makes it turn left at its lowest corner.
pub fn cleaned_counterclockwise(take given: List<Point>) -> List<Point>? {
  claim if result is some(corners) {
    traces(given, corners)
      and (rings.wind_alike(corners, given) or rings.wind_oppositely(corners, given))
  }

  spec all = given
  var corners = try cleaned(given)
  spec forward = corners
  if cross(step_to(corners, 0), step_from(corners, 0)) < 0 {
    corners[1..].reverse()
    proof rings.turning_back_negates(forward, corners)
    proof turning_back_traces(all, forward, corners)
  }

  corners
}

// Leaves out each point that's the same as the one before it, and a last one that repeats the
// first.
fn without_repeats(take points: List<Point>) -> List<Point> {
  claim every point: Point { result.has(point) == points.has(point) }
  claim result.size < 2 or always_moves(result)
  claim rings.wind_alike(result, points)
  claim every at, point in points {
    nth_corner(points, at + 1) == point or has_step(result, point, nth_corner(points, at + 1))
  }

  spec given = points
  points.dedup()
  proof dedup_keeps_steps(given)
  proof rings.repeats_add_nothing(given)
  if points.size > 1 and points[0] == points[points.size - 1] { _ = points.pop() }
  points
}

// Whether the points are all on one line. The first two have to differ.
fn is_flat(points: [Point]) -> Bool {
  [first, second, ..] = points else return true
  points.all(point => cross(between(first, second), between(first, point)) == 0)
}

// Leaves out the points where the outline carries straight on. One where it doubles back is kept,
// so that the outline is then refused.
fn turning_points(points: [Point]) -> List<Point> {
  proved require always_moves(points)
  claim every corner in result { points.has(corner) }
  claim result.is_empty() or runs_along(points, result)
  claim result.is_empty() or rings.wind_alike(result, points)

  var corners = List<Point>()
  spec var first = 0
  spec var last = -1
  for at, point in points {
    invariant -1 <= last < at and (last == -1) == corners.is_empty()
    invariant every skipped in last + 1..at { goes_straight(points, skipped) }
    invariant corners.is_empty() or spans(points, first, last, corners)

    (before, after) = (step_to(points, at), step_from(points, at))
    if cross(before, after) != 0 or dot(before, after) < 0 {
      proof if last >= 0 { spans_one_more(points, first, last, corners, at) }
      proof if last >= 0 { crosses_one_more(points, first, last, corners, at) }
      spec first = if last < 0 { at } else { first }
      spec last = at
      corners.push(point)
    }
  }

  proof if last >= 0 { closes_up(points, first, last, corners) }
  proof if last >= 0 { crosses_all_around(points, first, last, corners) }
  corners
}

// Counts on around the polygon, for up to one more lap.
pub fn corner_at(corners: [Point], at: Int) -> Point {
  require 0 <= at < 2 * corners.size

  corners[if at < corners.size { at } else { at - corners.size }]
}

// Returns the vector from a corner to the next one.
pub fn step_from(corners: [Point], at: Size) -> Vector {
  require at < corners.size
  claim result == nth_step(corners, at)

  between(corners[at], corner_at(corners, at + 1))
}

fn step_to(corners: [Point], at: Size) -> Vector {
  require at < corners.size

  step_from(corners, if at == 0 { corners.size - 1 } else { at - 1 })
}
