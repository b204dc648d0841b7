// What a search is looking for, and which of two positions suits it better.

part proofs/goal

import big { Integer }
import ./bounds { Bounds }
import ./meaning { distance_squared, is_lower, is_nearer, x_of, y_of }
import ./position { Denominator, Numerator, Position, Spot, is_same, spot_of, whole_spot }
import ./ratio { Ratio, is_amid, is_less }
import ./region { Edge }
import ./track { Share }
import ./vector { Vector, dot }

pub type Goal = lowest | nearest(Vector)

// The square of the distance to any target, and then y and x. Less is better.
pub type Rank = (i128, Int, Int)

// Whether a is strictly better than b. Of two different positions, one always is, since a tie goes
// to the lower and then to the one further left.
pub fn Goal.prefers(self, a: Position, b: Position) -> Bool {
  claim result == @is_better(spot_of(a), spot_of(b))

  if self is :nearest(target) {
    by_distance = compare_distances(a, b, target)
    if by_distance != 0 { return by_distance < 0 }
  }

  by_y = compare_fractions(a.y_numerator, a.denominator, b.y_numerator, b.denominator)
  if by_y != 0 { return by_y < 0 }
  compare_fractions(a.x_numerator, a.denominator, b.x_numerator, b.denominator) < 0
}

// Puts whole positions in the same order as `prefers`, without big integers.
pub fn Goal.rank(self, point: Vector) -> Rank {
  :nearest(target) = self else return (0, point.y, point.x)
  (x, y) = (i128(point.x - target.x), i128(point.y - target.y))
  (x * x + y * y, point.y, point.x)
}

pub fn Goal.best_within(self, bounds: Bounds) -> Vector {
  claim every spot: Spot {
    if bounds.includes(spot) { not @is_better(spot, whole_spot(result)) }
  } by {
    is_best_within(self, bounds, result, spot)
  }

  :nearest(target) = self else return Vector { x: bounds.left, y: bounds.bottom }
  Vector {
    x: min(max(target.x, bounds.left), bounds.right),
    y: min(max(target.y, bounds.bottom), bounds.top),
  }
}

// Returns the best point of an edge. Positions get steadily worse on either side of it.
pub fn Goal.best_along(self, edge: Edge) -> Share {
  claim every near: Ratio {
    every far: Ratio {
      if near.is_share() and far.is_share() and is_amid(result.ratio(), near, far) {
        not @is_better(edge.at(far), edge.at(near))
      }
    }
  } by {
    worsens_along(self, edge, near, far)
  }

  match self {
    :lowest => if edge.step.is_rising() { track.at_start } else { track.at_end }
    :nearest(target) => nearest_along(edge, target)
  }
}

fn nearest_along(edge: Edge, target: Vector) -> Share {
  numerator = i128(dot(edge.step, target)) - dot(edge.step, edge.start)
  denominator = dot(edge.step, edge.step)
  if numerator <= 0 { return track.at_start }
  if numerator >= denominator { return track.at_end }
  Share { numerator: Int(numerator), denominator }
}

// Returns -1, 0 or 1. Each distance is squared, and multiplied by both denominators squared.
fn compare_distances(a: Position, b: Position, target: Vector) -> Int {
  spec first = distance_squared(spot_of(a), target)
  spec second = distance_squared(spot_of(b), target)
  claim (result < 0) == is_less(first, second) and (result > 0) == is_less(second, first)

  for_a = scaled_distance(a, target).mul(square(b.denominator))
  for_a.compare(scaled_distance(b, target).mul(square(a.denominator)))
}

// Returns the square of the distance times the position's denominator.
fn scaled_distance(position: Position, target: Vector) -> Integer {
  claim result.value() == distance_squared(spot_of(position), target).numerator

  x = position.x_numerator - i128(target.x) * position.denominator
  y = position.y_numerator - i128(target.y) * position.denominator
  square(x).add(square(y))
}

fn square(number: i128) -> Integer {
  claim result.value() == number * number

  wide = Integer.from_i128(number)
  wide.mul(wide)
}

// Returns -1, 0 or 1. The products can take 157 bits.
fn compare_fractions(
  a: Numerator,
  under_a: Denominator,
  b: Numerator,
  under_b: Denominator,
) -> Int {
  spec first = Ratio { numerator: a, denominator: under_a }
  spec second = Ratio { numerator: b, denominator: under_b }
  claim (result < 0) == is_less(first, second) and (result > 0) == is_less(second, first)

  Integer.from_i128(a).mul_int(under_b).compare(Integer.from_i128(b).mul_int(under_a))
}

pub spec fn Goal.is_better(self, a: Spot, b: Spot) -> Bool {
  opaque
  match self {
    :lowest => is_lower(a, b)
    :nearest(target) => is_nearer(a, b, target)
  }
}
