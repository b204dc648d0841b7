// Positions as exact fractions.

part proofs/position

import ./vector { Vector }

// This is enough for the largest offset over the largest denominator.
const max_numerator: i128 = 20_000_000_000_000_000_000_000_000_000

pub type Numerator = i128 where -max_numerator <= it <= max_numerator
pub type Denominator = Int where it > 0

// How far a shape is moved from where its polygons were given, which is also where its (0, 0)
// ends up. The two fractions share the smallest denominator that they can, so `==` compares values.
pub type Position {
  pub readonly x_numerator: Numerator,
  pub readonly y_numerator: Numerator,
  pub readonly denominator: Denominator,
}
  claim is_in_lowest_terms(@x_numerator, @y_numerator, @denominator)

Position is Equal

// A position prints as "(7/2, 3)".
Position is Shown {
  fn text(self) -> Text {
    "({fraction_text(@x_numerator, @denominator)}, {fraction_text(@y_numerator, @denominator)})"
  }
}

// Returns the position (x / denominator, y / denominator).
pub fn Position.new(x: Numerator, y: Numerator, denominator: Denominator = 1) -> Position {
  claim result.x_numerator * denominator == x * result.denominator
  claim result.y_numerator * denominator == y * result.denominator

  common = common_factor(x, common_factor(y, denominator))
  proof leaves_lowest_terms(x, y, denominator, common)
  Position { x_numerator: x / common, y_numerator: y / common, denominator: denominator / common }
}

// Returns an approximate (x, y), for drawing. The shape may not quite fit there.
pub fn Position.to_floats(self) -> (F64, F64) {
  (F64(@x_numerator) / F64(@denominator), F64(@y_numerator) / F64(@denominator))
}

pub fn whole(offset: Vector) -> Position {
  claim result.x_numerator == offset.x
    and result.y_numerator == offset.y
    and result.denominator == 1

  Position { x_numerator: offset.x, y_numerator: offset.y, denominator: 1 }
}

fn common_factor(numerator: Numerator, denominator: Denominator) -> Denominator {
  claim numerator % result == 0 and denominator % result == 0
  claim every factor: Denominator {
    if numerator % factor == 0 and denominator % factor == 0 { result % factor == 0 }
  }

  denominator.gcd(Int(numerator % denominator))
}

fn fraction_text(numerator: Numerator, denominator: Denominator) -> Text {
  common = common_factor(numerator, denominator)
  if common == denominator {
    "{numerator / common}"
  } else {
    "{numerator / common}/{denominator / common}"
  }
}

// The point (x / scale, y / scale). Unlike a Position, it can be any fraction, in any terms.
pub spec data Spot { x: Int, y: Int, scale: Int } where scale > 0

pub spec fn spot_of(position: Position) -> Spot {
  Spot { x: position.x_numerator, y: position.y_numerator, scale: position.denominator }
}

pub spec fn whole_spot(point: Vector) -> Spot { Spot { x: point.x, y: point.y, scale: 1 } }

pub spec fn is_same(a: Spot, b: Spot) -> Bool {
  a.x * b.scale == b.x * a.scale and a.y * b.scale == b.y * a.scale
}

pub spec fn is_in_lowest_terms(x: Int, y: Int, denominator: Int) -> Bool {
  opaque
  every factor: Denominator { factor == 1 or not divides_all(factor, x, y, denominator) }
}

spec fn divides_all(factor: Denominator, x: Int, y: Int, denominator: Int) -> Bool {
  x % factor == 0 and y % factor == 0 and denominator % factor == 0
}

// `==` says whether two positions are the same point, however they were made.
pub proof fn equality_is_by_value(a: Position, b: Position) {
  claim (a == b) == is_same(spot_of(a), spot_of(b))

  if is_same(spot_of(a), spot_of(b)) {
    has_least_denominator(a, b.x_numerator, b.y_numerator, b.denominator)
    has_least_denominator(b, a.x_numerator, a.y_numerator, a.denominator)
  }
}
