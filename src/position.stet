// Positions as exact fractions.

import ./vector { Vector }

// This is enough for the largest offset over the largest denominator.
const max_numerator: i128 = 20_000_000_000_000_000_000_000_000_000

pub type Numerator = i128 where -max_numerator <= it <= max_numerator
pub type Denominator = Int where it > 0

// How far a shape is moved from where its polygons were given, which is also where its (0, 0)
// ends up. The two fractions share the smallest denominator that they can, so `==` compares values.
pub type Position {
  pub readonly x_numerator: Numerator,
  pub readonly y_numerator: Numerator,
  pub readonly denominator: Denominator,
}

Position is Equal

// A position prints as "(7/2, 3)".
Position is Shown {
  fn text(self) -> Text {
    "({fraction_text(@x_numerator, @denominator)}, {fraction_text(@y_numerator, @denominator)})"
  }
}

// Returns the position (x / denominator, y / denominator).
pub fn Position.new(x: Numerator, y: Numerator, denominator: Denominator = 1) -> Position {
  claim result.x_numerator * denominator == x * result.denominator
  claim result.y_numerator * denominator == y * result.denominator

  common = common_factor(x, common_factor(y, denominator))
  proof divides_in_turn(y, common_factor(y, denominator), common)
  proof divides_in_turn(denominator, common_factor(y, denominator), common)
  Position { x_numerator: x / common, y_numerator: y / common, denominator: denominator / common }
}

// Returns an approximate (x, y), for drawing. The shape may not quite fit there.
pub fn Position.to_floats(self) -> (F64, F64) {
  (F64(@x_numerator) / F64(@denominator), F64(@y_numerator) / F64(@denominator))
}

pub fn whole(offset: Vector) -> Position {
  claim result.x_numerator == offset.x
    and result.y_numerator == offset.y
    and result.denominator == 1

  Position { x_numerator: offset.x, y_numerator: offset.y, denominator: 1 }
}

fn common_factor(numerator: Numerator, denominator: Denominator) -> Denominator {
  claim numerator % result == 0 and denominator % result == 0

  denominator.gcd(Int(numerator % denominator))
}

fn fraction_text(numerator: Numerator, denominator: Denominator) -> Text {
  common = common_factor(numerator, denominator)
  if common == denominator {
    "{numerator / common}"
  } else {
    "{numerator / common}/{denominator / common}"
  }
}

proof fn divides_in_turn(number: Int, factor: Int, smaller: Int) {
  require factor > 0, smaller > 0, number % factor == 0, factor % smaller == 0
  claim number % smaller == 0
}
