// What a search is looking for, and which of two positions suits it better.

import big { Integer }
import ./position { Denominator, Numerator, Position }
import ./region { Edge }
import ./track { Share }

pub type Goal = lowest

// Whether a is strictly better than b. Of two different positions, one always is.
pub fn Goal.prefers(self, a: Position, b: Position) -> Bool {
  by_y = compare_fractions(a.y_numerator, a.denominator, b.y_numerator, b.denominator)
  if by_y != 0 { return by_y < 0 }
  compare_fractions(a.x_numerator, a.denominator, b.x_numerator, b.denominator) < 0
}

// Returns the best point of an edge. Positions get steadily worse on either side of it.
pub fn Goal.best_along(self, edge: Edge) -> Share {
  if edge.step.is_rising() { track.at_start } else { track.at_end }
}

// Returns -1, 0 or 1. The products can take 157 bits.
fn compare_fractions(
  a: Numerator,
  under_a: Denominator,
  b: Numerator,
  under_b: Denominator,
) -> Int {
  Integer.from_i128(a).mul_int(under_b).compare(Integer.from_i128(b).mul_int(under_a))
}
