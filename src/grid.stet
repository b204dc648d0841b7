// The positions whose x and y are both multiples of a step.

part proofs/grid

import ./meaning { is_in_reach, is_nearer, is_nearer_to, is_on_grid, move_between }
import ./position { Denominator, Numerator, Position, Spot }
import ./vector { Vector }

pub type GridStep = Int where 1 <= it <= 1_000_000_000

// Returns the grid positions that are less than a step from the target along each axis. Those are
// the four corners of its cell, or the two ends of a side that it's on, or just the target itself.
pub fn around(target: Position, step: GridStep) -> List<Position> {
  claim every at: Position { result.has(at) == is_in_reach(at, target, step) }

  columns = multiples_around(target.x_numerator, target.denominator, step)
  rows = multiples_around(target.y_numerator, target.denominator, step)
  var found = List<Position>()
  for row, y in rows {
    invariant every at: Position { found.has(at) == is_grid_point(at, columns, rows[..row]) }

    for column, x in columns {
      invariant every at: Position {
        found.has(at)
          == (is_grid_point(at, columns, rows[..row]) or is_grid_point(at, columns[..column], [y]))
      }

      found.push(Position(x, y))
    }
  }

  found
}

// Of the positions `around` a target, the one with the lesser rank is nearer by straight line, or
// is as near and lower, or else further left.
//
// Squares would overflow, but adding the two gaps gives the same order. That's because the gaps on
// either side of the target add up to a step on both axes, so a² - b² is always step * (a - b).
pub fn rank(corner: Position, target: Position) -> (i128, Numerator, Numerator) {
  proved require any step: GridStep { is_in_reach(corner, target, step) }

  x_gap = (corner.x_numerator * target.denominator - target.x_numerator).abs()
  y_gap = (corner.y_numerator * target.denominator - target.y_numerator).abs()
  (x_gap + y_gap, corner.y_numerator, corner.x_numerator)
}

// Returns the multiples that are less than a step from a fraction, and that a Position can hold.
fn multiples_around(
  numerator: Numerator,
  denominator: Denominator,
  step: GridStep,
) -> List<Numerator> {
  claim every whole: Numerator {
    result.has(whole) == is_beside(whole, numerator, denominator, step)
  }

  below = numerator.floor_div(i128(step) * denominator) * step
  multiples: List<i128> = if below * denominator == numerator {
    [below]
  } else {
    [below, below + step]
  }

  multiples.filter_map(multiple => Numerator.of(multiple))
}
