// Why adding two gaps puts the corners of a cell in order of straight-line distance.

part of grid

// A multiple of the step that's less than a step from the fraction.
spec fn is_beside(whole: Int, numerator: Int, denominator: Denominator, step: GridStep) -> Bool {
  whole % step == 0 and (whole * denominator - numerator).abs() < step * denominator
}

spec fn is_grid_point(at: Position, columns: [Numerator], rows: [Numerator]) -> Bool {
  at.denominator == 1 and columns.has(at.x_numerator) and rows.has(at.y_numerator)
}

proof fn squares_follow_gaps(
  a: Int,
  b: Int,
  numerator: Int,
  denominator: Denominator,
  step: GridStep,
) {
  require is_beside(a, numerator, denominator, step), is_beside(b, numerator, denominator, step)

  spec to_a = a * denominator - numerator
  spec to_b = b * denominator - numerator
  claim to_a * to_a - to_b * to_b == step * denominator * (to_a.abs() - to_b.abs())

  prove a == b or (a - b).abs() == step
}

proof fn gaps_decide(a: Spot, b: Spot, pitch: Int) {
  require a.scale == b.scale, pitch > 0
  require a.x * a.x - b.x * b.x == pitch * (a.x.abs() - b.x.abs())
  require a.y * a.y - b.y * b.y == pitch * (a.y.abs() - b.y.abs())

  spec excess = (a.x.abs() + a.y.abs()) - (b.x.abs() + b.y.abs())
  claim is_nearer(a, b, Vector { x: 0, y: 0 })
    == (excess < 0 or (excess == 0 and (a.y < b.y or (a.y == b.y and a.x < b.x))))

  squares = (a.x * a.x + a.y * a.y) - (b.x * b.x + b.y * b.y)
  prove squares == pitch * excess
  prove (squares < 0) == (excess < 0) and (squares > 0) == (excess > 0)
}

pub proof fn rank_is_by_distance(a: Position, b: Position, target: Position, step: GridStep) {
  require is_in_reach(a, target, step), is_in_reach(b, target, step)
  claim (rank(a, target) < rank(b, target)) == is_nearer_to(a, b, target)

  (to_a, to_b) = (move_between(target, a), move_between(target, b))
  prove rank(a, target).0 == to_a.x.abs() + to_a.y.abs()
  prove rank(b, target).0 == to_b.x.abs() + to_b.y.abs()
  prove (to_a.y < to_b.y) == (a.y_numerator < b.y_numerator)
  prove (to_a.y == to_b.y) == (a.y_numerator == b.y_numerator)
  prove (to_a.x < to_b.x) == (a.x_numerator < b.x_numerator)
  squares_follow_gaps(a.x_numerator, b.x_numerator, target.x_numerator, target.denominator, step)
  squares_follow_gaps(a.y_numerator, b.y_numerator, target.y_numerator, target.denominator, step)
  gaps_decide(to_a, to_b, step * target.denominator)
}

// From a position on the grid, no other is in reach.
pub proof fn reaches_only_itself(at: Position, start: Position, step: GridStep) {
  require is_on_grid(start, step), is_in_reach(at, start, step)
  claim at == start
}
