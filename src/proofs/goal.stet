// Why a goal puts all spots in one order, and which way they get better.

part of goal

// If a is no better than b, and b is no better than c, then a is no better than c.
pub proof fn chain(goal: Goal, a: Spot, b: Spot, c: Spot) {
  claim if not goal.is_better(a, b) and not goal.is_better(b, c) { not goal.is_better(a, c) }
}

pub proof fn ranks_agree(goal: Goal, a: Vector, b: Vector) {
  claim (goal.rank(a) < goal.rank(b)) == goal.is_better(whole_spot(a), whole_spot(b))
}

// Along each axis, `near` is on the way from `far` to where the goal would like to be.
pub spec fn is_on_the_way(goal: Goal, far: Spot, near: Spot) -> Bool {
  match goal {
    :lowest => not is_less(x_of(far), x_of(near)) and not is_less(y_of(far), y_of(near))
    :nearest(target) => is_amid(x_of(far), x_of(near), ratio.whole(target.x))
      and is_amid(y_of(far), y_of(near), ratio.whole(target.y))
  }
}

// Returns how far one number is from a whole one, times both denominators.
spec fn gap(number: Ratio, to: Int, other: Ratio) -> Int {
  (number.numerator - to * number.denominator) * other.denominator
}

proof fn gap_shrinks(far: Ratio, near: Ratio, to: Int) {
  require is_amid(far, near, ratio.whole(to))

  spec (before, after) = (gap(far, to, near), gap(near, to, far))
  claim after * after <= before * before
  claim if is_less(far, near) or is_less(near, far) { after * after < before * before }

  prove 0 <= after <= before or before <= after <= 0
}

pub proof fn is_no_worse_on_the_way(goal: Goal, far: Spot, near: Spot) {
  require is_on_the_way(goal, far, near)
  claim not goal.is_better(far, near)

  if goal is :nearest(target) {
    gap_shrinks(x_of(far), x_of(near), target.x)
    gap_shrinks(y_of(far), y_of(near), target.y)
  }
}

pub proof fn same_spots_tie(goal: Goal, a: Spot, b: Spot) {
  require is_same(a, b)
  claim not goal.is_better(a, b) and not goal.is_better(b, a)

  is_no_worse_on_the_way(goal, a, b)
  is_no_worse_on_the_way(goal, b, a)
}

pub proof fn target_is_nearest(target: Vector, spot: Spot) {
  claim not is_nearer(spot, whole_spot(target), target)

  is_no_worse_on_the_way(:nearest(target), spot, whole_spot(target))
}

proof fn is_best_within(goal: Goal, bounds: Bounds, best: Vector, spot: Spot) {
  require bounds.includes(spot)
  require match goal {
    :lowest => best.x == bounds.left and best.y == bounds.bottom
    :nearest(target) => best.x == min(max(target.x, bounds.left), bounds.right)
      and best.y == min(max(target.y, bounds.bottom), bounds.top)
  }

  claim not goal.is_better(spot, whole_spot(best))

  is_no_worse_on_the_way(goal, spot, whole_spot(best))
}

// This is positive if a is after b.
spec fn lead_of(a: Ratio, b: Ratio) -> Int {
  a.numerator * b.denominator - b.numerator * a.denominator
}

// Distance changes between two points of an edge by how far apart they are, times this.
spec fn slope(edge: Edge, target: Vector, a: Ratio, b: Ratio) -> Int {
  dot(edge.step, edge.step) * (a.numerator * b.denominator + b.numerator * a.denominator)
    - 2 * (dot(edge.step, target) - dot(edge.step, edge.start)) * a.denominator * b.denominator
}

proof fn distance_changes(edge: Edge, target: Vector, a: Ratio, b: Ratio) {
  claim lead_of(distance_squared(edge.at(a), target), distance_squared(edge.at(b), target))
    == lead_of(a, b) * slope(edge, target, a, b)
}

proof fn slopes_away(edge: Edge, target: Vector, near: Ratio, far: Ratio) {
  require near.is_share(), far.is_share(), is_amid(nearest_along(edge, target).ratio(), near, far)
  require dot(edge.step, edge.step) > 0
  claim if is_less(near, far) { slope(edge, target, far, near) > 0 }
  claim if is_less(far, near) { slope(edge, target, far, near) < 0 }

  foot = Ratio {
    numerator: dot(edge.step, target) - dot(edge.step, edge.start),
    denominator: dot(edge.step, edge.step),
  }

  prove if is_less(near, far) { not is_less(near, foot) and is_less(foot, far) }
  prove if is_less(far, near) { not is_less(foot, near) and is_less(far, foot) }
}

proof fn worsens_along(goal: Goal, edge: Edge, near: Ratio, far: Ratio) {
  spec best = match goal {
    :lowest => if edge.step.is_rising() { track.at_start } else { track.at_end }
    :nearest(target) => nearest_along(edge, target)
  }

  require near.is_share(), far.is_share(), is_amid(best.ratio(), near, far)

  claim not goal.is_better(edge.at(far), edge.at(near))

  (a, b) = (edge.at(far), edge.at(near))
  prove lead_of(x_of(a), x_of(b)) == edge.step.x * lead_of(far, near)
  prove lead_of(y_of(a), y_of(b)) == edge.step.y * lead_of(far, near)
  unfold goal.is_better(a, b)
  if lead_of(far, near) == 0 or (edge.step.x == 0 and edge.step.y == 0) {
    same_spots_tie(goal, a, b)
  } else if goal is :nearest(target) {
    distance_changes(edge, target, far, near)
    slopes_away(edge, target, near, far)
    prove lead_of(far, near) * slope(edge, target, far, near) > 0
  } else {
    prove (lead_of(far, near) > 0) == edge.step.is_rising()
  }
}
