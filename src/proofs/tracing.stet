// Why cleaning an outline leaves it on the same path.

part of outline

spec fn has_step(points: [Point], from: Point, to: Point) -> Bool {
  any at, point in points { point == from and nth_corner(points, at + 1) == to }
}

spec fn always_moves(points: [Point]) -> Bool {
  every at, point in points { nth_corner(points, at + 1) != point }
}

proof fn dedup_keeps_steps(points: [Point]) {
  spec kept = points.deduped()
  claim points.size == 0 or kept[0] == points[0]
  claim every at in 1..points.size {
    points[at - 1] == points[at]
      or any to in 1..kept.size { kept[to - 1] == points[at - 1] and kept[to] == points[at] }
  }

  decreases points.size

  if points.size > 0 { dedup_keeps_steps(points[..points.size - 1]) }
}

spec fn carries_on(before: Vector, after: Vector) -> Bool {
  cross(before, after) == 0 and dot(before, after) >= 0
}

spec fn goes_straight(points: [Point], at: Int) -> Bool {
  carries_on(nth_step(points, if at == 0 { points.size - 1 } else { at - 1 }), nth_step(points, at))
}

spec fn have_same_signs(a: Vector, b: Vector) -> Bool {
  (a.x > 0) == (b.x > 0)
    and (a.x < 0) == (b.x < 0)
    and (a.y > 0) == (b.y > 0)
    and (a.y < 0) == (b.y < 0)
}

proof fn keeps_its_signs(a: Vector, b: Vector) {
  require carries_on(a, b), not is_zero(a), not is_zero(b)
  claim have_same_signs(a, b)
}

// If the last step of a straight run carries on, then so does the whole run.
proof fn run_carries_on(from: Point, before: Point, to: Point, next: Point) {
  require are_in_line(from, before, to, to), before != to, to != next
  require carries_on(between(before, to), between(to, next))
  claim cross(between(from, to), between(to, next)) == 0 and from != to
  claim have_same_signs(between(from, to), between(to, next))

  keeps_its_signs(between(before, to), between(to, next))
}

// The run may go on into a second lap.
proof fn is_one_run(points: [Point], from: Int, to: Int, at: Int) {
  require always_moves(points), 0 <= from < points.size, from <= at < to <= from + points.size
  require every k in from + 1..to {
    goes_straight(points, if k < points.size { k } else { k - points.size })
  }

  claim are_in_line(
    points[from],
    nth_corner(points, at),
    nth_corner(points, at + 1),
    nth_corner(points, to),
  )
  decreases to

  (start, end, next) = (points[from], nth_corner(points, to - 1), nth_corner(points, to))
  if to > from + 1 {
    is_one_run(points, from, to - 1, to - 2)
    if at < to - 1 { is_one_run(points, from, to - 1, at) }
    before = nth_corner(points, to - 2)
    run_carries_on(start, before, end, next)
  }
}

// The corners so far go from the first turn to the last, by the same path as the points.
spec fn spans(points: [Point], first: Int, last: Int, corners: [Point]) -> Bool {
  0 <= first <= last < points.size
    and corners.size > 0
    and corners[0] == points[first]
    and corners[corners.size - 1] == points[last]
    and (every at in 0..first { goes_straight(points, at) })
    and every at in first..last {
      any to in 1..corners.size {
        are_in_line(corners[to - 1], points[at], points[at + 1], corners[to])
      }
    }
}

proof fn spans_one_more(points: [Point], first: Int, last: Int, corners: [Point], next: Int) {
  require always_moves(points), spans(points, first, last, corners), last < next < points.size
  require every at in last + 1..next { goes_straight(points, at) }
  claim spans(points, first, next, corners + [points[next]])

  longer = corners + [points[next]]
  prove every at in last..next {
    are_in_line(longer[corners.size - 1], points[at], points[at + 1], longer[corners.size])
  } by {
    is_one_run(points, last, next, at)
  }
}

proof fn closes_up(points: [Point], first: Int, last: Int, corners: [Point]) {
  require always_moves(points), spans(points, first, last, corners)
  require every at in last + 1..points.size { goes_straight(points, at) }
  claim runs_along(points, corners)

  prove every at in 0..points.size {
    is_along_an_edge(points[at], nth_corner(points, at + 1), corners)
  } by {
    if at < first or at >= last { is_on_the_last_run(points, first, last, at) }
  }
}

// The run from the last turn goes on past the end of the list, to the first turn.
proof fn is_on_the_last_run(points: [Point], first: Int, last: Int, at: Int) {
  require always_moves(points), 0 <= first <= last < points.size
  require every k in 0..first { goes_straight(points, k) }
  require every k in last + 1..points.size { goes_straight(points, k) }
  require 0 <= at < first or last <= at < points.size
  claim are_in_line(points[last], points[at], nth_corner(points, at + 1), points[first])

  is_one_run(points, last, first + points.size, if at < first { at + points.size } else { at })
}

spec fn is_same_loop(a: [Point], b: [Point]) -> Bool {
  every at, point in a { has_step(b, point, nth_corner(a, at + 1)) }
}

spec fn is_reversed_loop(a: [Point], b: [Point]) -> Bool {
  every at, point in a { has_step(b, nth_corner(a, at + 1), point) }
}

// This is `traces`, for an outline that runs the same way as the corners.
spec fn traces_forward(given: [Point], corners: [Point]) -> Bool {
  (every corner in corners { given.has(corner) }) and runs_along(given, corners)
}

proof fn stages_trace(given: [Point], points: [Point], turns: [Point], corners: [Point]) {
  require every point: Point { points.has(point) == given.has(point) }
  require every at, point in given {
    nth_corner(given, at + 1) == point or has_step(points, point, nth_corner(given, at + 1))
  }

  require runs_along(points, turns), every turn in turns { points.has(turn) }
  require every corner in corners { turns.has(corner) }
  require is_same_loop(turns, corners)
  claim traces_forward(given, corners)

  prove runs_along(given, turns)
}

proof fn turning_back_traces(given: [Point], forward: [Point], back: [Point]) {
  require traces_forward(given, forward), is_reversed_loop(forward, back)
  require every corner in back { forward.has(corner) }
  claim traces(given, back)
}
