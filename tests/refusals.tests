import random
import shapefit { Figure, FigureError, Polygon, RingFault, max_coordinate }
import /test/kit/outlines { Outline, rectangle, square }
import ./drawings { Drawing, scribble }
import ./drawn_model

fn refusal(outline: Outline, holes: [Outline] = []) -> FigureError? {
  _ = Figure(outline, holes) catch error { return error }
  none
}

fn polygon_message(outline: Outline) -> Text {
  _ = Polygon(outline) catch error { return "{error}" }
  "accepted"
}

fn figure_message(outline: Outline, holes: [Outline] = []) -> Text {
  if refusal(outline, holes) is some(error) { "{error}" } else { "accepted" }
}

fn of_outline(reason: RingFault) -> FigureError { FigureError { ring: :outline, reason } }

fn of_hole(index: Size, reason: RingFault) -> FigureError {
  FigureError { ring: :hole(index), reason }
}

test "a ring with no corners, or all on one line, has no area" {
  expect refusal([]) == of_outline(:no_area)
  expect refusal([(1, 1), (1, 1)]) == of_outline(:no_area)
  expect refusal([(0, 0), (2, 2), (5, 5)]) == of_outline(:no_area)
  expect refusal(square(10), [[]]) == of_hole(0, :no_area)
}

test "a bow tie, a pinch, a spike and a second lap meet themselves" {
  expect refusal([(0, 0), (4, 4), (4, 0), (0, 4)]) == of_outline(:meets_itself)
  expect refusal([(0, 0), (4, 0), (4, 4), (2, 0), (0, 4)]) == of_outline(:meets_itself)
  expect refusal([(0, 0), (6, 0), (4, 0), (4, 4)]) == of_outline(:meets_itself)
  expect refusal(square(4) + square(4)) == of_outline(:meets_itself)
}

test "a ring's coordinates go up to a billion" {
  limit = max_coordinate
  expect refusal(rectangle(-limit, -limit, limit, limit), [rectangle(1 - limit, 1 - limit, 0, 0)])
    is none
  expect refusal(square(10), [rectangle(1, 1, limit + 1, 2)])
    == of_hole(0, :out_of_range(limit + 1))
  number = each(-limit - 1, Int.min_value(), Int.max_value())
  expect refusal([(0, number)]) == of_outline(:out_of_range(number))
}

test "a hole has to be strictly inside the outline" {
  expect refusal(square(10), [[(0, 5), (3, 4), (3, 6)]]) == of_hole(0, :not_inside)
  hole =
    each(square(10), rectangle(-1, -1, 11, 11), rectangle(12, 0, 14, 2), rectangle(8, 4, 12, 6))
  expect refusal(square(10), [hole]) == of_hole(0, :not_inside)
}

test "a hole may not touch, hold or lie in an earlier one" {
  shared = of_hole(1, :meets_earlier_hole)
  expect refusal(square(10), [rectangle(1, 1, 3, 3), rectangle(3, 3, 5, 5)]) == shared
  expect refusal(square(10), [rectangle(4, 4, 5, 5), rectangle(2, 2, 8, 8)]) == shared
  expect refusal(square(10), [rectangle(2, 2, 8, 8), rectangle(4, 4, 5, 5)]) == shared
  expect refusal(square(10), [rectangle(1, 4, 9, 6), rectangle(4, 1, 6, 9)]) == shared
}

test "the first faulty ring is named, even if a later one has an earlier reason" {
  far = square(max_coordinate + 1)
  expect refusal([], [far]) == of_outline(:no_area)
  expect refusal(square(10), [rectangle(1, 1, 3, 3), square(2), far]) == of_hole(1, :not_inside)
}

test "a refusal prints as a sentence" {
  expect "{of_outline(:no_area)}" == "the outline has no area"
  expect "{of_hole(2, :not_inside)}" == "hole 2 isn't strictly inside the outline"
  expect polygon_message([(0, 0), (1, 1), (3, 3)]) == "the polygon has no area"
  expect polygon_message([(0, 0), (4, 0), (4, 4), (2, 3), (0, 4)]) == "the polygon isn't convex"
  expect figure_message([(0, 0), (4, 4), (4, 0), (0, 4)])
    == "the outline crosses, touches or doubles back on itself"
  expect figure_message(square(10), [rectangle(1, 1, 3, 3), rectangle(3, 3, 5, 5)])
    == "hole 1 shares a point with an earlier hole"
}

test "the first number that's out of range is named, even in an outline that's flat too" {
  flat: Outline = [(0, 0), (1_000_000_001, -1_000_000_002), (2_000_000_002, -2_000_000_004)]
  expect polygon_message(flat) == "the coordinate 1000000001 is further than 1000000000 from 0"
  expect figure_message(flat)
    == "the outline has the coordinate 1000000001, further than 1000000000 from 0"
}

test "every outline of up to five points on a 3 by 3 grid gets the model's answer" {
  for count in 0..=5 {
    for code in 0..9.pow(count) {
      outline = List.filled_by(count, at => (code / 9.pow(at) % 3, code / 9.pow(at) / 3 % 3))
      expect (outline, refusal(outline)) == (outline, drawn_model.refusal(Drawing { outline }))
    }
  }
}

test "scribbles get the model's answer, and so do copies that are enlarged to the limit" {
  var reasons = List<RingFault>(), accepted = 0
  for seed in 0..30_000 {
    var rng = random.new(seed), drawing = Drawing { outline: square(10) }
    if seed % 3 == 0 { drawing.outline = scribble(edit rng, 0, 0, 10, 3 + seed % 7) }
    for _ in 0..rng.between(1, 3) {
      (reach, count) = (rng.between(1, 8), rng.between(3, 4))
      (left, bottom) = (rng.between(0, 10 - reach), rng.between(0, 10 - reach))
      drawing.holes.push(scribble(edit rng, left, bottom, reach, count))
    }

    expected = drawn_model.refusal(drawing)
    large = drawing.mapped(((x, y)) => ((x - 5) * 200_000_000, (y - 5) * 200_000_000))
    expect (seed, refusal(drawing.outline, drawing.holes)) == (seed, expected)
    expect (seed, refusal(large.outline, large.holes)) == (seed, expected)
    if expected is some(error) { reasons.push(error.reason) } else { accepted += 1 }
  }

  // The scribbles have to keep reaching the cases that matter.
  expect accepted > 500
  for reason in [RingFault.no_area, :meets_itself, :not_inside, :meets_earlier_hole] {
    expect reasons.count(given => given == reason) > 500
  }
}
