import sim
import tasks
import /test/kit/shorthand { box, placed, sheet }

test "a shape fits a gap of its own width, and not a hair to either side" {
  space = Space(box(0, 0, 2, 2), sheet(10, 10), [box(0, 0, 4, 5), box(6, 0, 10, 5)])
  expect space.check(Position(4, 1)) == :free(placed(Position(4, 1), [0, 1], false))
  hair = 1_000_000_000_000_000_000
  expect space.check(Position(4 * hair - 1, hair, hair)) == :overlaps([0])
  expect space.check(Position(4 * hair + 1, hair, hair)) == :overlaps([1])
  expect space.check(Position(4 * hair, -1, hair)) == :outside_container
}

test "corners that meet count as touching" {
  space = Space(box(0, 0, 2, 2), sheet(10, 10), [[], box(3, 3, 5, 5)])
  expect space.check(Position(1, 1)) == :free(placed(Position(1, 1), [1], false))
  expect space.check(Position(0, 1)) == :free(placed(Position(0, 1), []))
}

test "a shape overlaps an obstacle that it covers, equals or lies within" {
  obstacle = each(box(4, 4, 5, 5), box(3, 3, 6, 6), box(1, 1, 9, 9))
  expect not Space(box(0, 0, 3, 3), sheet(10, 10), [obstacle]).is_free(Position(3, 3))
}

test "an obstacle is listed once, however many of its polygons are met" {
  halves = box(0, 0, 2, 2) + box(2, 0, 4, 2)
  space = Space(box(0, 0, 1, 1) + box(1, 0, 2, 1), sheet(10, 10), [halves])
  expect space.check(Position(1, 1)) == :overlaps([0])
  expect space.check(Position(1, 2)) == :free(placed(Position(1, 2), [0], false))
}

test "obstacles beyond the container's edge are touched too" {
  obstacles = [box(-5, 0, 0, 10), box(20, 20, 30, 30), box(-3, -3, 0, 0)]
  expect Space(box(0, 0, 2, 2), sheet(10, 10), obstacles).lowest() == placed(Position(0, 0), [0, 2])
}

test "every obstacle in a pile is listed" {
  space = Space(box(0, 0, 2, 2), sheet(10, 10), List.filled(1000, box(0, 0, 4, 4)))
  all = List.filled_by(1000, at => Size(at))
  expect space.lowest() == placed(Position(4, 0), all)
  expect space.nearest(1, 1) == placed(Position(4, 1), all, false)
  expect space.check(Position(1, 1)) == :overlaps(all)
}

test "a shape needs at least one polygon" {
  expect Space([], sheet(10, 10), []) fails EmptyShape {}
  expect "{EmptyShape {}}" == "the moving shape has no polygons"
}

test "the lowest position on a flat floor is the leftmost" {
  expect Space(box(5, 5, 7, 7), sheet(10, 10), []).lowest() == placed(Position(-5, -5), [])
  expect Space(box(0, 0, 2, 2), sheet(10, 10), [box(1, 0, 3, 1)]).lowest()
    == placed(Position(3, 0), [0])
}

test "a shape comes to rest at a fraction" {
  funnel = Polygon([(0, 0), (7, 7), (-14, 7)])
  expect Space(box(0, 0, 2, 2), funnel, []).lowest() == placed(Position(-4, 2, 3), [])
}

test "a hole of exactly the shape's size is found, and a smaller one isn't" {
  frame = [box(0, 0, 10, 4), box(0, 6, 10, 10), box(0, 0, 3, 10), box(5, 0, 10, 10)]
  expect Space(box(0, 0, 2, 2), sheet(10, 10), frame).lowest()
    == placed(Position(3, 4), [0, 1, 2, 3], false)
  expect Space(each(box(0, 0, 3, 2), box(0, 0, 2, 3)), sheet(10, 10), frame).lowest() is none
}

test "a shape can fill its container, but not exceed it" {
  triangle = Polygon([(0, 0), (5, 1), (2, 4)])
  expect Space([triangle], triangle, []).lowest() == placed(Position(0, 0), [])
  expect Space([triangle], sheet(4, 100), []).lowest() is none
}

test "a shape with a notch closes around a peg" {
  clamp = box(0, 0, 1, 3) + box(0, 0, 3, 1) + box(0, 2, 3, 3)
  expect Space(clamp, sheet(4, 3), [box(1, 1, 4, 2)]).lowest() == placed(Position(0, 0), [0])
}

test "a target that's free is its own nearest position" {
  space = Space(box(0, 0, 2, 2), sheet(10, 10), [box(0, 0, 3, 3)])
  expect space.nearest(5, 6) == placed(Position(5, 6), [], false)
  expect space.nearest(-50, 70) == placed(Position(0, 8), [])
}

test "a target or a position that's past the furthest panics" {
  space = Space(box(0, 0, 2, 2), sheet(10, 10), [])
  expect space.nearest(2_000_000_000, -2_000_000_000) == placed(Position(8, 0))

  sim.allow_panics(2)
  x = each(2_000_000_001, -2_000_000_001)
  expect tasks.isolated(f: () => space.nearest(x, 0)) fails tasks.StopReport { .. }
  numerator = i128(x.sign()) * 20_000_000_000_000_000_000_000_000_001
  expect tasks.isolated(f: () => Position(numerator, 0)) fails tasks.StopReport { .. }
}

test "a shape leaves a slope at right angles to it" {
  space = Space(box(0, 0, 1, 1), sheet(10, 10), [[Polygon([(0, 0), (6, 0), (0, 3)])]])
  expect space.nearest(2, 1) == placed(Position(12, 9, 5), [0], false)
}

test "of positions that are equally near, the lowest wins, and then the leftmost" {
  shape = box(-1, -1, 1, 1)
  expect Space(shape, sheet(10, 10), [box(4, 4, 6, 6)]).nearest(5, 5)?.position == Position(5, 3)
  expect Space(shape, sheet(10, 10), [box(4, 0, 6, 9)]).nearest(5, 5)?.position == Position(3, 5)
}

test "distances that floats couldn't tell apart are told apart" {
  far = 999_999_999
  blocked = [box(-far + 1, 0, far, 2), box(-far, 0, 0, 1), box(0, 1, far + 1, 2)]
  space = Space(box(0, 0, 1, 1), Polygon.rectangle(-far, 0, far + 1, 2), blocked)
  expect space.nearest(0, 1)?.position == Position(-far, 1)
}

// The answers were worked out separately, with Python's fractions.
test "the largest coordinates give exact answers" {
  billion = 1_000_000_000
  wedge = Polygon([(3, -billion), (billion, billion - 7), (12 - billion, billion)])
  space = Space(box(0, 0, 10, 10), wedge, [])
  expect space.lowest()?.position == Position(
    -7_999_999_843_000_000_441,
    -3_999_999_929_000_000_203_000_000_000,
    3_999_999_969_000_000_063,
  )
  expect space.nearest(2 * billion, -billion)?.position == Position(
    1_999_999_960_000_000_213_999_999_657,
    -999_999_978_000_000_106_999_999_853,
    4_999_999_966_000_000_058,
  )
}
