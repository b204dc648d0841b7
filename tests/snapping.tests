import shapefit { Figure, Polygon, Position, Space }
import sim
import tasks
import /test/kit/shorthand { box, placed, sheet }

const billion = 1_000_000_000

fn square_in(low: Int, high: Int, obstacles: [List<Polygon>] = []) -> Space {
  Space(box(0, 0, 2, 2), Polygon.rectangle(low, low, high, high), obstacles)
}

test "a position snaps to the nearest whole numbers" {
  space = square_in(-10, 10)
  expect space.snap(Position(10, 14, 3)) == placed(Position(3, 5), [], false)
  expect space.snap(Position(-7, -8, 3)) == placed(Position(-2, -3), [], false)
  expect space.snap(Position(4, 7)) == placed(Position(4, 7), [], false)
}

test "a tie snaps to the lowest, and then the leftmost" {
  space = square_in(-10, 10)
  expect space.snap(Position(5, 7, 2)) == placed(Position(2, 3), [], false)
  expect space.snap(Position(-5, -7, 2)) == placed(Position(-3, -4), [], false)
}

test "a snapped placement says what's touched at the new position" {
  space = square_in(0, 10, [box(0, 0, 3, 3)])
  start = Position(13, 1, 4)
  expect space.check(start) == :free(placed(start, [], false))
  expect space.snap(start) == placed(Position(3, 0), [0])
}

test "a shape that doesn't fit where it starts isn't snapped" {
  space = square_in(0, 10, [box(0, 0, 3, 3)])
  expect space.snap(each(Position(4, 4, 3), Position(20, 20))) is none

  // Each of these would round to a free position.
  expect space.snap(each(Position(11, 4, 4), Position(20, -1, 4))) is none
}

test "a desk snaps to a floor plan's grid" {
  room = sheet(4000, 3000)
  space = Space(box(0, 0, 1200, 600), room, [box(0, 0, 1830, 900)])
  expect space.lowest() == placed(Position(1830, 0), [0])
  expect space.snap(Position(1830, 0), 50) == placed(Position(1850, 0))
  expect space.snap(Position(2025, 1080), 50) == placed(Position(2000, 1100), [], false)
}

test "a shape snaps in a drawn container" {
  figure = Figure([(0, 6), (3, 0), (6, 4), (10, 0), (12, 6)])
  space = Space.in_figure(box(0, 0, 2, 2), figure, [])
  expect space.nearest(2, 0)?.position == Position(11, 8, 5)
  expect space.snap(Position(11, 8, 5)) == placed(Position(2, 2))
}

test "large numbers snap exactly" {
  space = square_in(-billion, billion)
  denominator = billion * billion
  x = i128(999_999_990) * denominator + denominator / 2
  expect space.snap(Position(x, 0, denominator)) == placed(Position(999_999_990, 0), [], false)
  expect space.snap(Position(x + 1, 0, denominator)) == placed(Position(999_999_991, 0), [], false)
  expect space.snap(Position(-600_000_000, 400_000_000), billion) == placed(Position(-billion, 0))
}

test "the largest denominator snaps by the largest step" {
  denominator = Int.max_value()
  half = i128(billion / 2) * denominator
  expect square_in(-billion, billion).snap(Position(1 - half, -1 - half, denominator), billion)
    == placed(Position(0, -billion))
}

test "the furthest positions snap without overflow" {
  shape = box(-billion, -billion, 1 - billion, 1 - billion)
  space = Space(shape, sheet(billion, billion), [])
  expect space.snap(Position(1_999_999_999, 1_999_999_999), 999_999_999)
    == placed(Position(1_999_999_998, 1_999_999_998), [], false)

  last: i128 = 20_000_000_000_000_000_000_000_000_000
  expect space.snap(Position(last, -last), each(1, 3, billion)) is none
}

test "a shape is never snapped into an obstacle" {
  room = sheet(4000, 3000)
  space = Space(box(0, 0, 1200, 600), room, [box(0, 0, 1810, 900)])
  expect space.snap(Position(1810, 0), 50) == placed(Position(1850, 0))
}

test "a shape is never snapped out of its container, or over a hole" {
  expect square_in(1, 20).snap(Position(1, 18), 5) == placed(Position(5, 15), [], false)

  plate = Figure([(0, 0), (20, 0), (20, 20), (0, 20)], [[(4, 4), (11, 4), (11, 11), (4, 11)]])
  expect Space.in_figure(box(0, 0, 2, 2), plate, []).snap(Position(11, 5), 5)
    == placed(Position(15, 5), [], false)
}

test "when the nearest grid position is blocked, a tie among the others goes to the lowest" {
  slope: List<Polygon> = [Polygon([(0, 0), (7, 0), (0, 7)])]
  expect square_in(-20, 20, [slope]).snap(Position(4, 4), 10) == placed(Position(10, 0), [], false)
}

test "a shape in a gap that's off the grid isn't snapped, though there's room further away" {
  space = square_in(0, 20, [box(0, 0, 3, 2), box(5, 0, 20, 2)])
  expect space.is_free(Position(3, 0)) and space.is_free(Position(2, 2))
  expect space.snap(Position(3, 0), 2) is none
}

test "a step that's larger than the shape can take it past a thin obstacle" {
  expect square_in(0, 20, [box(8, 0, 9, 20)]).snap(Position(6, 10), 10)
    == placed(Position(10, 10), [], false)
}

test "a lowest position may not snap, though nothing is in the way and there's room on the grid" {
  space = Space(box(0, 0, 2, 2), Polygon([(0, 0), (20, 100), (80, 100)]), [])
  expect space.lowest()?.position == Position(6, 20, 5)
  expect space.snap(Position(6, 20, 5)) is none and space.is_free(Position(2, 5))
}

test "a step that's larger than the shape can take it past a thin wall" {
  right: List<(Int, Int)> = [(0, 0), (4000, 0), (4000, 3000), (1000, 3000)]
  room = Figure(right + [(1000, 500), (950, 500), (950, 3000), (0, 3000)])
  space = Space.in_figure(box(0, 0, 400, 400), room, [])
  expect space.snap(Position(550, 2000), 1000) == placed(Position(1000, 2000))
}

test "a step that's out of range panics, as a bad denominator does" {
  sim.allow_panics(2)
  denominator = each(0, -1)
  expect tasks.isolated(f: () => Position(1, 1, denominator)) fails tasks.StopReport { .. }

  // It makes no difference whether the shape fits.
  (start, step) = (each(Position(0, 0), Position(20, 20)), each(0, -1, billion + 1))
  space = square_in(0, 10)
  expect tasks.isolated(f: () => space.snap(start, step)) fails tasks.StopReport { .. }
}
