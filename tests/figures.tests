import shapefit { Figure, Polygon, Position, Space }
import /test/kit/shorthand { box, placed, sheet }
import ./drawings { ell, frame }

fn notched() -> Figure {
  Figure([(0, 0), (9, 0), (9, 9), (5, 9), (5, 2), (4, 2), (4, 9), (0, 9)])
}

test "a square moves in an L-shaped room" {
  space = Space.in_figure(box(0, 0, 3, 3), ell(), [])
  expect space.check(Position(1, 1, 2)) == :free(placed(Position(1, 1, 2), [], false))
  expect space.check(Position(1, 1)) == :free(placed(Position(1, 1)))
  expect space.check(Position(2, 2)) == :outside_container
  expect space.nearest(5, 5) == placed(Position(5, 1))
}

test "a room's walls aren't listed as obstacles, and come before any overlap" {
  space = Space.in_figure(box(0, 0, 3, 3), ell(), [box(0, 0, 2, 2)])
  expect space.lowest() == placed(Position(2, 0), [0])
  expect space.check(Position(1, 1)) == :overlaps([0])
  expect space.check(Position(3, 3, 2)) == :outside_container
}

test "a part rests in another's hole" {
  expect Space(box(0, 0, 4, 4), sheet(10, 10), [frame().pieces]).lowest()
    == placed(Position(3, 3), [0], false)
  expect Space(box(0, 0, 5, 4), sheet(10, 10), [frame().pieces]).lowest() is none
}

test "a footprint at a fraction has a narrower hole" {
  footprint = frame().pieces.map(piece => piece.footprint(Position(1, 0, 2)))
  expect Space(box(0, 0, 3, 4), sheet(11, 10), [footprint]).lowest()
    == placed(Position(4, 3), [0], false)
  expect Space(box(0, 0, 4, 4), sheet(11, 10), [footprint]).lowest() is none
}

test "a frame is set down around a post" {
  space = Space(frame().pieces, sheet(30, 30), [box(13, 13, 17, 17)])
  around = placed(Position(10, 10), [0], false)
  expect space.check(Position(10, 10)) == :free(around)
  expect space.check(Position(11, 10)) == :overlaps([0])
  expect space.nearest(12, 11) == around
}

test "a shape may not lie in a container's hole, or cover it" {
  expect Space.in_figure(box(0, 0, 2, 2), frame(), []).nearest(4, 4) == placed(Position(4, 1))
  covering = Space.in_figure(box(0, 0, 10, 10), frame(), [])
  expect covering.check(Position(0, 0)) == :outside_container and covering.lowest() is none
  expect Space.in_figure(box(0, 0, 4, 4), frame(), []).check(Position(3, 3)) == :outside_container
  expect Space.in_figure(frame().pieces, frame(), []).lowest() == placed(Position(0, 0))
}

test "a square settles in either of two slanted pockets" {
  space = Space.in_figure(box(0, 0, 2, 2), Figure([(0, 6), (3, 0), (6, 4), (10, 0), (12, 6)]), [])
  expect space.lowest() == placed(Position(17, 3, 2))
  expect space.nearest(2, 0) == placed(Position(11, 8, 5))
  expect space.check(Position(5, 4)) == :free(placed(Position(5, 4)))
  expect space.check(Position(5, 3)) == :outside_container
}

test "a shape that bridges a notch is outside, though all its corners are in" {
  expect Space.in_figure(box(0, 0, 5, 1), notched(), []).check(Position(2, 5)) == :outside_container
}

test "a shape in two pieces stands astride a notch" {
  space = Space.in_figure(box(0, 0, 1, 1) + box(2, 0, 3, 1), notched(), [box(0, 0, 9, 5), []])
  expect space.nearest(4, 5) == placed(Position(3, 5), [0])
  expect space.check(Position(3, 4)) == :overlaps([0])
  expect space.check(each(Position(4, 5), Position(7, 8, 2))) == :outside_container
}

test "a convex figure is like its polygon" {
  (shape, funnel) = (box(0, 0, 2, 2), [(0, 0), (7, 7), (-14, 7)])
  for space in [Space(shape, Polygon(funnel), []), Space.in_figure(shape, Figure(funnel), [])] {
    expect space.lowest() == placed(Position(-4, 2, 3))
    expect space.snap(Position(-4, 2, 3)) == placed(Position(-1, 1))
  }
}

test "a shape in a figure needs at least one polygon" {
  expect Space.in_figure([], ell(), []) fails shapefit.EmptyShape {}
}
