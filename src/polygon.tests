import random

fn outline(polygon: Polygon) -> List<(Int, Int)> {
  polygon.corners.map(corner => (Int(corner.x), Int(corner.y)))
}

test "a polygon starts at its lowest corner, however it's given" {
  given: List<(Int, Int)> = [(3, 0), (5, 0), (6, 4), (0, 2)]
  first = each(0..4)
  var points = copy given[first..]
  points.extend(given[..first])
  if each(false, true) { points.reverse() }
  expect outline(Polygon(points)) == given
}

test "repeated corners, and points along an edge, are dropped" {
  square = Polygon([(1, 0), (2, 0), (2, 0), (2, 1), (2, 2), (0, 2), (0, 0), (1, 0)])
  expect square == Polygon.rectangle(0, 0, 2, 2)
  expect square == Polygon.rectangle(2, 0, 0, 2)
}

test "an outline with no area is refused" {
  expect Polygon([]) fails :no_area
  expect Polygon([(1, 1), (1, 1), (1, 1)]) fails :no_area
  expect Polygon([(0, 0), (1, 1), (3, 3)]) fails :no_area
  expect Polygon.rectangle(0, 0, 5, 0) fails :no_area
}

test "a dent, a bow tie, a spike, a star and a second lap are refused" {
  expect Polygon([(0, 0), (4, 0), (4, 4), (2, 3), (0, 4)]) fails :not_convex
  expect Polygon([(0, 0), (4, 4), (4, 0), (0, 4)]) fails :not_convex
  expect Polygon([(0, 0), (6, 0), (4, 0), (4, 4)]) fails :not_convex
  expect Polygon([(0, 0), (5, 3), (-1, 3), (4, 0), (2, 5)]) fails :not_convex
  expect Polygon([(0, 0), (4, 0), (0, 4), (0, 0), (4, 0), (0, 4)]) fails :not_convex
}

test "coordinates go up to a billion" {
  billion = 1_000_000_000
  expect Polygon.rectangle(-billion, -billion, billion, billion).corners.size == 4
  expect Polygon.rectangle(0, 0, billion + 1, 1) fails :out_of_range(1_000_000_001)
  expect Polygon.rectangle(0, -billion - 1, 1, 1) fails :out_of_range(-1_000_000_001)
}

test "a mirrored polygon is in the standard form too" {
  expect mirrored(Polygon.rectangle(1, 2, 3, 5)) == Polygon.rectangle(-3, -5, -1, -2)
  expect mirrored(Polygon([(0, 0), (4, 1), (1, 3)])) == Polygon([(0, 0), (-4, -1), (-1, -3)])
}

test "a footprint is only widened along an axis where the position is a fraction" {
  triangle = Polygon([(0, 0), (4, 0), (0, 3)])
  expect triangle.footprint(Position(10, -20)) == Polygon([(10, -20), (14, -20), (10, -17)])
  expect triangle.footprint(Position(-1, 0, 2)) == Polygon([(-1, 0), (4, 0), (0, 3), (-1, 3)])
  expect triangle.footprint(Position(1, 2, 3)) == Polygon([(0, 0), (5, 0), (5, 1), (1, 4), (0, 4)])
  expect triangle.footprint(Position(0, 999_999_998)) fails :out_of_range(1_000_000_001)
}

test "a footprint covers the moved polygon" (points: [(i8, i8); 3], x: i16, y: i16, below: u8) {
  triangle = Polygon(points.map(((a, b)) => (Int(a), Int(b)))) catch :no_area { return }
  scale = Int(below) + 1
  footprint =
    outline(triangle.footprint(Position(x, y, scale))).map(((a, b)) => (a * scale, b * scale))
  for (a, b) in points {
    moved = (Int(a) * scale + x, Int(b) * scale + y)
    for at, corner in footprint {
      expect turn(corner, footprint[(at + 1) % footprint.size], moved) >= 0
    }
  }
}

fn turn(a: (Int, Int), b: (Int, Int), c: (Int, Int)) -> Int {
  (b.0 - a.0) * (c.1 - a.1) - (b.1 - a.1) * (c.0 - a.0)
}

// Distinct points outline a convex polygon if every three of them, in order, turn the same way.
fn outlines_convex(points: [(Int, Int)]) -> Bool {
  var turns = List<Int>()
  for c in 0..points.size {
    for b in 0..c {
      for a in 0..b { turns.push(turn(points[a], points[b], points[c]).sign()) }
    }
  }

  turns.has(1) != turns.has(-1)
}

// Leaves out a point that's the same as the next, which for the last point is the first.
fn moves_of(points: [(Int, Int)]) -> List<(Int, Int)> {
  var moves = List<(Int, Int)>()
  for at, point in points {
    if point != points[(at + 1) % points.size] { moves.push(point) }
  }

  moves
}

fn expect_judged_rightly(points: [(Int, Int)]) {
  moves = moves_of(points)
  if moves.size < 3 or moves.all(point => turn(moves[0], moves[1], point) == 0) {
    expect Polygon(points) fails :no_area
  } else if Set.of(moves).size < moves.size or not outlines_convex(moves) {
    expect Polygon(points) fails :not_convex
  } else {
    expect_hull(Polygon(points), points)
  }
}

fn expect_hull(polygon: Polygon, points: [(Int, Int)]) {
  corners = outline(polygon)
  expect corners.all(corner => points.has(corner))
  for at, corner in corners {
    expect points.all(point => turn(corner, corners[(at + 1) % corners.size], point) >= 0)
  }
}

test "of all outlines of up to six points on a small grid, just the convex ones are accepted" {
  size = each(0..=6)
  for code in 0..9.pow(size) {
    cells = List.filled_by(size, at => code / 9.pow(at) % 9)
    expect_judged_rightly(cells.map(cell => (cell % 3, cell / 3)))
  }
}

// The points are on a parabola, so they outline a convex polygon. Some of them are the same.
fn long_outline(edit rng: random.Rng) -> List<(Int, Int)> {
  (across, up) = (rng.between(1, 30_000), rng.between(0, 20_000))
  var points = List<(Int, Int)>(), t = rng.between(-20_000, 10_000)
  for _ in 0..rng.between(3, 16) {
    points.push((t * across, t * t + t * up))
    t += if rng.chance(0.5) { rng.below(3) } else { rng.below(600) }
  }

  first = rng.below(points.size)
  points = points[first..] + points[..first]
  if rng.chance(0.5) { points.reverse() }
  if rng.chance(0.5) { points.map(((x, y)) => (-y, x)) } else { points }
}

test "of long outlines with large coordinates, just the convex ones are accepted" {
  for seed in 0..1000 {
    var rng = random.new(seed)
    var points = long_outline(edit rng)
    expect_judged_rightly(points)
    points[0].1 += rng.between(-2, 2)
    expect_judged_rightly(points)
  }
}

test "a large polygon's footprint is the hull of its copies at the nearest whole positions" {
  for seed in 0..1000 {
    var rng = random.new(seed)
    points = long_outline(edit rng)
    polygon = Polygon(points) catch :no_area { continue }
    (x, y) = (rng.between(-100_000_000, 100_000_000), rng.between(-100_000_000, 100_000_000))
    scale = rng.between(2, 8 * 10.pow(18))
    (right, up) = (rng.below(2), rng.below(2))
    (over_x, over_y) = (right * rng.between(1, scale - 1), up * rng.between(1, scale - 1))
    at = Position(i128(x) * scale + over_x, i128(y) * scale + over_y, scale)

    shifts = [(x, y), (x + right, y), (x, y + up), (x + right, y + up)]
    copies = shifts.flat_map(shift => points.map(((a, b)) => (a + shift.0, b + shift.1)))
    expect_hull(polygon.footprint(at), copies)
  }
}
