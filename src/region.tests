import ./polygon { mirrored }

fn starts(region: Region) -> List<(Int, Int)> {
  region.edges.map(edge => (Int(edge.start.x), Int(edge.start.y)))
}

test "a square grown by a mirrored triangle is a pentagon" {
  triangle = Polygon([(0, 0), (2, 0), (0, 2)])
  grown = grow(Polygon.rectangle(0, 0, 3, 3), mirrored(triangle))
  expect starts(grown) == [(0, -2), (3, -2), (3, 1), (3, 3), (0, 3), (-2, 3), (-2, 0)]
  expect grown.locate(Position(-1, -1, 2)) == :inside
  expect grown.locate(Position(-1, -3, 2)) == :on_boundary
  expect grown.locate(Position(-2, -2)) == :outside
}

test "a container shrinks to a segment, a point or nothing" {
  container = Polygon.rectangle(0, 0, 4, 4)
  roomy = shrink(container, [Polygon.rectangle(1, 1, 3, 3)])
  expect roomy.locate(Position(0, 0)) == :inside
  expect roomy.locate(Position(1, 0)) == :on_boundary

  segment = shrink(container, [Polygon.rectangle(0, 0, 4, 2)])
  expect segment.locate(Position(0, 1, 3)) == :on_boundary
  expect segment.locate(Position(1, 1, 1000)) == :outside

  expect shrink(container, [container]).locate(Position(0, 0)) == :on_boundary
  too_wide = shrink(container, [Polygon.rectangle(0, 0, 5, 1)])
  expect too_wide.locate(Position(each(-1, 0, 1), 1)) == :outside
}

test "the largest polygons can be grown, and the furthest positions located" {
  billion = 1_000_000_000
  largest = Polygon([(-billion, -billion), (billion, billion), (-billion, billion)])
  grown = grow(largest, mirrored(largest))
  far: i128 = 20_000_000_000_000_000_000_000_000_000
  expect grown.locate(Position(2 * billion, 2 * billion)) == :on_boundary
  expect grown.locate(Position(each(far, -far), each(far, -far), Int.max_value())) == :outside
  expect grown.locate(Position(1, 1, Int.max_value())) == :inside
}
