type Cell = Int where 0 <= it <= 6

fn triangle(x: Int, y: Int) -> Polygon { Polygon([(x, y), (x + 2, y), (x, y + 1)]) }

test "the trees find just the pairs that a scan does" (
  moving: [(Cell, Cell); 6],
  fixed: List<(Cell, Cell)>,
) {
  shape = moving[..each(1, 6)].map(((x, y)) => triangle(x, y))
  obstacles = fixed.map(((x, y)) => List.filled(1, Polygon.rectangle(x, y, x + 1, y + 1)))
  pairs = Pairs(shape, obstacles, [])
  var regions = List<(Size, Region)>()
  for index, obstacle in obstacles {
    for piece in shape {
      regions.push((index, region.grow(obstacle[0], polygon.mirrored(piece))))
    }
  }

  for x in -9..=9 {
    for y in -9..=9 {
      at = Position(x, y, 2)
      around = regions.filter(pair => pair.1.locate(at) == :inside)
      beside = regions.filter(pair => pair.1.locate(at) == :on_boundary)
      expect pairs.hits(at).overlapped.obstacles.sorted() == around.map(pair => pair.0)
      expect pairs.hits(at).touched.obstacles.sorted() == beside.map(pair => pair.0)
      if pairs.region_around(at) is some(found) {
        expect around.any(pair => pair.1 == found)
      } else {
        expect around.is_empty()
      }
    }
  }
}

test "a wall is told apart from an obstacle" {
  pairs =
    Pairs([triangle(0, 0)], [[Polygon.rectangle(0, 0, 2, 2)]], [Polygon.rectangle(2, 0, 4, 2)])
  (obstacle, wall) = (Met { obstacles: [0] }, Met { any_wall: true })
  expect pairs.hits(Position(0, 0)) == Hits { overlapped: obstacle, touched: wall }
  expect pairs.hits(Position(2, 0)) == Hits { overlapped: wall, touched: obstacle }
}
