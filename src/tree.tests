import ./polygon { Polygon }
import ./region

type Cell = Int where 0 <= it <= 6

fn one_by_one(leaves: [Node]) -> List<Node> {
  var roots = List<Node>()
  for added in leaves { insert(edit roots, added) }
  roots
}

fn height(nodes: [Node]) -> Int {
  nodes.map(node => if node.content is :fork(children) { 1 + height(children) } else { 1 }).max()
    else 0
}

test "the tree finds just the regions that a scan does" (cells: List<(Cell, Cell)>) {
  // Each grown square reaches 1 to either side of its cell.
  piece = Polygon.rectangle(-1, -1, 0, 0)
  regions = cells.map(((x, y)) => region.grow(Polygon.rectangle(x, y, x + 1, y + 1), piece))
  indexes = List.filled_by(regions.size, at => at)
  leaves = indexes.map(at => leaf(at, regions[at]))
  nodes = if each(true, false) { grouped(leaves) } else { one_by_one(leaves) }
  for x in -3..=15 {
    for y in -3..=15 {
      position = Position(x, y, 2)
      var hits = Hits {}
      find_hits(nodes, position, edit hits)
      locations = regions.map(each => each.locate(position))
      expect hits.overlapped.sorted() == indexes.filter(at => locations[at] == :inside)
      expect hits.touched.sorted() == indexes.filter(at => locations[at] == :on_boundary)
      around = region_around(nodes, position)
      expect around?.locate(position) == locations.first_where(each => each == :inside)
    }
  }
}

test "a tree stays shallow when its leaves come in a row, or all in one place" {
  (pitch, square) = (each(0, 1, 10), Polygon.rectangle(0, 0, 1, 1))
  leaves = List.filled_by(1024, at => {
    leaf(at, region.grow(square, Polygon.rectangle(at * pitch, 0, at * pitch + 1, 1)))
  })

  expect height(one_by_one(leaves)) <= 10
}
