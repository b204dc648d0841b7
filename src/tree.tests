import ./polygon { Polygon }
import ./region

type Cell = Int where 0 <= it <= 6

test "the tree finds just the regions that a scan does" (cells: List<(Cell, Cell)>) {
  // Each grown square reaches 1 to either side of its cell.
  piece = Polygon.rectangle(-1, -1, 0, 0)
  regions = cells.map(((x, y)) => region.grow(Polygon.rectangle(x, y, x + 1, y + 1), piece))
  indexes = List.filled_by(regions.size, at => at)
  nodes = grouped(indexes.map(at => leaf(at, regions[at])))
  for x in -3..=15 {
    for y in -3..=15 {
      position = Position(x, y, 2)
      var hits = Hits {}
      find_hits(nodes, position, edit hits)
      locations = regions.map(each => each.locate(position))
      expect hits.overlapped.sorted() == indexes.filter(at => locations[at] == :inside)
      expect hits.touched.sorted() == indexes.filter(at => locations[at] == :on_boundary)
    }
  }
}
