import ./polygon { Polygon }
import ./region

type Cell = Int where 0 <= it <= 6

test "the tree finds just the regions that a scan does" (cells: List<(Cell, Cell)>) {
  // Each grown square reaches 1 to either side of its cell.
  piece = Polygon.rectangle(-1, -1, 0, 0)
  regions = cells.map(((x, y)) => region.grow(Polygon.rectangle(x, y, x + 1, y + 1), piece))
  nodes = build(regions)
  for x in -3..=15 {
    for y in -3..=15 {
      position = Position(x, y, 2)
      var found = List<Size>()
      find_holding(nodes, position, edit found)
      scanned = List
        .filled_by(regions.size, at => at)
        .filter(at => regions[at].locate(position) != :outside)
      expect found.sorted() == scanned
    }
  }
}
