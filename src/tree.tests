type Cell = Int where 0 <= it <= 6

fn square(x: Int, y: Int) -> Bounds { Bounds { left: x, bottom: y, right: x + 1, top: y + 1 } }

fn one_by_one(boxes: [Bounds]) -> List<Node> {
  var roots = List<Node>()
  for index, box in boxes { insert(edit roots, leaf(index, box)) }
  roots
}

// The leaves that are found by only going into nodes that a box enters.
fn found_in(nodes: [Node], reach: Bounds) -> List<Size> {
  nodes.filter(node => node.bounds.is_entered_by(reach)).flat_map(node => match node.content {
    :leaf(index) => List.filled(1, index)
    :fork(children) => found_in(children, reach)
  })
}

fn height(nodes: [Node]) -> Int {
  nodes.map(node => if node.content is :fork(children) { 1 + height(children) } else { 1 }).max()
    else 0
}

test "the tree finds just the boxes that a scan does" (cells: List<(Cell, Cell)>) {
  boxes = cells.map(((x, y)) => square(x, y))
  roots = if each(true, false) { [of(boxes)].filter_map(root => root) } else { one_by_one(boxes) }
  indexes = List.filled_by(boxes.size, at => Size(at))
  for x in -2..=7 {
    for y in -2..=7 {
      reach = square(x, y).union(square(x + 1, y + 1))
      expect found_in(roots, reach).sorted() == indexes.filter(at => boxes[at].is_entered_by(reach))
    }
  }
}

test "a tree stays shallow when its leaves come in a row, or all in one place" {
  pitch = each(0, 1, 10)
  expect height(one_by_one(List.filled_by(1024, at => square(at * pitch, 0)))) <= 10
}
