// A tree of bounding boxes, so that a question only looks at the regions that are close to it.

import ./position { Position }
import ./region { Edge, Region }
import ./vector { Offset, Vector }

const max_children = 4

pub data Bounds { left: Offset, bottom: Offset, right: Offset, top: Offset }

// A leaf has the index of a region.
pub type Content = leaf(Size) | fork(List<Node>)
pub data Node { bounds: Bounds, content: Content }

// Returns the top nodes of a tree. Each region's edges have to form a loop.
pub fn build(regions: [Region]) -> List<Node> {
  var leaves = List<Node>()
  for index, region in regions {
    leaves.push(Node { bounds: bounds_of_loop(region.edges), content: :leaf(index) })
  }

  grouped(leaves)
}

// Adds the index of each region whose bounds hold the position.
pub fn find_holding(nodes: [Node], position: Position, edit found: List<Size>) {
  for node in nodes {
    if not node.bounds.holds(position) { continue }
    match node.content {
      :leaf(index) => found.push(index)
      :fork(children) => find_holding(children, position, edit found)
    }
  }
}

pub fn bounds_of_edge(edge: Edge) -> Bounds {
  end = Vector { x: edge.start.x + edge.step.x, y: edge.start.y + edge.step.y }
  around(edge.start).union(around(end))
}

// Whether anything in `other` is strictly inside these bounds.
pub fn Bounds.is_entered_by(self, other: Bounds) -> Bool {
  other.left < @right and @left < other.right and other.bottom < @top and @bottom < other.top
}

fn Bounds.holds(self, position: Position) -> Bool {
  scale = i128(position.denominator)
  scale * @left <= position.x_numerator <= scale * @right
    and scale * @bottom <= position.y_numerator <= scale * @top
}

// Halves the nodes until few are left, each time across the way that they're most spread out.
fn grouped(take nodes: List<Node>) -> List<Node> {
  if nodes.size <= max_children { return nodes }

  var centers = around(nodes[0].bounds.center())
  for node in nodes { centers = centers.union(around(node.bounds.center())) }
  is_wide = centers.right - centers.left > centers.top - centers.bottom
  nodes.sort_by_int(node => if is_wide { node.bounds.center().x } else { node.bounds.center().y })

  second_half = nodes.split_off(nodes.size / 2)
  [fork(nodes), fork(second_half)]
}

fn fork(take nodes: List<Node>) -> Node {
  require nodes.size > 0

  var bounds = nodes[0].bounds
  for node in nodes { bounds = bounds.union(node.bounds) }
  Node { bounds, content: :fork(grouped(nodes)) }
}

fn bounds_of_loop(edges: [Edge]) -> Bounds {
  first = edges.first() else panic("a loop has edges")
  var bounds = around(first.start)
  for edge in edges { bounds = bounds.union(around(edge.start)) }
  bounds
}

fn around(point: Vector) -> Bounds {
  Bounds { left: point.x, bottom: point.y, right: point.x, top: point.y }
}

fn Bounds.union(self, other: Bounds) -> Bounds {
  Bounds {
    left: min(@left, other.left),
    bottom: min(@bottom, other.bottom),
    right: max(@right, other.right),
    top: max(@top, other.top),
  }
}

fn Bounds.center(self) -> Vector { Vector { x: (@left + @right) / 2, y: (@bottom + @top) / 2 } }
