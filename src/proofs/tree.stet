// Why the tree's bounding boxes hide nothing.

part of tree

pub spec fn encloses(outer: Bounds, inner: Bounds) -> Bool {
  outer.left <= inner.left
    and inner.right <= outer.right
    and outer.bottom <= inner.bottom
    and inner.top <= outer.top
}

spec fn node_count(nodes: [Node]) -> Int {
  claim result >= 0

  nodes.sum(node => size_of(node))
}

spec fn size_of(node: Node) -> Int {
  claim result > 0

  match node.content {
    :leaf(_) => 1
    :fork(children) => 1 + children.sum(child => size_of(child))
  }
}

// A position in a loop has one of its corners on each of its four sides.
proof fn holds_loop(bounds: Bounds, edges: [Edge], position: Position) {
  require is_loop(edges), every edge in edges { loops.side(edge, spot_of(position)) >= 0 }
  require every edge in edges { encloses(bounds, around(edge.start)) }
  claim bounds.holds(position)

  surrounds(edges, spot_of(position), Arrow { x: 1, y: 0 })
  surrounds(edges, spot_of(position), Arrow { x: -1, y: 0 })
  surrounds(edges, spot_of(position), Arrow { x: 0, y: 1 })
  surrounds(edges, spot_of(position), Arrow { x: 0, y: -1 })
}

proof fn encloses_edges(bounds: Bounds, edges: [Edge]) {
  require is_loop(edges), every edge in edges { encloses(bounds, around(edge.start)) }
  claim every at in 0..edges.size { encloses(bounds, bounds_of_edge(edges[at])) }
}

spec fn Bounds.has_inside(self, spot: Spot) -> Bool {
  @left * spot.scale < spot.x < @right * spot.scale
    and @bottom * spot.scale < spot.y < @top * spot.scale
}

proof fn has_a_corner_beyond(bounds: Bounds, edges: [Edge], spot: Spot, facing: Arrow) {
  require is_loop(edges), every edge in edges { loops.side(edge, spot) > 0 }
  require every edge in edges { encloses(bounds, around(edge.start)) }
  claim if facing == Arrow { x: 1, y: 0 } { bounds.bottom * spot.scale < spot.y }
  claim if facing == Arrow { x: -1, y: 0 } { bounds.top * spot.scale > spot.y }
  claim if facing == Arrow { x: 0, y: 1 } { bounds.right * spot.scale > spot.x }
  claim if facing == Arrow { x: 0, y: -1 } { bounds.left * spot.scale < spot.x }

  if facing.x != 0 or facing.y != 0 { strictly_surrounds(edges, spot, facing) }
}

proof fn blocks_only_inside(node: Node, spot: Spot) {
  claim if blocks(node, spot) { node.bounds.has_inside(spot) }

  if node.content is :leaf(grown) and grown.region.has_inside(spot) {
    edges = grown.region.edges
    has_a_corner_beyond(node.bounds, edges, spot, Arrow { x: 1, y: 0 })
    has_a_corner_beyond(node.bounds, edges, spot, Arrow { x: -1, y: 0 })
    has_a_corner_beyond(node.bounds, edges, spot, Arrow { x: 0, y: 1 })
    has_a_corner_beyond(node.bounds, edges, spot, Arrow { x: 0, y: -1 })
  }

  if node.content is :fork(children)
      and children.first_where(child => blocks(child, spot)) is some(child) {
    blocks_only_inside(child, spot)
  }
}

// A node whose bounds aren't entered can be skipped.
pub proof fn blocks_only_if_entered(node: Node, reach: Bounds, spot: Spot) {
  claim if reach.includes(spot) and blocks(node, spot) { node.bounds.is_entered_by(reach) }

  blocks_only_inside(node, spot)
}

pub proof fn includes_edge(bounds: Bounds, edge: Edge, along: Ratio) {
  require encloses(bounds, bounds_of_edge(edge)), along.is_share()
  claim bounds.includes(edge.at(along))
}

// The searches and `check` agree on which positions are blocked.
pub proof fn blocks_what_it_gives(node: Node, position: Position) {
  claim blocks(node, spot_of(position))
    == any obstacle: Size { gives(node, Hit { position, obstacle, location: :inside }) }

  blocks_only_inside(node, spot_of(position))
  if node.content is :leaf(grown) {
    prove blocks(node, spot_of(position))
      == gives(node, Hit { position, obstacle: grown.obstacle, location: :inside })
  }

  if node.content is :fork(children) {
    prove every child in children {
      blocks(child, spot_of(position))
        == any obstacle: Size { gives(child, Hit { position, obstacle, location: :inside }) }
    } by {
      blocks_what_it_gives(child, position)
    }
  }
}
