// Why the tree's bounding boxes hide nothing.

part of tree

spec fn encloses(outer: Bounds, inner: Bounds) -> Bool {
  outer.left <= inner.left
    and inner.right <= outer.right
    and outer.bottom <= inner.bottom
    and inner.top <= outer.top
}

// A position in a loop has one of its corners on each of its four sides.
proof fn holds_loop(bounds: Bounds, edges: [Edge], position: Position) {
  require is_loop(edges), every edge in edges { loops.side(edge, spot_of(position)) >= 0 }
  require every edge in edges { encloses(bounds, around(edge.start)) }
  claim bounds.holds(position)

  surrounds(edges, spot_of(position), Arrow { x: 1, y: 0 })
  surrounds(edges, spot_of(position), Arrow { x: -1, y: 0 })
  surrounds(edges, spot_of(position), Arrow { x: 0, y: 1 })
  surrounds(edges, spot_of(position), Arrow { x: 0, y: -1 })
}
