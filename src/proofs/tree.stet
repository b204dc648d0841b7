// Why the tree's bounding boxes hide nothing.

part of tree

spec fn encloses(outer: Bounds, inner: Bounds) -> Bool {
  outer.left <= inner.left
    and inner.right <= outer.right
    and outer.bottom <= inner.bottom
    and inner.top <= outer.top
}

proof fn holds_more(outer: Bounds, inner: Bounds, position: Position) {
  require encloses(outer, inner)
  claim if inner.holds(position) { outer.holds(position) }
}

// A position in a loop has one of its corners on each of its four sides.
proof fn holds_loop(bounds: Bounds, edges: [Edge], position: Position) {
  require is_loop(edges), every edge in edges { loops.side(edge, position) >= 0 }
  require every edge in edges { encloses(bounds, around(edge.start)) }
  claim bounds.holds(position)

  surrounds(edges, position, Arrow { x: 1, y: 0 })
  surrounds(edges, position, Arrow { x: -1, y: 0 })
  surrounds(edges, position, Arrow { x: 0, y: 1 })
  surrounds(edges, position, Arrow { x: 0, y: -1 })
}

pub proof fn gives_of_join(first: [Node], second: [Node], hit: Hit) {
  claim any_gives(first + second, hit) == (any_gives(first, hit) or any_gives(second, hit))
}
