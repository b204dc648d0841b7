// Why it's safe to skip what's in a bounding box that's out of reach.

part of bounds

proof fn has_a_corner_beyond(bounds: Bounds, edges: [Edge], spot: Spot, facing: Arrow) {
  require is_loop(edges), every edge in edges { loops.side(edge, spot) > 0 }
  require every edge in edges { encloses(bounds, around(edge.start)) }
  claim if facing == Arrow { x: 1, y: 0 } { bounds.bottom * spot.scale < spot.y }
  claim if facing == Arrow { x: -1, y: 0 } { bounds.top * spot.scale > spot.y }
  claim if facing == Arrow { x: 0, y: 1 } { bounds.right * spot.scale > spot.x }
  claim if facing == Arrow { x: 0, y: -1 } { bounds.left * spot.scale < spot.x }

  if facing.x != 0 or facing.y != 0 { strictly_surrounds(edges, spot, facing) }
}

proof fn has_the_inside(bounds: Bounds, edges: [Edge], spot: Spot) {
  require is_loop(edges), every edge in edges { loops.side(edge, spot) > 0 }
  require every edge in edges { encloses(bounds, around(edge.start)) }
  claim bounds.has_inside(spot)

  has_a_corner_beyond(bounds, edges, spot, Arrow { x: 1, y: 0 })
  has_a_corner_beyond(bounds, edges, spot, Arrow { x: -1, y: 0 })
  has_a_corner_beyond(bounds, edges, spot, Arrow { x: 0, y: 1 })
  has_a_corner_beyond(bounds, edges, spot, Arrow { x: 0, y: -1 })
}

pub proof fn includes_edge(bounds: Bounds, edge: Edge, along: Ratio) {
  require encloses(bounds, around_edge(edge)), along.is_share()
  claim bounds.includes(edge.at(along))
}

// A side of one box separates whatever is in the two.
pub proof fn sides_separate(
  moving: Bounds,
  piece: Polygon,
  at: Position,
  fixed: Bounds,
  barrier: Polygon,
  clearance: Clearance,
) {
  require moving.holds_all(piece.corners), fixed.holds_all(barrier.corners)
  require boxes_are_apart(moving, at, fixed, clearance)
  claim can_separate(piece, at, barrier, clearance)

  prove separates(Arrow { x: 0, y: -1 }, piece, at, barrier, clearance)
    or separates(Arrow { x: 0, y: 1 }, piece, at, barrier, clearance)
    or separates(Arrow { x: 1, y: 0 }, piece, at, barrier, clearance)
    or separates(Arrow { x: -1, y: 0 }, piece, at, barrier, clearance)
}
