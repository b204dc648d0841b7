// Why walking the two trees misses no pair that meets.

part of pairs

spec fn is_barrier_of(barrier: Barrier, obstacles: [List<Polygon>], walls: [Polygon]) -> Bool {
  match barrier.owner {
    :container => walls.has(barrier.polygon)
    :obstacle(index) => index < obstacles.size and obstacles[index].has(barrier.polygon)
  }
}

spec fn is_region_of(grown: Region, piece: Polygon, barrier: Polygon) -> Bool {
  every at: Position {
    meaning.overlaps(piece, at, barrier) == (grown.locate(at) == :inside)
      and meaning.touches(piece, at, barrier) == (grown.locate(at) == :on_boundary)
  }
}

// Each leaf under the node stands for one of the polygons, and holds all of it.
spec fn is_polygon_node(node: Node, polygons: [Polygon]) -> Bool {
  every entry: Entry {
    if tree.has(node, entry) {
      entry.index < polygons.size and entry.bounds.holds_all(polygons[entry.index].corners)
    }
  }
}

spec fn is_tree_of(root: Node?, polygons: [Polygon]) -> Bool {
  node = root else return polygons.is_empty()
  is_polygon_node(node, polygons) and every index in 0..polygons.size { tree.lists(node, index) }
}

spec fn Pairs.has_nodes(self, moving: Node, fixed: Node) -> Bool {
  is_polygon_node(moving, @pieces.map(piece => piece.polygon))
    and is_polygon_node(fixed, @barriers.map(barrier => barrier.polygon))
}

spec fn Pairs.gives_under(self, moving: Node, fixed: Node, hit: Hit) -> Bool {
  any j, barrier in @barriers {
    tree.lists(fixed, j) and barrier.owner == hit.owner and any i, piece in @pieces {
      tree.lists(moving, i) and meets(hit, piece.polygon, barrier.polygon)
    }
  }
}

spec fn Pairs.are_clear(self, moving: Node, at: Position, fixed: Node) -> Bool {
  every owner: Owner {
    not @gives_under(moving, fixed, Hit { position: at, owner, location: :inside })
  }
}

spec fn Hits.has(self, hit: Hit) -> Bool {
  match hit.location {
    :inside => @overlapped.has(hit.owner)
    :on_boundary => @touched.has(hit.owner)
    :outside => false
  }
}

proof fn gives_what_is_real(
  pairs: Pairs,
  shape: [Polygon],
  obstacles: [List<Polygon>],
  walls: [Polygon],
  hit: Hit,
) {
  require pairs.pieces.map(piece => piece.polygon) == shape
  require every barrier: Barrier {
    pairs.barriers.has(barrier) == is_barrier_of(barrier, obstacles, walls)
  }

  claim pairs.gives(hit) == is_real(hit, shape, obstacles, walls)

  owned = match hit.owner {
    :container => walls
    :obstacle(index) => if index < obstacles.size { obstacles[index][..] } else { [] }
  }

  if owned.first_where(barrier => meets_barrier(hit, shape, barrier)) is some(barrier) {
    prove pairs.barriers.has(Barrier { owner: hit.owner, polygon: barrier })
  }
}

proof fn children_give_all(pairs: Pairs, moving: Node, fixed: Node) {
  claim every hit: Hit {
    if moving.content is :fork(children) {
      pairs.gives_under(moving, fixed, hit)
        == any child in children { pairs.gives_under(child, fixed, hit) }
    }
  }

  claim every hit: Hit {
    if fixed.content is :fork(children) {
      pairs.gives_under(moving, fixed, hit)
        == any child in children { pairs.gives_under(moving, child, hit) }
    }
  }
}

proof fn leaves_give_one_pair(pairs: Pairs, moving: Node, fixed: Node) {
  require pairs.has_nodes(moving, fixed)
  claim if moving.content is :leaf(i) and fixed.content is :leaf(j) {
    i < pairs.pieces.size and j < pairs.barriers.size and every hit: Hit {
      pairs.gives_under(moving, fixed, hit)
        == (pairs.barriers[j].owner == hit.owner
          and meets(hit, pairs.pieces[i].polygon, pairs.barriers[j].polygon))
    }
  }

  if moving.content is :leaf(i) and fixed.content is :leaf(j) {
    prove tree.has(moving, Entry { index: i, bounds: moving.bounds })
    prove tree.has(fixed, Entry { index: j, bounds: fixed.bounds })
  }
}

proof fn holds_what_it_lists(node: Node, polygons: [Polygon], index: Int) {
  require is_polygon_node(node, polygons), tree.lists(node, index)
  claim 0 <= index < polygons.size and node.bounds.holds_all(polygons[index].corners)

  // A node's bounds enclose those of every leaf under it.
  prove every entry: Entry {
    if tree.has(node, entry) { bounds.encloses(node.bounds, entry.bounds) }
  } by {
    tree.encloses_its_entries(node, entry)
  }
}

proof fn can_be_skipped(
  pairs: Pairs,
  moving: Node,
  at: Position,
  fixed: Node,
  clearance: Clearance,
) {
  require pairs.has_nodes(moving, fixed),
    boxes_are_apart(moving.bounds, at, fixed.bounds, clearance)
  claim every hit: Hit {
    if hit.position == at and (clearance == :needs_gap or hit.location == :inside) {
      not pairs.gives_under(moving, fixed, hit)
    }
  }

  prove every j, barrier in pairs.barriers {
    every i, piece in pairs.pieces {
      if tree.lists(fixed, j) and tree.lists(moving, i) {
        meaning.can_separate(piece.polygon, at, barrier.polygon, :may_touch)
          and meaning.can_separate(piece.polygon, at, barrier.polygon, clearance)
      }
    }
  } by {
    // Each polygon is in its node's box, so what separates the boxes separates them too.
    holds_what_it_lists(moving, pairs.pieces.map(each => each.polygon), i)
    holds_what_it_lists(fixed, pairs.barriers.map(each => each.polygon), j)
    bounds.sides_separate(
      moving.bounds, piece.polygon, at, fixed.bounds, barrier.polygon, clearance,
    )
  }
}

pub proof fn regions_block(pairs: Pairs, grown: Region, at: Position) {
  claim if pairs.has_region(grown) and grown.has_inside(spot_of(at)) { pairs.blocks(at) }

  prove every barrier in pairs.barriers {
    every piece in pairs.pieces {
      if is_region_of(grown, piece.polygon, barrier.polygon) and grown.has_inside(spot_of(at)) {
        pairs.gives(Hit { position: at, owner: barrier.owner, location: :inside })
      }
    }
  }
}

// Counts the pairs whose regions aren't among these.
pub spec fn Pairs.left_out_of(self, regions: [Region]) -> Int {
  opaque

  claim result >= 0

  @barriers.sum(barrier => pieces_left(@pieces, barrier, regions))
}

spec fn pieces_left(pieces: [Piece], barrier: Barrier, regions: [Region]) -> Int {
  pieces.count(piece => not is_among(piece, barrier, regions))
}

spec fn is_among(piece: Piece, barrier: Barrier, regions: [Region]) -> Bool {
  any grown in regions { is_region_of(grown, piece.polygon, barrier.polygon) }
}

// A region that holds a position which the others don't is that of another pair.
pub proof fn leaves_fewer_out(pairs: Pairs, regions: [Region], added: Region, at: Position) {
  require pairs.has_region(added), added.has_inside(spot_of(at))
  require every grown in regions { not grown.has_inside(spot_of(at)) }
  claim pairs.left_out_of(regions + [added]) < pairs.left_out_of(regions)

  more = regions + [added]
  prove every barrier in pairs.barriers {
    pieces_left(pairs.pieces, barrier, more) <= pieces_left(pairs.pieces, barrier, regions)
  }

  prove every barrier in pairs.barriers {
    every piece in pairs.pieces {
      if is_region_of(added, piece.polygon, barrier.polygon) {
        pieces_left(pairs.pieces, barrier, more) < pieces_left(pairs.pieces, barrier, regions)
      }
    }
  } by {
    prove meaning.overlaps(piece.polygon, at, barrier.polygon)
  }
}
