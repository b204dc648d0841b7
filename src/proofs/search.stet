// Why the search skips no edge that matters, and comes to an end.

part of search

spec fn is_edge_of(room: Region, roots: [Node], edge: Edge) -> Bool {
  room.edges.has(edge) or any root in roots { tree.has_edge(root, edge) }
}

spec fn leads_to(place: Place, edge: Edge) -> Bool {
  match place {
    :edge(itself) => edge == itself
    :node(node) => tree.has_edge(node, edge)
  }
}

spec fn is_pending(leads: [Lead], edge: Edge) -> Bool {
  any lead in leads { leads_to(lead.place, edge) }
}

// No free point of the edge is better than the best so far.
spec fn is_done(goal: Goal, room: Region, roots: [Node], best: Position?, edge: Edge) -> Bool {
  every along: Ratio {
    if along.is_share() and is_free(room, roots, edge.at(along)) {
      is_as_good(goal, best, edge.at(along))
    }
  }
}

// The track has lost no point but those that the nodes block.
spec fn keeps_what_is_clear(before: Track, nodes: [Node], after: Track) -> Bool {
  after.edge == before.edge and every along: Ratio {
    if any_blocks(nodes, before.edge.at(along)) {
      before.has(along) or not after.has(along)
    } else {
      after.has(along) == before.has(along)
    }
  }
}

spec fn is_clear_of(track: Track, nodes: [Node]) -> Bool {
  every along: Ratio {
    not (track.has(along) and any_blocks(nodes, track.edge.at(along)))
  }
}

spec fn is_sound(lead: Lead, goal: Goal) -> Bool {
  lead.ideal == goal.best_within(bounds_of(lead.place)) and lead.rank == goal.rank(lead.ideal)
}

spec fn are_sound(leads: [Lead], goal: Goal) -> Bool {
  is_heap(leads, is_sooner) and every lead in leads { is_sound(lead, goal) }
}

// Counts the edges and nodes that are still to be visited, if none is skipped.
spec fn work_left(leads: [Lead]) -> Int {
  claim result >= 0

  leads.sum(lead => work_at(lead.place))
}

spec fn work_at(place: Place) -> Int {
  claim result > 0

  if place is :node(node) { work_in(node) } else { 1 }
}

spec fn work_in(node: Node) -> Int {
  claim result > 0

  match node.content {
    :leaf(grown) => 1 + grown.region.edges.size
    :fork(children) => 1 + children.sum(child => work_in(child))
  }
}

proof fn passes_on(goal: Goal, best: Position?, better: Spot, worse: Spot) {
  claim if is_as_good(goal, best, better) and not goal.is_better(worse, better) {
    is_as_good(goal, best, worse)
  }
}

proof fn keeps_the_better(goal: Goal, best: Position?, found: Position) {
  claim is_as_good(goal, found, spot_of(found))
  claim every spot: Spot {
    if is_as_good(goal, best, spot) and not is_as_good(goal, best, spot_of(found)) {
      is_as_good(goal, found, spot)
    }
  }
}

// If the first lead's ideal is no improvement, then nor is anything that any lead could give.
proof fn rest_can_be_skipped(
  goal: Goal,
  room: Region,
  roots: [Node],
  best: Position?,
  leads: [Lead],
  first: Lead,
  edge: Edge,
) {
  require are_sound(leads, goal), is_sound(first, goal), is_minimum(first, leads, is_sooner)
  require is_as_good(goal, best, whole_spot(first.ideal)), is_pending(leads, edge)
  claim is_done(goal, room, roots, best, edge)

  if leads.find_where(lead => leads_to(lead.place, edge)) is some(at) {
    lead = leads[at]
    ranks_agree(goal, lead.ideal, first.ideal)
    passes_on(goal, best, whole_spot(first.ideal), whole_spot(lead.ideal))
    if lead.place is :node(node) { tree.encloses_its_edges(node, edge) }
    prove every along: Ratio {
      if along.is_share() { is_as_good(goal, best, edge.at(along)) }
    } by {
      tree.includes_edge(bounds_of(lead.place), edge, along)

      // No point in the lead's bounds is better than its ideal.
      passes_on(goal, best, whole_spot(lead.ideal), edge.at(along))
    }
  }
}

spec fn regions_under(room: Region, roots: [Node]) -> [Region] {
  opaque

  claim every region in result {
    region.is_outlined() and every edge in region.edges { is_edge_of(room, roots, edge) }
  }

  claim every spot: Spot {
    is_free(room, roots, spot) == sliding.is_clear(room, result, spot)
  }

  roots.flat_map(root => tree.regions_of(root))
}

proof fn is_free_in_any_terms(room: Region, roots: [Node], a: Spot, b: Spot) {
  require is_same(a, b), is_free(room, roots, a)
  claim is_free(room, roots, b)

  sliding.is_clear_in_any_terms(room, regions_under(room, roots), a, b)
}

proof fn edges_are_enough(goal: Goal, room: Region, roots: [Node], best: Position?, spot: Spot) {
  require room.is_outlined(), room.has_floor(), is_free(room, roots, spot)
  require if goal is :nearest(target) { not is_free(room, roots, whole_spot(target)) }
  require every edge: Edge {
    if is_edge_of(room, roots, edge) { is_done(goal, room, roots, best, edge) }
  }

  claim is_as_good(goal, best, spot)

  regions = regions_under(room, roots)
  sliding.an_edge_does_as_well(goal, room, regions, spot)
  prove every stop: Stop {
    if sliding.is_stop_for(goal, room, regions, spot, stop) { is_as_good(goal, best, spot) }
  } by {
    // The best is as good as the stop, which is as good as the spot.
    passes_on(goal, best, stop.spot(), spot)
  }
}
