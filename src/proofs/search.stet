// Why the search skips no edge that matters, and comes to an end.

part of search

spec fn is_edge_of(room: Region, regions: [Region], edge: Edge) -> Bool {
  room.edges.has(edge) or any region in regions { region.edges.has(edge) }
}

spec fn is_pending(leads: [Lead], edge: Edge) -> Bool {
  any lead in leads { lead.edge == edge }
}

// No point of the edge that's clear of these regions is better than the best so far.
spec fn is_done(goal: Goal, room: Region, regions: [Region], best: Position?, edge: Edge) -> Bool {
  every along: Ratio {
    if along.is_share() and is_clear(room, regions, edge.at(along)) {
      is_as_good(goal, best, edge.at(along))
    }
  }
}

spec fn is_sound(lead: Lead, goal: Goal) -> Bool {
  lead.ideal == goal.best_within(bounds.around_edge(lead.edge))
    and lead.rank == goal.rank(lead.ideal)
}

spec fn are_sound(leads: [Lead], goal: Goal) -> Bool {
  is_heap(leads, is_sooner) and every lead in leads { is_sound(lead, goal) }
}

proof fn passes_on(goal: Goal, best: Position?, better: Spot, worse: Spot) {
  claim if is_as_good(goal, best, better) and not goal.is_better(worse, better) {
    is_as_good(goal, best, worse)
  }
}

proof fn keeps_the_better(goal: Goal, best: Position?, found: Position) {
  claim is_as_good(goal, found, spot_of(found))
  claim every spot: Spot {
    if is_as_good(goal, best, spot) and not is_as_good(goal, best, spot_of(found)) {
      is_as_good(goal, found, spot)
    }
  }
}

// If the first lead's ideal is no improvement, then nor is anything that any lead could give.
proof fn rest_can_be_skipped(goal: Goal, best: Position?, leads: [Lead], first: Lead, edge: Edge) {
  require are_sound(leads, goal), is_sound(first, goal), is_minimum(first, leads, is_sooner)
  require is_as_good(goal, best, whole_spot(first.ideal)), is_pending(leads, edge)
  claim every along: Ratio {
    if along.is_share() { is_as_good(goal, best, edge.at(along)) }
  }

  if leads.find_where(lead => lead.edge == edge) is some(at) {
    lead = leads[at]
    ranks_agree(goal, lead.ideal, first.ideal)
    passes_on(goal, best, whole_spot(first.ideal), whole_spot(lead.ideal))
    prove every along: Ratio {
      if along.is_share() { is_as_good(goal, best, edge.at(along)) }
    } by {
      bounds.includes_edge(bounds.around_edge(edge), edge, along)

      // No point in the lead's bounds is better than its ideal.
      passes_on(goal, best, whole_spot(lead.ideal), edge.at(along))
    }
  }
}

proof fn edges_are_enough(
  goal: Goal,
  room: Region,
  regions: [Region],
  best: Position?,
  spot: Spot,
) {
  require room.is_outlined(), room.has_floor(), is_clear(room, regions, spot)
  require every region in regions { region.is_outlined() }
  require if goal is :nearest(target) { not is_clear(room, regions, whole_spot(target)) }
  require every edge: Edge {
    if is_edge_of(room, regions, edge) { is_done(goal, room, regions, best, edge) }
  }

  claim is_as_good(goal, best, spot)

  sliding.an_edge_does_as_well(goal, room, regions, spot)
  prove every stop: Stop {
    if sliding.is_stop_for(goal, room, regions, spot, stop) { is_as_good(goal, best, spot) }
  } by {
    // The best is as good as the stop, which is as good as the spot.
    passes_on(goal, best, stop.spot(), spot)
  }
}
