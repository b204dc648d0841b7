// Why the search skips no edge that matters, and comes to an end.

part of search

spec fn is_edge_of(room: Region, regions: [Region], edge: Edge) -> Bool {
  room.edges.has(edge) or any region in regions { region.edges.has(edge) }
}

spec fn is_pending(leads: [Lead], edge: Edge) -> Bool {
  any lead in leads { lead.edge == edge }
}

// The spot is free as far as the search knows.
spec fn Search.looks_free(self, spot: Spot) -> Bool { is_clear(@room, @cover.regions, spot) }

// No point of the edge that looks free is better than the best so far.
spec fn Search.is_done(self, edge: Edge) -> Bool {
  every along: Ratio {
    if along.is_share() and @looks_free(edge.at(along)) { is_as_good(@goal, @best, edge.at(along)) }
  }
}

spec fn Search.forgets(self, edge: Edge) -> Bool {
  is_edge_of(@room, @cover.regions, edge)
    and not is_pending(@leads.items(), edge)
    and not @is_done(edge)
}

// It's the same search, and has lost nothing that it knew.
spec fn Search.carries_on(self, before: Search) -> Bool {
  @goal == before.goal
    and identical(@room, before.room)
    and identical(@pairs, before.pairs)
    and (every spot: Spot {
      if @looks_free(spot) { before.looks_free(spot) }
    })
    and every edge: Edge {
      if @forgets(edge) { before.forgets(edge) }
    }
}

spec fn Search.regions_left(self) -> Int { @pairs.left_out_of(@cover.regions) }

spec fn is_sound(lead: Lead, goal: Goal) -> Bool {
  lead.ideal == goal.best_within(bounds.around_edge(lead.edge))
    and lead.rank == goal.rank(lead.ideal)
}

spec fn are_sound(leads: [Lead], goal: Goal) -> Bool {
  is_heap(leads, is_sooner) and every lead in leads { is_sound(lead, goal) }
}

proof fn passes_on(goal: Goal, best: Position?, better: Spot, worse: Spot) {
  claim if is_as_good(goal, best, better) and not goal.is_better(worse, better) {
    is_as_good(goal, best, worse)
  }
}

proof fn keeps_the_better(goal: Goal, best: Position?, found: Position) {
  claim is_as_good(goal, found, spot_of(found))
  claim every spot: Spot {
    if is_as_good(goal, best, spot) and not is_as_good(goal, best, spot_of(found)) {
      is_as_good(goal, found, spot)
    }
  }
}

// If the first lead's ideal is no improvement, then nor is anything that any lead could give.
proof fn rest_can_be_skipped(goal: Goal, best: Position?, leads: [Lead], first: Lead, edge: Edge) {
  require are_sound(leads, goal), is_sound(first, goal), is_minimum(first, leads, is_sooner)
  require is_as_good(goal, best, whole_spot(first.ideal)), is_pending(leads, edge)
  claim every along: Ratio {
    if along.is_share() { is_as_good(goal, best, edge.at(along)) }
  }

  if leads.find_where(lead => lead.edge == edge) is some(at) {
    lead = leads[at]
    ranks_agree(goal, lead.ideal, first.ideal)
    passes_on(goal, best, whole_spot(first.ideal), whole_spot(lead.ideal))
    prove every along: Ratio {
      if along.is_share() { is_as_good(goal, best, edge.at(along)) }
    } by {
      bounds.includes_edge(bounds.around_edge(edge), edge, along)

      // No point in the lead's bounds is better than its ideal.
      passes_on(goal, best, whole_spot(lead.ideal), edge.at(along))
    }
  }
}

proof fn is_clear_on_edge(room: Region, regions: [Region], edge: Edge, found: Position) {
  claim every along: Ratio {
    if is_same(spot_of(found), edge.at(along)) and is_clear(room, regions, edge.at(along)) {
      is_clear(room, regions, spot_of(found))
    }
  } by {
    sliding.is_clear_in_any_terms(room, regions, edge.at(along), spot_of(found))
  }
}

// Each free position looks free, and can slide to an edge that's done without getting worse.
proof fn is_finished(search: Search) {
  spec (goal, room, regions) = (search.goal, search.room, search.cover.regions)

  require room.is_outlined(), room.has_floor()
  require if goal is :nearest(target) { not search.looks_free(whole_spot(target)) }
  require every edge: Edge {
    if is_edge_of(room, regions, edge) { search.is_done(edge) }
  }

  claim every other: Position {
    if is_free(room, search.pairs, other) { is_as_good(goal, search.best, spot_of(other)) }
  } by {
    spot = spot_of(other)
    prove every region in regions { not region.has_inside(spot) } by {
      regions_block(search.pairs, region, other)
    }

    sliding.an_edge_does_as_well(goal, room, regions, spot)
    prove every stop: Stop {
      if sliding.is_stop_for(goal, room, regions, spot, stop) {
        is_as_good(goal, search.best, spot)
      }
    } by {
      // The best is as good as the stop, which is as good as the spot.
      passes_on(goal, search.best, stop.spot(), spot)
    }
  }
}
