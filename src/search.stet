// Finds the best position that's in the room and inside no grown obstacle.
//
// The free positions form a closed set, so unless the best one is the target itself, it's on that
// set's boundary. The boundary is made of stretches of the regions' edges, so it's enough to find
// the best free point of each edge. The most promising edges go first, and the rest are often
// skipped.
//
// Most regions are buried under others, so the search starts out as if there were none. Whenever
// the position that it would choose is blocked, it takes in one region that blocks it. Leaving
// regions out only makes more positions look free, so no better answer is missed.

part proofs/search

import ./bounds
import ./cover { Cover }
import ./goal { Goal, Rank, ranks_agree, same_spots_tie }
import ./pairs { Pairs, leaves_fewer_out, regions_block }
import ./position { Position, Spot, is_same, spot_of, whole_spot }
import ./proofs/sliding { Stop, is_clear }
import ./ratio { Ratio, is_amid }
import ./region { Edge, Region }
import ./track { Track }
import ./vector { Vector }

// An edge that's still to be searched. No position on it is better than `ideal`.
type Lead { edge: Edge, ideal: Vector, rank: Rank }

type Search {
  goal: Goal,
  room: read Region,
  pairs: read Pairs,
  cover: Cover,
  leads: Heap<Lead>,
  best: Position?,
}
  claim are_sound(@leads.items(), @goal)  // So the first lead is the most promising.
  claim every region in @cover.regions { @pairs.has_region(region) }
  claim if @best is some(found) { is_free(@room, @pairs, found) }

pub fn best_on_boundary(goal: Goal, room: Region, pairs: Pairs) -> Position? {
  proved require room.is_outlined() and room.has_floor()
  proved require if goal is :nearest(target) { not is_free(room, pairs, position.whole(target)) }
  claim terminates
  claim if result is some(best) { is_free(room, pairs, best) }
  claim every other: Position {
    if is_free(room, pairs, other) { is_as_good(goal, result, spot_of(other)) }
  }

  var leads = Heap<Lead>()
  add_leads(edit leads, room, goal)
  var search = Search { goal, room, pairs, cover: Cover(), leads, best: none }
  if goal is :nearest(target) and pairs.region_around(position.whole(target)) is some(region) {
    search.take_in(region)
  }

  loop {
    invariant every edge: Edge { not search.forgets(edge) }
    decreases (search.regions_left(), search.leads.size)

    edge = search.next_edge() else {
      proof is_finished(search)
      return search.best
    }

    search.follow(edge)
  }
}

// Removes the most promising lead. Returns none if even that one can't improve on the best.
fn Search.next_edge(edit self) -> Edge? {
  claim identical(self, Search { ..old self, leads: @leads })
  claim if result is not none { @leads.size < old @leads.size }
  claim every edge: Edge {
    if is_pending((old @leads).items(), edge) {
      if result is none {
        @is_done(edge)
      } else {
        result == edge or is_pending(@leads.items(), edge)
      }
    }
  }

  spec before = @leads.items()
  lead = try @leads.pop(is_sooner)
  if improves(@goal, position.whole(lead.ideal), @best) { return lead.edge }
  prove every edge: Edge {
    if is_pending(before, edge) { @is_done(edge) }
  } by {
    rest_can_be_skipped(@goal, @best, before, lead, edge)
  }

  none
}

// Makes `best` at least as good as every free point of an edge.
fn Search.follow(edit self, edge: Edge) {
  claim @carries_on(old self) and @is_done(edge)
  claim @regions_left() < (old self).regions_left()
    or (@regions_left() == (old self).regions_left() and @leads.size == old @leads.size)

  var track = Track.within(edge, @room)
  @cover.cut_out_of(edit track)
  loop {
    invariant @carries_on(old self) and track.edge == edge
    invariant every along: Ratio {
      track.has(along) == (along.is_share() and @looks_free(edge.at(along)))
    }

    decreases @regions_left()

    found = best_left(@goal, track) else return
    proof is_clear_on_edge(@room, @cover.regions, edge, found)
    proof keeps_the_better(@goal, @best, found)
    if not improves(@goal, found, @best) {
      prove every along: Ratio {
        if track.has(along) { is_as_good(@goal, @best, edge.at(along)) }
      } by {
        passes_on(@goal, @best, spot_of(found), edge.at(along))
      }

      return
    }

    region = @pairs.region_around(found) else {
      @best = found
      return
    }

    proof leaves_fewer_out(@pairs, @cover.regions, region, found)
    track.cut_out(region)
    @take_in(region)
  }
}

fn Search.take_in(edit self, take region: Region) {
  proved require @pairs.has_region(region)
  claim @carries_on(old self) and @cover.regions == old @cover.regions + [region]

  add_leads(edit @leads, region, @goal)
  @cover.add(region)
}

// Returns the best position that remains on a track.
fn best_left(goal: Goal, track: Track) -> Position? {
  claim if result is some(best) {
    any along: Ratio {
      track.has(along) and is_same(spot_of(best), track.edge.at(along))
    }
  }

  claim every other: Ratio {
    if track.has(other) { is_as_good(goal, result, track.edge.at(other)) }
  }

  edge = track.edge
  candidates = track.positions_around(goal.best_along(edge))
  var best: Position? = none
  for at, found in candidates {
    invariant every seen in candidates[..at] { is_as_good(goal, best, spot_of(seen)) }

    proof keeps_the_better(goal, best, found)
    if improves(goal, found, best) { best = found }
  }

  // Each point has a candidate between it and the edge's best point, which is no worse.
  prove every other: Ratio {
    if track.has(other) { is_as_good(goal, best, edge.at(other)) }
  } by {
    prove every found in candidates {
      every along: Ratio {
        if track.has(along)
            and is_amid(goal.best_along(edge).ratio(), along, other)
            and is_same(spot_of(found), edge.at(along)) {
          is_as_good(goal, best, edge.at(other))
        }
      }
    } by {
      same_spots_tie(goal, spot_of(found), edge.at(along))
      passes_on(goal, best, spot_of(found), edge.at(along))
      passes_on(goal, best, edge.at(along), edge.at(other))
    }
  }

  best
}

fn add_leads(edit leads: Heap<Lead>, region: Region, goal: Goal) {
  proved require are_sound(leads.items(), goal)
  claim are_sound(leads.items(), goal)
  claim every edge: Edge {
    is_pending(leads.items(), edge)
      == (is_pending((old leads).items(), edge) or region.edges.has(edge))
  }

  for edge in region.edges {
    ideal = goal.best_within(bounds.around_edge(edge))
    leads.push(Lead { edge, ideal, rank: goal.rank(ideal) }, is_sooner)
  }
}

fn is_sooner(a: Lead, b: Lead) -> Bool { a.rank < b.rank }

fn improves(goal: Goal, position: Position, best: Position?) -> Bool {
  claim result == not is_as_good(goal, best, spot_of(position))

  rival = best else return true
  goal.prefers(position, rival)
}

pub spec fn is_free(room: Region, pairs: Pairs, at: Position) -> Bool {
  room.includes(spot_of(at)) and not pairs.blocks(at)
}

// There is an answer, and the spot isn't better than it.
pub spec fn is_as_good(goal: Goal, answer: Position?, spot: Spot) -> Bool {
  answer is some(best) and not goal.is_better(spot, spot_of(best))
}
