// Finds the best position that's in the room and inside no grown obstacle.
//
// The free positions form a closed set, so unless the best one is the target itself, it's on that
// set's boundary. The boundary is made of parts of the regions' edges, so it's enough to find the
// best free point of each edge. The most promising edges go first, and the rest are often skipped.

part proofs/search

import ./goal { Goal, Rank, ranks_agree, same_spots_tie }
import ./position { Position, Spot, is_same, spot_of, whole_spot }
import ./proofs/sliding { Stop }
import ./ratio { Ratio, is_amid }
import ./region { Edge, Region }
import ./track { Track }
import ./tree { Bounds, Node, any_blocks }
import ./vector { Vector }

// Each is 8 times the last, so that the earlier samples add little to the cost of the next.
const sample_sizes: [Size; 4] = [16, 128, 1024, 8192]

type Place = edge(Edge) | node(read Node)

// Somewhere that's still to be searched. No position there is better than `ideal`.
type Lead { place: Place, ideal: Vector, rank: Rank }

pub fn best_on_boundary(goal: Goal, room: Region, roots: [Node]) -> Position? {
  proved require room.is_outlined() and room.has_floor()
  proved require if goal is :nearest(target) { not is_free(room, roots, whole_spot(target)) }
  claim terminates
  claim if result is some(best) { is_free(room, roots, spot_of(best)) }
  claim every spot: Spot {
    if is_free(room, roots, spot) { is_as_good(goal, result, spot) }
  } by {
    edges_are_enough(goal, room, roots, result, spot)
  }

  var leads = Heap<Lead>(), best: Position? = none
  for edge in room.edges { add_lead(edit leads, :edge(edge), goal) }

  for at, root in roots {
    invariant every edge: Edge {
      if is_edge_of(room, roots[..at], edge) { is_pending(leads.items(), edge) }
    }

    add_lead(edit leads, :node(root), goal)
  }

  loop {
    invariant are_sound(leads.items(), goal)  // So the first lead is the most promising.

    // No edge is forgotten.
    invariant every edge: Edge {
      if is_edge_of(room, roots, edge) {
        is_pending(leads.items(), edge) or is_done(goal, room, roots, best, edge)
      }
    }

    decreases work_left(leads.items())

    spec before = leads.items()
    lead = next_lead(edit leads, proof_only(goal)) else break
    if not improves(goal, position.whole(lead.ideal), best) {
      prove every edge: Edge {
        if is_pending(before, edge) { is_done(goal, room, roots, best, edge) }
      } by {
        rest_can_be_skipped(goal, room, roots, best, before, lead, edge)
      }

      break
    }

    match lead.place {
      :edge(edge) => search_edge(goal, room, roots, edge, edit best)
      :node(node) => open_up(edit leads, node, goal)
    }
  }

  best
}

// Makes `best` at least as good as every free point of an edge.
fn search_edge(goal: Goal, room: Region, roots: [Node], edge: Edge, edit best: Position?) {
  claim best == old best or (best is some(found) and is_free(room, roots, spot_of(found)))
  claim is_done(goal, room, roots, best, edge)
  claim every other: Edge {
    if is_done(goal, room, roots, old best, other) { is_done(goal, room, roots, best, other) }
  }

  var track = Track.within(edge, room)
  cut_out_blocked(edit track, roots)
  candidates = track.positions_around(goal.best_along(edge))
  prove every found in candidates { is_free(room, roots, spot_of(found)) } by {
    prove every along: Ratio {
      if track.has(along) and is_same(spot_of(found), edge.at(along)) {
        is_free(room, roots, spot_of(found))
      }
    } by {
      is_free_in_any_terms(room, roots, edge.at(along), spot_of(found))
    }
  }

  for at, found in candidates {
    invariant every seen in candidates[..at] { is_as_good(goal, best, spot_of(seen)) }

    proof keeps_the_better(goal, best, found)
    if improves(goal, found, best) { best = found }
  }

  // Each free point has a candidate between it and the edge's best point, which is no worse.
  prove every other: Ratio {
    if track.has(other) { is_as_good(goal, best, edge.at(other)) }
  } by {
    prove every found in candidates {
      every along: Ratio {
        if track.has(along)
            and is_amid(goal.best_along(edge).ratio(), along, other)
            and is_same(spot_of(found), edge.at(along)) {
          is_as_good(goal, best, edge.at(other))
        }
      }
    } by {
      same_spots_tie(goal, spot_of(found), edge.at(along))
      passes_on(goal, best, spot_of(found), edge.at(along))
      passes_on(goal, best, edge.at(along), edge.at(other))
    }
  }
}

// Adds a lead for each of a node's edges or children.
fn open_up(edit leads: Heap<Lead>, node: Node, goal: Goal) {
  from node

  proved require are_sound(leads.items(), goal)
  claim are_sound(leads.items(), goal)
  claim work_left(leads.items()) < work_left((old leads).items()) + work_in(node)
  claim every edge: Edge {
    if is_pending((old leads).items(), edge) or tree.has_edge(node, edge) {
      is_pending(leads.items(), edge)
    }
  }

  match node.content {
    :leaf(grown) => for edge in grown.region.edges { add_lead(edit leads, :edge(edge), goal) }
    :fork(children) => for child in children { add_lead(edit leads, :node(child), goal) }
  }
}

fn add_lead(edit leads: Heap<Lead>, take place: Place, goal: Goal) {
  proved require are_sound(leads.items(), goal)
  claim are_sound(leads.items(), goal)
  claim work_left(leads.items()) == work_left((old leads).items()) + work_at(place)
  claim every edge: Edge {
    is_pending(leads.items(), edge)
      == (is_pending((old leads).items(), edge) or leads_to(place, edge))
  }

  ideal = goal.best_within(bounds_of(place))
  leads.push(Lead { place, ideal, rank: goal.rank(ideal) }, is_sooner)
}

fn next_lead(edit leads: Heap<Lead>, goal: ProofOnly<Goal>) -> Lead? {
  spec before = (old leads).items()
  proved require are_sound(leads.items(), goal)
  claim are_sound(leads.items(), goal)
  claim if result is some(lead) {
    is_sound(lead, goal)
      and is_minimum(lead, before, is_sooner)
      and work_left(leads.items()) == work_left(before) - work_at(lead.place)
  }

  claim every edge: Edge {
    is_pending(before, edge)
      == (result is some(lead) and (leads_to(lead.place, edge) or is_pending(leads.items(), edge)))
  }

  leads.pop(is_sooner)
}

fn bounds_of(place: Place) -> Bounds {
  match place {
    :edge(edge) => tree.bounds_of_edge(edge)
    :node(node) => node.bounds
  }
}

fn is_sooner(a: Lead, b: Lead) -> Bool { a.rank < b.rank }

fn improves(goal: Goal, position: Position, best: Position?) -> Bool {
  claim result == not is_as_good(goal, best, spot_of(position))

  rival = best else return true
  goal.prefers(position, rival)
}

// Where regions pile up, a few that are spread out cover most edges. But in the tree's order, each
// takes only a sliver more than the last, so this tries ever larger samples of them first.
fn cut_out_blocked(edit track: Track, roots: [Node]) {
  claim track.edge == old track.edge
  claim every along: Ratio {
    track.has(along) == ((old track).has(along) and not any_blocks(roots, track.edge.at(along)))
  }

  if track.stretches.is_empty() { return }

  reach = tree.bounds_of_edge(track.edge)
  for sample in sample_sizes {
    if cut_out_nearby(edit track, reach, roots, sample) { return }
  }

  _ = cut_out_nearby(edit track, reach, roots, none)
}

// Cuts out the regions that are near the edge, or at most `sample` of them. Returns true only if
// the rest would take nothing more.
fn cut_out_nearby(edit track: Track, reach: Bounds, nodes: [Node], sample: Size?) -> Bool {
  proved require reach == tree.bounds_of_edge(track.edge)
  claim keeps_what_is_clear(old track, nodes, track)
  claim if result { is_clear_of(track, nodes) }
  claim result or sample is not none

  // The nearby nodes share the sample evenly. If it's too small for that, the first takes it all.
  nearby = nodes.count(node => node.bounds.is_entered_by(reach))
  portion = sample.map(size => size / max(nearby, 1))
  var is_complete = true
  for at, node in nodes {
    // A sample may leave blocked points in the track, but it never takes a free one.
    invariant keeps_what_is_clear(old track, nodes[..at], track)
    invariant if is_complete { is_clear_of(track, nodes[..at]) }

    if not node.bounds.is_entered_by(reach) {
      prove every along: Ratio {
        if track.has(along) { not tree.blocks(node, track.edge.at(along)) }
      } by {
        tree.includes_edge(reach, track.edge, along)
        tree.blocks_only_if_entered(node, reach, track.edge.at(along))
      }

      continue
    }

    match node.content {
      :leaf(grown) => track.cut_out(grown.region)
      :fork(children) => if not cut_out_nearby(edit track, reach, children, portion) {
        is_complete = false
      }
    }

    if track.stretches.is_empty() { return true }
    if portion == 0 { return false }
  }

  is_complete
}

pub spec fn is_free(room: Region, roots: [Node], spot: Spot) -> Bool {
  room.includes(spot) and not any_blocks(roots, spot)
}

// There is an answer, and the spot isn't better than it.
pub spec fn is_as_good(goal: Goal, answer: Position?, spot: Spot) -> Bool {
  answer is some(best) and not goal.is_better(spot, spot_of(best))
}
