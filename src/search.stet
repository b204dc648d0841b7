// Finds the best position that's in the room and inside no grown obstacle.
//
// The free positions form a closed set, so unless the best one is the target itself, it's on that
// set's boundary. The boundary is made of parts of the regions' edges, so it's enough to find the
// best free point of each edge. The most promising edges go first, and the rest are often skipped.

import ./goal { Goal, Rank }
import ./position { Position }
import ./region { Edge, Region }
import ./track { Track }
import ./tree { Bounds, Node }
import ./vector { Vector }

type Place = edge(Edge) | node(read Node)

// Somewhere that's still to be searched. No position there is better than `ideal`.
type Lead { place: Place, ideal: Vector, rank: Rank }

pub fn best_on_boundary(goal: Goal, room: Region, roots: [Node]) -> Position? {
  var leads = Heap<Lead>(), best: Position? = none
  for edge in room.edges { leads.push(lead_to(:edge(edge), goal), is_sooner) }
  for root in roots { leads.push(lead_to(:node(root), goal), is_sooner) }

  while leads.pop(is_sooner) is some(lead) {
    if not improves(goal, position.whole(lead.ideal), best) { break }
    match lead.place {
      :edge(edge) => {
        var track = Track.within(edge, room)
        cut_out_nearby(edit track, tree.bounds_of_edge(edge), roots)
        for found in track.positions_around(goal.best_along(edge)) {
          if improves(goal, found, best) { best = found }
        }
      }
      :node(node) => match node.content {
        :leaf(grown) => {
          for edge in grown.region.edges { leads.push(lead_to(:edge(edge), goal), is_sooner) }
        }
        :fork(children) => {
          for child in children { leads.push(lead_to(:node(child), goal), is_sooner) }
        }
      }
    }
  }

  best
}

fn lead_to(take place: Place, goal: Goal) -> Lead {
  ideal = goal.best_within(match place {
    :edge(edge) => tree.bounds_of_edge(edge)
    :node(node) => node.bounds
  })

  Lead { place, ideal, rank: goal.rank(ideal) }
}

fn is_sooner(a: Lead, b: Lead) -> Bool { a.rank < b.rank }

fn improves(goal: Goal, position: Position, best: Position?) -> Bool {
  rival = best else return true
  goal.prefers(position, rival)
}

fn cut_out_nearby(edit track: Track, reach: Bounds, nodes: [Node]) {
  for node in nodes {
    if track.stretches.is_empty() { return }
    if not node.bounds.is_entered_by(reach) { continue }
    match node.content {
      :leaf(grown) => track.cut_out(grown.region)
      :fork(children) => cut_out_nearby(edit track, reach, children)
    }
  }
}
