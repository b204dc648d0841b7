// Finds the best position that's in the room and inside no grown obstacle.
//
// The free positions form a closed set, so unless the best one is the target itself, it's on that
// set's boundary. The boundary is made of parts of the regions' edges, so it's enough to find the
// best free point of each edge.

import ./goal { Goal }
import ./position { Position }
import ./region { Edge, Region }
import ./track { Track }

pub fn best_on_boundary(goal: Goal, room: Region, grown: [Region]) -> Position? {
  var best: Position? = none
  for edge in room.edges { try_edge(edit best, goal, edge, room, grown) }
  for region in grown {
    for edge in region.edges { try_edge(edit best, goal, edge, room, grown) }
  }

  best
}

fn try_edge(edit best: Position?, goal: Goal, edge: Edge, room: Region, grown: [Region]) {
  var track = Track.within(edge, room)
  for region in grown {
    if track.stretches.is_empty() { return }
    track.cut_out(region)
  }

  for position in track.positions_around(goal.best_along(edge)) {
    if best is some(rival) and not goal.prefers(position, rival) { continue }
    best = position
  }
}
