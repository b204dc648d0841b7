// Works out which parts of one edge are free, by clipping it to one region and cutting others out.

import ./position { Denominator, Numerator, Position }
import ./region { Edge, Region }
import ./vector { cross }

// A point on an edge's line, as a fraction of the way from its start to its end.
pub data Share { part: Int, whole: Denominator }

pub const at_start = Share { part: 0, whole: 1 }
pub const at_end = Share { part: 1, whole: 1 }
const before_start = Share { part: -1, whole: 1 }
const after_end = Share { part: 2, whole: 1 }

pub data Stretch { from: Share, to: Share }

// What's left of an edge. The stretches are apart and in order. Each includes both of its ends, and
// may be a single point, which is how a gap of exactly the right size survives.
pub type Track { edge: Edge, pub readonly stretches: List<Stretch> }

// Starts with the part of an edge that's in a region or on its boundary.
pub fn Track.within(edge: Edge, room: Region) -> Track {
  var from = at_start, to = at_end
  for wall in room.edges {
    (first, last) = sides_of_ends(edge, wall)
    if first < 0 and last < 0 { return Track { edge, stretches: [] } }
    if first < 0 { from = later(from, crossing(first, last)) }
    if last < 0 { to = earlier(to, crossing(first, last)) }
  }

  Track { edge, stretches: if is_before(to, from) { [] } else { [Stretch { from, to }] } }
}

// Removes what's in a region's interior, and keeps what's on its boundary.
pub fn Track.cut_out(edit self, region: Region) {
  Stretch { from, to } = covered(@edge, region) else return
  first = @stretches.partition_point(stretch => not is_before(from, stretch.to))
  past_last = @stretches.partition_point(stretch => is_before(stretch.from, to))
  if first >= past_last { return }

  head = Stretch { from: @stretches[first].from, to: from }
  tail = Stretch { from: to, to: @stretches[past_last - 1].to }
  @stretches.remove_range(first, past_last)
  if not is_before(tail.to, tail.from) { @stretches.insert(first, tail) }
  if not is_before(head.to, head.from) { @stretches.insert(first, head) }
}

// Returns the remaining positions that are next to a point of the edge, one on each side at most.
// If the point itself remains, it's among them.
pub fn Track.positions_around(self, point: Share) -> List<Position> {
  next = @stretches.partition_point(stretch => is_before(stretch.to, point))
  var found = List<Position>()
  if next > 0 { found.push(position_at(@edge, @stretches[next - 1].to)) }
  if @stretches.get(next) is some(stretch) {
    found.push(position_at(@edge, later(point, stretch.from)))
  }

  found
}

// Returns the part of an edge that's in a region's interior. It doesn't include its two ends, so it
// reaches past any end of the edge that's covered.
fn covered(edge: Edge, region: Region) -> Stretch? {
  var from = before_start, to = after_end
  for wall in region.edges {
    (first, last) = sides_of_ends(edge, wall)
    if first <= 0 and last <= 0 { return none }
    if first <= 0 { from = later(from, crossing(first, last)) }
    if last <= 0 { to = earlier(to, crossing(first, last)) }
  }

  if is_before(from, to) { Stretch { from, to } } else { none }
}

// Measures how far each end of an edge is to the left of a wall's line, in the same unit.
inline fn sides_of_ends(edge: Edge, wall: Edge) -> (i128, i128) {
  first = i128(cross(wall.step, edge.start)) - cross(wall.step, wall.start)
  (first, first + cross(wall.step, edge.step))
}

// Finds where a measure that changes evenly along the edge passes through 0.
inline fn crossing(first: i128, last: i128) -> Share {
  Share { part: Int(first.abs()), whole: Int((last - first).abs()) }
}

fn position_at(edge: Edge, share: Share) -> Position {
  if not (0 <= share.part <= share.whole) { panic("what's left of an edge is on that edge") }
  x = i128(edge.start.x) * share.whole + i128(edge.step.x) * share.part
  y = i128(edge.start.y) * share.whole + i128(edge.step.y) * share.part
  Position(Numerator(x), Numerator(y), share.whole)
}

fn is_before(a: Share, b: Share) -> Bool { i128(a.part) * b.whole < i128(b.part) * a.whole }

fn earlier(a: Share, b: Share) -> Share {
  if is_before(b, a) { b } else { a }
}

fn later(a: Share, b: Share) -> Share {
  if is_before(a, b) { b } else { a }
}
