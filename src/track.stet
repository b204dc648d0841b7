// Works out which stretches of one edge are free, by clipping it to one region and cutting others
// out. To tell them from that edge, the regions' own edges are called borders here.

part proofs/track

import ./position { Denominator, Numerator, Position, is_same, spot_of }
import ./proofs/loops { side }
import ./ratio { Ratio, is_amid, is_less }
import ./region { Edge, Region }
import ./vector { cross }

// A point on an edge's line, as a fraction of the way from its start to its end.
pub data Share { numerator: Int, denominator: Denominator }

pub const at_start = Share { numerator: 0, denominator: 1 }
pub const at_end = Share { numerator: 1, denominator: 1 }
const before_start = Share { numerator: -1, denominator: 1 }
const after_end = Share { numerator: 2, denominator: 1 }

// Up to this many borders, it's quicker to look at them all than to search them.
const few_borders = 16

pub data Stretch { from: Share, to: Share }

// What's left of an edge. The stretches are apart and in order. Each includes both of its ends, and
// may be a single point, which is how a gap of exactly the right size survives.
pub type Track { pub readonly edge: Edge, pub readonly stretches: List<Stretch> }
  claim are_in_order(@stretches)

// Starts with the stretch of an edge that's in a region or on its boundary.
pub fn Track.within(edge: Edge, room: Region) -> Track {
  claim result.edge == edge
  claim every along: Ratio {
    result.has(along) == (along.is_share() and room.includes(edge.at(along)))
  }

  var from = at_start, to = at_end
  for at, border in room.edges {
    invariant every along: Ratio {
      Stretch { from, to }.has(along)
        == (along.is_share() and every seen in room.edges[..at] { side(seen, edge.at(along)) >= 0 })
    }

    (first, last) = sides_of_ends(edge, border)
    proof zero_decides(edge, border)
    if first < 0 and last < 0 { return Track { edge, stretches: [] } }
    if first < 0 { from = later(from, zero_between(first, last)) }
    if last < 0 { to = earlier(to, zero_between(first, last)) }
  }

  Track { edge, stretches: if is_before(to, from) { [] } else { [Stretch { from, to }] } }
}

// Removes what's in a region's interior, and keeps what's on its boundary.
pub fn Track.cut_out(edit self, region: Region) {
  proved require region.has_its_corners()
  claim @edge == old @edge
  claim every along: Ratio {
    @has(along) == ((old self).has(along) and not region.has_inside(@edge.at(along)))
  }

  Stretch { from, to } = covered(@edge, region) else return
  first = @stretches.partition_point(stretch => not is_before(from, stretch.to))
  past_last = @stretches.partition_point(stretch => is_before(stretch.from, to))
  if first >= past_last { return }

  head = Stretch { from: @stretches[first].from, to: from }
  tail = Stretch { from: to, to: @stretches[past_last - 1].to }
  spec before = @stretches
  @stretches.remove_range(first, past_last)
  if not is_before(tail.to, tail.from) { @stretches.insert(first, tail) }
  if not is_before(head.to, head.from) { @stretches.insert(first, head) }
  proof cut_removes(before, Stretch { from, to }, first, past_last, @stretches)
}

// Returns the remaining positions that are next to a point of the edge, one on each side at most.
// If the point itself remains, it's among them.
pub fn Track.positions_around(self, point: Share) -> List<Position> {
  claim every position in result {
    any along: Ratio { @has(along) and is_same(spot_of(position), @edge.at(along)) }
  }

  claim every other: Ratio {
    not @has(other) or any position in result {
      any along: Ratio {
        @has(along)
          and is_amid(point.ratio(), along, other)
          and is_same(spot_of(position), @edge.at(along))
      }
    }
  }

  next = @stretches.partition_point(stretch => is_before(stretch.to, point))
  var found = List<Position>()
  if next > 0 { found.push(position_at(@edge, @stretches[next - 1].to)) }
  if @stretches.get(next) is some(stretch) {
    found.push(position_at(@edge, later(point, stretch.from)))
  }

  found
}

// Returns the stretch of an edge that's in a region's interior. It doesn't include its two ends, so
// it reaches past any end of the edge that's covered.
fn covered(edge: Edge, region: Region) -> Stretch? {
  proved require region.has_its_corners()
  claim if result is some(stretch) { is_before(stretch.from, stretch.to) }
  claim every along: Ratio {
    if along.is_share() {
      region.has_inside(edge.at(along)) == (result is some(stretch) and stretch.has_inside(along))
    }
  }

  // Most edges are wholly beyond one border, or wholly inside. Only the rest need every border.
  if region.edges.size > few_borders {
    border = region.edge_facing(edge.start)
    (first, last) = sides_of_ends(edge, border)
    proof zero_decides(edge, border)
    if first <= 0 and last <= 0 { return none }
    if region.surely_holds(edge) { return Stretch { from: before_start, to: after_end } }
  }

  var from = before_start, to = after_end
  for at, border in region.edges {
    invariant every along: Ratio {
      if along.is_share() {
        Stretch { from, to }.has_inside(along)
          == every seen in region.edges[..at] { side(seen, edge.at(along)) > 0 }
      }
    }

    (first, last) = sides_of_ends(edge, border)
    proof zero_decides(edge, border)
    if first <= 0 and last <= 0 { return none }
    if first <= 0 { from = later(from, zero_between(first, last)) }
    if last <= 0 { to = earlier(to, zero_between(first, last)) }
  }

  if is_before(from, to) { Stretch { from, to } } else { none }
}

// Measures how far each end of an edge is to the left of a border's line, in the same unit.
inline fn sides_of_ends(edge: Edge, border: Edge) -> (i128, i128) {
  first = i128(cross(border.step, edge.start)) - cross(border.step, border.start)
  (first, first + cross(border.step, edge.step))
}

// Finds where a measure that changes evenly along the edge passes through 0.
inline fn zero_between(first: i128, last: i128) -> Share {
  Share { numerator: Int(first.abs()), denominator: Int((last - first).abs()) }
}

fn position_at(edge: Edge, share: Share) -> Position {
  proved require share.ratio().is_share()
  claim is_same(spot_of(result), edge.at(share.ratio()))

  if not (0 <= share.numerator <= share.denominator) {
    panic("what's left of an edge is on that edge")
  }

  x = i128(edge.start.x) * share.denominator + i128(edge.step.x) * share.numerator
  y = i128(edge.start.y) * share.denominator + i128(edge.step.y) * share.numerator
  Position(Numerator(x), Numerator(y), share.denominator)
}

fn is_before(a: Share, b: Share) -> Bool {
  claim result == is_less(a.ratio(), b.ratio())

  i128(a.numerator) * b.denominator < i128(b.numerator) * a.denominator
}

fn earlier(a: Share, b: Share) -> Share {
  if is_before(b, a) { b } else { a }
}

fn later(a: Share, b: Share) -> Share {
  if is_before(a, b) { b } else { a }
}

pub spec fn Share.ratio(self) -> Ratio {
  Ratio { numerator: @numerator, denominator: @denominator }
}

// Whether the point that's this far along the edge remains.
pub spec fn Track.has(self, along: Ratio) -> Bool { any_stretch_has(@stretches, along) }

spec fn any_stretch_has(stretches: [Stretch], along: Ratio) -> Bool {
  any stretch in stretches { stretch.has(along) }
}

spec fn Stretch.has(self, along: Ratio) -> Bool {
  not is_less(along, @from.ratio()) and not is_less(@to.ratio(), along)
}

spec fn Stretch.has_inside(self, along: Ratio) -> Bool {
  is_less(@from.ratio(), along) and is_less(along, @to.ratio())
}

spec fn are_in_order(stretches: [Stretch]) -> Bool {
  (every stretch in stretches {
    not is_less(stretch.from.ratio(), at_start.ratio())
      and not is_less(stretch.to.ratio(), stretch.from.ratio())
      and not is_less(at_end.ratio(), stretch.to.ratio())
  })
    and every j in 0..stretches.size {
      every i in 0..j { is_less(stretches[i].to.ratio(), stretches[j].from.ratio()) }
    }
}
