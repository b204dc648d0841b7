// Why it's enough to search the edges. Slide any free spot straight toward where the goal would
// like to be. It gets no worse on the way, and comes to rest against the room's boundary or a
// region's.

import ../goal { Goal, chain, is_no_worse_on_the_way, same_spots_tie }
import ../meaning { x_of, y_of }
import ../position { Spot, is_same, whole_spot }
import ../ratio { Ratio, is_amid }
import ../region { Edge, Region }
import ./loops { side }

// What's needed of a spot b on the straight way from a to c. It's on any side of a line that both
// of them are on, and it's between them along each axis.
spec fn is_between(a: Spot, b: Spot, c: Spot) -> Bool {
  opaque
  (every edge: Edge { keeps_sign(side(edge, a), side(edge, b), side(edge, c)) })
    and is_amid(x_of(a), x_of(b), x_of(c))
    and is_amid(y_of(a), y_of(b), y_of(c))
}

spec fn keeps_sign(a: Int, b: Int, c: Int) -> Bool {
  (b >= 0 or a < 0 or c < 0) and (b <= 0 or a > 0 or c > 0)
}

proof fn keeps_sides(a: Spot, b: Spot, c: Spot, edges: [Edge]) {
  require is_between(a, b, c)
  claim every edge in edges { keeps_sign(side(edge, a), side(edge, b), side(edge, c)) }
}

proof fn ends_are_between(a: Spot, c: Spot) { claim is_between(a, c, c) }

proof fn goes_both_ways(a: Spot, b: Spot, c: Spot) {
  require is_between(a, b, c)
  claim is_between(c, b, a)
}

proof fn narrows(a: Spot, inner: Spot, b: Spot, c: Spot) {
  require is_between(a, inner, b), is_between(a, b, c)
  claim is_between(a, inner, c)
}

proof fn mix_is_amid(a: Ratio, b: Ratio, c: Ratio, of_a: Int, of_c: Int) {
  require of_a >= 0, of_c >= 0
  require b.numerator == a.numerator * of_a + c.numerator * of_c,
    b.denominator == a.denominator * of_a + c.denominator * of_c
  claim is_amid(a, b, c)
}

spec fn mix(a: Spot, c: Spot, of_a: Int, of_c: Int) -> Spot {
  require of_a >= 0, of_c >= 0, of_a + of_c > 0

  Spot {
    x: a.x * of_a + c.x * of_c,
    y: a.y * of_a + c.y * of_c,
    scale: a.scale * of_a + c.scale * of_c,
  }
}

proof fn mixes_sides(edge: Edge, a: Spot, c: Spot, of_a: Int, of_c: Int) {
  require of_a >= 0, of_c >= 0, of_a + of_c > 0
  claim side(edge, mix(a, c, of_a, of_c)) == side(edge, a) * of_a + side(edge, c) * of_c
}

proof fn mix_is_between(a: Spot, c: Spot, of_a: Int, of_c: Int) {
  require of_a >= 0, of_c >= 0, of_a + of_c > 0
  claim is_between(a, mix(a, c, of_a, of_c), c)

  b = mix(a, c, of_a, of_c)
  prove every edge: Edge { keeps_sign(side(edge, a), side(edge, b), side(edge, c)) }

  mix_is_amid(x_of(a), x_of(b), x_of(c), of_a, of_c)
  mix_is_amid(y_of(a), y_of(b), y_of(c), of_a, of_c)
}

// Returns where the way from one spot to another crosses an edge's line.
spec fn meeting_spot(from: Spot, to: Spot, edge: Edge) -> Spot {
  opaque

  require side(edge, from) >= 0, side(edge, to) < 0
  claim is_between(from, result, to) and side(edge, result) == 0 by {
    mix_is_between(from, to, -side(edge, to), side(edge, from))
    mixes_sides(edge, from, to, -side(edge, to), side(edge, from))
  }

  mix(from, to, -side(edge, to), side(edge, from))
}

// Goes as far toward `to` as it can without passing any of the first `count` edges.
spec fn clipped(from: Spot, to: Spot, edges: [Edge], count: Int) -> Spot {
  opaque

  require 0 <= count <= edges.size, every edge in edges { side(edge, from) >= 0 }
  claim is_between(from, result, to) and every at in 0..count { side(edges[at], result) >= 0 }
  claim result == to or any edge in edges { side(edge, result) == 0 and side(edge, to) < 0 }
  decreases count

  proof ends_are_between(from, to)

  if count == 0 { return to }
  reached = clipped(from, to, edges, count - 1)
  if side(edges[count - 1], reached) >= 0 { return reached }
  stop = meeting_spot(from, reached, edges[count - 1])
  proof keeps_sides(from, reached, to, edges)
  proof keeps_sides(from, stop, reached, edges)
  proof narrows(from, stop, reached, to)
  stop
}

spec fn rests_on(region: Region, spot: Spot) -> Bool {
  region.includes(spot) and not region.has_inside(spot)
}

// Returns where the way from outside a region to inside it meets its boundary.
spec fn entrance(from: Spot, to: Spot, region: Region) -> Spot {
  opaque

  require not region.has_inside(from), region.has_inside(to)
  claim is_between(from, result, to) and region.includes(result)
  claim any edge in region.edges { side(edge, from) <= 0 and side(edge, result) <= 0 }

  stop = clipped(to, from, region.edges, region.edges.size)
  proof goes_both_ways(to, stop, from)
  stop
}

// Backs away from `to` until it's inside none of the first `count` regions.
spec fn unblocked(from: Spot, to: Spot, regions: [Region], count: Int) -> Spot {
  opaque

  require 0 <= count <= regions.size, every region in regions { not region.has_inside(from) }
  claim is_between(from, result, to)
  claim every at in 0..count { not regions[at].has_inside(result) }
  claim result == to or any region in regions { rests_on(region, result) }
  decreases count

  proof ends_are_between(from, to)

  if count == 0 { return to }
  last = regions[count - 1]
  reached = unblocked(from, to, regions, count - 1)
  if not last.has_inside(reached) { return reached }

  // One edge of the last region now keeps it out of the rest of the way.
  door = entrance(from, reached, last)
  stop = unblocked(from, door, regions, count - 1)
  proof keeps_sides(from, stop, door, last.edges)
  proof narrows(from, door, reached, to)
  proof narrows(from, stop, door, to)
  stop
}

pub spec fn is_clear(room: Region, regions: [Region], spot: Spot) -> Bool {
  room.includes(spot) and every region in regions { not region.has_inside(spot) }
}

proof fn has_same_side(edge: Edge, a: Spot, b: Spot) {
  require is_same(a, b)
  claim keeps_sign(side(edge, a), side(edge, b), side(edge, a))

  prove side(edge, a) * b.scale == side(edge, b) * a.scale
}

pub proof fn is_clear_in_any_terms(room: Region, regions: [Region], a: Spot, b: Spot) {
  require is_same(a, b), is_clear(room, regions, a)
  claim is_clear(room, regions, b)

  prove every edge: Edge { keeps_sign(side(edge, a), side(edge, b), side(edge, a)) } by {
    has_same_side(edge, a, b)
  }
}

// Returns the target, or else a spot under the room's floor.
spec fn destination(goal: Goal, room: Region, from: Spot) -> Spot {
  opaque

  require room.has_floor(), room.includes(from)
  claim match goal {
    :nearest(target) => result == whole_spot(target)
    :lowest => x_of(result) == x_of(from)
      and ratio.is_less(y_of(result), y_of(from))
      and not room.includes(result)
  }

  if goal is :nearest(target) { return whole_spot(target) }
  floor = room.edges.first_where(edge => edge.step.x > 0) else return from
  below = Spot { ..from, y: from.y - side(floor, from) - 1 }
  prove side(floor, below) == side(floor, from) - (side(floor, from) + 1) * floor.step.x
  prove side(floor, below) < 0
  below
}

spec fn resting_place(goal: Goal, room: Region, regions: [Region], from: Spot) -> Spot {
  opaque

  require room.has_floor(), is_clear(room, regions, from)
  require if goal is :nearest(target) { not is_clear(room, regions, whole_spot(target)) }
  claim is_clear(room, regions, result) and not goal.is_better(from, result)
  claim rests_on(room, result) or any region in regions { rests_on(region, result) }

  to = destination(goal, room, from)
  in_room = clipped(from, to, room.edges, room.edges.size)
  stop = unblocked(from, in_room, regions, regions.size)
  proof keeps_sides(from, stop, in_room, room.edges)
  proof narrows(from, stop, in_room, to)
  proof unfold is_between(from, stop, to)
  proof is_no_worse_on_the_way(goal, from, stop)
  stop
}

// A point on an edge.
pub spec data Stop { edge: Edge, along: Ratio }

pub spec fn Stop.spot(self) -> Spot { @edge.at(@along) }

pub spec fn is_stop_for(
  goal: Goal,
  room: Region,
  regions: [Region],
  from: Spot,
  stop: Stop,
) -> Bool {
  stop.along.is_share()
    and (room.edges.has(stop.edge) or any region in regions { region.edges.has(stop.edge) })
    and is_clear(room, regions, stop.spot())
    and not goal.is_better(from, stop.spot())
}

// For each free spot, there's one on an edge that's free too, and at least as good.
pub proof fn an_edge_does_as_well(goal: Goal, room: Region, regions: [Region], from: Spot) {
  require room.has_floor(), room.is_outlined(), every region in regions { region.is_outlined() }
  require is_clear(room, regions, from)
  require if goal is :nearest(target) { not is_clear(room, regions, whole_spot(target)) }
  claim any stop: Stop { is_stop_for(goal, room, regions, from, stop) }

  rest = resting_place(goal, room, regions, from)
  holder = regions.first_where(region => rests_on(region, rest)) else room
  unfold holder.is_outlined()
  if holder.edges.first_where(edge => edge.passes(rest)) is some(edge) {
    prove every along: Ratio {
      if along.is_share() and is_same(rest, edge.at(along)) {
        is_stop_for(goal, room, regions, from, Stop { edge, along })
      }
    } by {
      is_clear_in_any_terms(room, regions, rest, edge.at(along))
      same_spots_tie(goal, rest, edge.at(along))
      chain(goal, from, rest, edge.at(along))
    }
  }
}
