// Why a spot that's to the left of every edge of a loop has corners on all sides of it.

import ../meaning { Arrow }
import ../position { Spot }
import ../region { Edge }
import ../vector { Vector, cross }

// This is positive if b points to the left of a.
pub spec fn turn(a: Arrow, b: Arrow) -> Int { a.x * b.y - a.y * b.x }

pub spec fn arrow(vector: Vector) -> Arrow { Arrow { x: vector.x, y: vector.y } }

// The arrow from a spot to a point, times the spot's scale.
pub spec fn arrow_to(point: Vector, from: Spot) -> Arrow {
  Arrow { x: point.x * from.scale - from.x, y: point.y * from.scale - from.y }
}

// This is positive if the spot is to the left of the edge's line.
pub spec fn side(edge: Edge, spot: Spot) -> Int {
  turn(arrow_to(edge.start, spot), arrow(edge.step))
}

// The edges join up end to end, and aren't all on one line.
pub spec fn is_loop(edges: [Edge]) -> Bool {
  edges.size > 0
    and (every at in 1..edges.size { edges[at - 1].end() == edges[at].start })
    and edges[edges.size - 1].end() == edges[0].start
    and any a in edges {
      any b in edges { cross(a.step, b.step) != 0 }
    }
}

pub proof fn sweeps(edge: Edge, spot: Spot) {
  spec swept = turn(arrow_to(edge.start, spot), arrow_to(edge.end(), spot))
  claim swept == side(edge, spot) * spot.scale
}

proof fn three_turns(facing: Arrow, a: Arrow, b: Arrow, c: Arrow) {
  require turn(facing, a) > 0, turn(facing, b) > 0, turn(facing, c) > 0
  require turn(a, b) >= 0, turn(b, c) >= 0
  claim turn(a, c) >= 0
  claim if turn(a, c) == 0 { turn(a, b) == 0 }

  prove turn(a, c) * turn(facing, b) == turn(a, b) * turn(facing, c) + turn(b, c) * turn(facing, a)
}

// Seen from a spot that has the whole loop to one side, the corners only ever move left. So if
// one is in line with the first, then so are all the edges up to it.
proof fn keeps_turning(edges: [Edge], spot: Spot, facing: Arrow, count: Int) {
  require is_loop(edges), 0 <= count <= edges.size
  require every edge in edges {
    side(edge, spot) >= 0 and turn(facing, arrow_to(edge.start, spot)) > 0
  }

  spec first = arrow_to(edges[0].start, spot)
  spec last = arrow_to(edges[if count < edges.size { count } else { 0 }].start, spot)
  claim turn(first, last) >= 0
  claim if turn(first, last) == 0 {
    every at in 0..count { turn(first, arrow(edges[at].step)) == 0 }
  }

  decreases count

  if count > 0 {
    edge = edges[count - 1]
    before = arrow_to(edge.start, spot)
    keeps_turning(edges, spot, facing, count - 1)
    sweeps(edge, spot)
    prove last == arrow_to(edge.end(), spot)
    three_turns(facing, first, before, last)
    prove turn(first, last) - turn(first, before) == turn(first, arrow(edge.step)) * spot.scale
  }
}

proof fn both_parallel(line: Arrow, a: Vector, b: Vector) {
  require line.x != 0 or line.y != 0, turn(line, arrow(a)) == 0, turn(line, arrow(b)) == 0
  claim cross(a, b) == 0
}

// Whichever way you face, from in or on a loop, its corners aren't all strictly to your left.
pub proof fn surrounds(edges: [Edge], spot: Spot, facing: Arrow) {
  require is_loop(edges), every edge in edges { side(edge, spot) >= 0 }
  claim any edge in edges { turn(facing, arrow_to(edge.start, spot)) <= 0 }

  if every edge in edges { turn(facing, arrow_to(edge.start, spot)) > 0 } {
    first = arrow_to(edges[0].start, spot)
    keeps_turning(edges, spot, facing, edges.size)
    prove every a in edges {
      every b in edges { cross(a.step, b.step) == 0 }
    } by {
      both_parallel(first, a.step, b.step)
    }
  }
}

proof fn is_off_the_line(facing: Arrow, a: Arrow, b: Arrow, c: Arrow) {
  require facing.x != 0 or facing.y != 0, turn(a, b) > 0, turn(b, c) > 0
  require turn(facing, a) >= 0, turn(facing, c) >= 0
  claim turn(facing, b) != 0

  prove turn(a, c) * turn(facing, b) == turn(a, b) * turn(facing, c) + turn(b, c) * turn(facing, a)
  prove turn(a, b) * facing.x == turn(facing, b) * a.x - turn(facing, a) * b.x
  prove turn(a, b) * facing.y == turn(facing, b) * a.y - turn(facing, a) * b.y
}

// a, b and c lead to the corners of a triangle from inside it, so one is strictly to your right.
pub proof fn triangle_surrounds(facing: Arrow, a: Arrow, b: Arrow, c: Arrow) {
  require facing.x != 0 or facing.y != 0, turn(a, b) > 0, turn(b, c) > 0, turn(c, a) > 0
  claim turn(facing, a) < 0 or turn(facing, b) < 0 or turn(facing, c) < 0

  prove turn(a, c) * turn(facing, b) == turn(a, b) * turn(facing, c) + turn(b, c) * turn(facing, a)

  if turn(facing, a) >= 0 and turn(facing, c) >= 0 { is_off_the_line(facing, a, b, c) }
}

// From strictly inside, some corner is strictly to your right.
pub proof fn strictly_surrounds(edges: [Edge], spot: Spot, facing: Arrow) {
  require is_loop(edges), every edge in edges { side(edge, spot) > 0 }
  require facing.x != 0 or facing.y != 0
  claim any edge in edges { turn(facing, arrow_to(edge.start, spot)) < 0 }

  surrounds(edges, spot, facing)
  if every edge in edges { turn(facing, arrow_to(edge.start, spot)) >= 0 } {
    prove every at in 0..edges.size { turn(facing, arrow_to(edges[at].start, spot)) != 0 } by {
      before = edges[if at > 0 { at - 1 } else { edges.size - 1 }]
      after = edges[if at + 1 < edges.size { at + 1 } else { 0 }]
      prove before.end() == edges[at].start and edges[at].end() == after.start
      sweeps(before, spot)
      is_off_the_line(
        facing,
        arrow_to(before.start, spot),
        arrow_to(edges[at].start, spot),
        arrow_to(after.start, spot),
      )
    }
  }
}
