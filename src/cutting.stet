// Cuts the material between some rings into convex pieces.
//
// A corner is reflex if the material's angle there exceeds 180 degrees. Each gets one or two cuts,
// which end at other corners, so that all coordinates stay whole. A cut adds at most one piece, so
// r reflex corners give at most 2r + 1. Once none is left, every piece is convex, and so no hole is
// left within one.

part proofs/cutting

import ./meaning { crossing, winding }
import ./outline { corner_at }
import ./polygon { Polygon, layers }
import ./position { Spot }
import ./proofs/rings
import ./segment { Segment }
import ./vector { Point, between, cross, dot, side_of }

// The material at one corner of a piece. The boundary comes from `before` and goes on to `after`,
// with the material on its left. Where cuts end, several wedges share a tip.
data Wedge { before: Point, tip: Point, after: Point }

// A wedge at which a cut might end.
data Target { index: Size, tip: Point }

// The rings all run counterclockwise, and have to be those of a sound drawing.
pub fn pieces_of(outline: [Point], holes: [List<Point>]) -> List<Polygon> {
  claim every spot: Spot { layers(result, spot) == depth(outline, holes, spot) }

  var wedges = wedges_of(outline)
  for at, hole in holes {
    invariant every spot: Spot { enclosed(wedges, spot) == depth(outline, holes[..at], spot) }

    proof rings.reversal_negates(hole)
    wedges.append(wedges_of(hole.reversed()))
  }

  corner_count = wedges.size
  for at in 0..corner_count {
    invariant every spot: Spot { enclosed(wedges, spot) == depth(outline, holes, spot) }

    for _ in 0..2 {
      if wedges[at].is_reflex() { cut(edit wedges, at, best_in_sight(wedges, wedges[at])) }
    }
  }

  var pieces = List<Polygon>()
  while wedges.size > 0 {
    invariant every spot: Spot {
      layers(pieces, spot) + enclosed(wedges, spot) == depth(outline, holes, spot)
    }

    pieces.push(take_piece(edit wedges))
  }

  pieces
}

fn wedges_of(ring: [Point]) -> List<Wedge> {
  claim every spot: Spot { enclosed(result, spot) == winding(ring, spot) }

  List.filled_by(ring.size, at => Wedge {
    before: corner_at(ring, at + ring.size - 1),
    tip: ring[at],
    after: corner_at(ring, at + 1),
  })
}

fn cut(edit wedges: List<Wedge>, first: Size, second: Size) {
  require first < wedges.size, second < wedges.size
  claim wedges.size > old wedges.size
  claim every spot: Spot { enclosed(wedges, spot) == enclosed(old wedges, spot) }

  (from, to) = (wedges[first].tip, wedges[second].tip)
  split(edit wedges, first, to)
  split(edit wedges, second, from)
}

// If either half is still reflex, that's the one that keeps the wedge's index.
fn split(edit wedges: List<Wedge>, at: Size, toward: Point) {
  require at < wedges.size
  claim every spot: Spot {
    enclosed(wedges, spot)
      == enclosed(old wedges, spot) + crossing(old wedges[at].tip, toward, spot)
  }

  (left, right) = (Wedge { ..wedges[at], after: toward }, Wedge { ..wedges[at], before: toward })
  (kept, added) = if left.is_reflex() { (left, right) } else { (right, left) }
  wedges[at] = kept
  wedges.push(added)
}

// Returns the wedge at which a cut from a reflex one should end. The corners that are in sight are
// less than 180 degrees apart, so if one cut isn't enough, a second is.
fn best_in_sight(wedges: [Wedge], from: Wedge) -> Size {
  claim result < wedges.size

  var targets = List<Target>()
  for index, wedge in wedges {
    if from.opens_toward(wedge.tip) and wedge.opens_toward(from.tip) {
      targets.push(Target { index, tip: wedge.tip })
    }
  }

  while targets.size > 0 {
    decreases targets.size

    var best: Size = 0
    for at, target in targets {
      if from.prefers(target.tip, targets[best].tip) { best = at }
    }

    chosen = targets.swap_remove(best)
    edge = first_crossed(wedges, from.line_to(chosen.tip)) else return chosen.index
    targets.retain(target => not edge.crosses(from.line_to(target.tip)))
  }

  panic("a reflex corner of a sound drawing has another in sight")
}

fn first_crossed(wedges: [Wedge], line: Segment) -> Segment? {
  var first: Segment? = none
  for wedge in wedges {
    edge = wedge.line_to(wedge.after)
    if not line.crosses(edge) { continue }
    if first is some(rival) and line.reaches_sooner(rival, edge) { continue }
    first = edge
  }

  first
}

// Removes the wedges of one piece, by following its boundary around from the last of them.
fn take_piece(edit wedges: List<Wedge>) -> Polygon {
  require wedges.size > 0
  claim wedges.size < old wedges.size
  claim every spot: Spot {
    winding(result.corners, spot) + enclosed(wedges, spot) == enclosed(old wedges, spot)
  }

  var last = wedges.remove(wedges.size - 1)
  var corners: List<Point> = [last.tip]
  while last.after != corners[0] {
    invariant corners.size > 0 and corners[corners.size - 1] == last.tip
    invariant every spot: Spot {
      winding(corners, spot)
          - crossing(last.tip, corners[0], spot)
          + crossing(last.tip, last.after, spot)
        == enclosed(old wedges, spot) - enclosed(wedges, spot)
    }

    decreases wedges.size

    next = wedges.find_where(wedge => wedge.tip == last.after and wedge.before == last.tip)
    last = wedges.swap_remove(next else panic("every edge leads to a wedge"))
    proof rings.one_more(corners, last.tip)
    corners.push(last.tip)
  }

  polygon.to_the_left_of(corners) else panic("a piece with no reflex corner is convex")
}

fn Wedge.is_reflex(self) -> Bool { side_of(@before, @tip, @after) < 0 }

fn Wedge.line_to(self, point: Point) -> Segment { Segment { from: @tip, to: point } }

// Whether a line from the tip to the point starts out in the material, and not along an edge.
fn Wedge.opens_toward(self, point: Point) -> Bool {
  (first, second) = (side_of(@before, @tip, point) > 0, side_of(@tip, @after, point) > 0)
  if @is_reflex() { first or second } else { first and second }
}

// Where a cut from a reflex wedge would go. One that's `enough` leaves neither half reflex.
type Aim = enough | too_far_right | too_far_left

fn Wedge.aim_at(self, point: Point) -> Aim {
  if side_of(@before, @tip, point) < 0 { return :too_far_right }
  if side_of(@tip, @after, point) < 0 { :too_far_left } else { :enough }
}

// The best cut is the shortest that's enough, since compact pieces are the quickest to search
// among. Failing that, it's the one on the right that comes closest. Of two in one direction, the
// shorter always wins, so no cut passes through a corner.
fn Wedge.prefers(self, a: Point, b: Point) -> Bool {
  aim = @aim_at(a)
  if aim != @aim_at(b) { return Int(aim) < Int(@aim_at(b)) }

  (to_a, to_b) = (between(@tip, a), between(@tip, b))
  if aim == :too_far_right and cross(to_b, to_a) != 0 { return cross(to_b, to_a) > 0 }
  dot(to_a, to_a) < dot(to_b, to_b)
}
