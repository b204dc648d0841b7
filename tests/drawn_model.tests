// A slow model of the rules for figures, for small coordinates. It works on the rings as they were
// drawn, with none of the package's code.

import shapefit { FigureError, RingFault }
import /test/kit/outlines { Outline }
import ./drawings { Drawing }
import ./model { Contact, Spot }

type Pair = (Int, Int)

fn turn(a: Pair, b: Pair, c: Pair) -> Int { (b.0 - a.0) * (c.1 - a.1) - (b.1 - a.1) * (c.0 - a.0) }

// Leaves out the steps that go nowhere.
fn steps(ring: Outline) -> List<(Pair, Pair)> {
  List.filled_by(ring.size, at => (ring[at], ring[(at + 1) % ring.size])).filter(((a, b)) => a != b)
}

fn is_on(point: Pair, step: (Pair, Pair)) -> Bool {
  turn(step.0, step.1, point) == 0 and min(step.0, step.1) <= point <= max(step.0, step.1)
}

fn steps_meet(p: (Pair, Pair), q: (Pair, Pair)) -> Bool {
  if is_on(p.0, q) or is_on(p.1, q) or is_on(q.0, p) or is_on(q.1, p) { return true }
  turn(p.0, p.1, q.0).sign() * turn(p.0, p.1, q.1) < 0
    and turn(q.0, q.1, p.0).sign() * turn(q.0, q.1, p.1) < 0
}

fn rings_meet(a: Outline, b: Outline) -> Bool {
  others = steps(b)
  steps(a).any(p => others.any(q => steps_meet(p, q)))
}

// For a point that isn't on the ring. The line is too steep to pass through any corner.
fn is_inside(point: Pair, ring: Outline) -> Bool {
  steps(ring).count(step => steps_meet(step, (point, (point.0 + 1, point.1 + 1_000_000)))) % 2 == 1
}

fn fault_of(ring: Outline) -> RingFault? {
  all = steps(ring)
  if all.all(((a, b)) => ring.all(c => turn(a, b, c) == 0)) { return :no_area }
  for at, step in all {
    next = all[(at + 1) % all.size]
    if is_on(next.1, step) or is_on(step.0, next) { return :meets_itself }
    for ahead in 2..all.size - 1 {
      if steps_meet(step, all[(at + ahead) % all.size]) { return :meets_itself }
    }
  }

  none
}

fn fault_of_hole(hole: Outline, outline: Outline, earlier: [Outline]) -> RingFault? {
  if fault_of(hole) is some(fault) { return fault }
  if rings_meet(hole, outline) or hole.any(point => not is_inside(point, outline)) {
    return :not_inside
  }

  for other in earlier {
    if rings_meet(hole, other)
        or hole.any(point => is_inside(point, other))
        or other.any(point => is_inside(point, hole)) {
      return :meets_earlier_hole
    }
  }

  none
}

pub fn refusal(drawing: Drawing) -> FigureError? {
  if fault_of(drawing.outline) is some(reason) { return FigureError { ring: :outline, reason } }
  for index, hole in drawing.holes {
    if fault_of_hole(hole, drawing.outline, drawing.holes[..index]) is some(reason) {
      return FigureError { ring: :hole(index), reason }
    }
  }

  none
}

// This is negative if the ring runs clockwise.
pub fn twice_area(ring: Outline) -> Int { steps(ring).sum(((a, b)) => turn((0, 0), a, b)) }

// Counts the corners at which the material's angle exceeds 180 degrees.
pub fn reflex_count(drawing: Drawing) -> Int {
  turns(drawing.outline, -1) + drawing.holes.sum(hole => turns(hole, 1))
}

// Counts the turns toward the ring's inside if `way` is 1, and away from it if that's -1.
fn turns(ring: Outline, way: Int) -> Int {
  all = steps(ring)
  amounts = List.filled_by(all.size, at => turn(all[at].0, all[at].1, all[(at + 1) % all.size].1))
  amounts.count(amount => amount * twice_area(ring) * way > 0)
}

pub fn has_point(drawing: Drawing, point: Pair) -> Bool {
  rings = drawing.holes + [drawing.outline]
  rings.any(ring => steps(ring).any(step => is_on(point, step)))
    or (is_inside(point, drawing.outline) and not drawing.holes.any(hole => is_inside(point, hole)))
}

// How a moved convex piece meets what isn't the drawing's material. If no edge of a ring enters the
// piece, then it's all on the material or all off it, and its center tells which.
pub fn contact_with_outside(piece: Outline, at: Spot, drawing: Drawing) -> Contact {
  scale = at.scale * piece.size  // This makes the center whole too.
  moved = piece.map(((x, y)) => (x * scale + at.x * piece.size, y * scale + at.y * piece.size))
  fixed = drawing.mapped(((x, y)) => (x * scale, y * scale))
  center = (moved.sum(corner => corner.0) / piece.size, moved.sum(corner => corner.1) / piece.size)
  if not has_point(fixed, center) { return :overlapping }

  rings = fixed.holes + [fixed.outline]
  if rings.any(ring => steps(ring).any(step => enters(step, moved))) { return :overlapping }
  if rings.any(ring => rings_meet(ring, moved)) { :touching } else { :apart }
}

fn enters(step: (Pair, Pair), piece: Outline) -> Bool {
  piece.any(corner => turn(step.0, step.1, corner) > 0)
    and piece.any(corner => turn(step.0, step.1, corner) < 0)
    and steps(piece).all(((a, b)) => turn(a, b, step.0) > 0 or turn(a, b, step.1) > 0)
}
