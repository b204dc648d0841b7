// Drawings for the tests of figures: the ticket's, and random ones on a small grid, where corners
// are often in line, and rings often touch.

import math { tau }
import random { Rng }
import shapefit { Figure }
import ./drawn_model

// The corners of a ring, as a caller would give them.
pub type Loop = List<(Int, Int)>

pub data Drawing { outline: Loop, holes: List<Loop> = [] }

pub fn box(left: Int, bottom: Int, right: Int, top: Int) -> Loop {
  [(left, bottom), (right, bottom), (right, top), (left, top)]
}

pub fn square(size: Int) -> Loop { box(0, 0, size, size) }

pub fn frame() -> Figure { Figure(square(10), [box(3, 3, 7, 7)]) }

pub fn ell() -> Figure { Figure([(0, 0), (10, 0), (10, 4), (4, 4), (4, 10), (0, 10)]) }

pub fn gear() -> Loop {
  List.filled_by(64, at => {
    (angle, radius) = (tau * F64(at) / 64.0, if at % 4 is 1 | 2 { 1000.0 } else { 850.0 })
    (rounded(radius * angle.cos()), rounded(radius * angle.sin()))
  })
}

fn rounded(number: F64) -> Int { number.round().to_int() else panic("it's finite") }

pub fn Drawing.figure(self) -> Figure { Figure(@outline, @holes) }

// Grows a sound drawing in a square at (0, 0), by trying random corners and holes, and keeping
// those that the model allows.
pub fn random_drawing(edit rng: Rng, reach: Int, tries: Int) -> Drawing {
  var drawing = Drawing { outline: if rng.chance(0.5) { square(reach) } else { [] } }
  while drawn_model.refusal(drawing) is not none {
    drawing.outline = scribble(edit rng, 0, 0, reach, 4)
  }

  for _ in 0..tries {
    var next = drawing
    point = (rng.between(0, reach), rng.between(0, reach))
    if rng.chance(0.3) {
      next.holes.push(scribble(edit rng, point.0, point.1, 2, 3))
    } else {
      index = rng.below(next.holes.size + 1)
      edit ring = if index < next.holes.size { next.holes[index] } else { next.outline }
      ring.insert(rng.below(ring.size + 1), point)
    }

    if drawn_model.refusal(next) is none { drawing = next }
  }

  drawing
}

// Joins random points in a square, whether or not that makes a sound ring.
pub fn scribble(edit rng: Rng, left: Int, bottom: Int, reach: Int, count: Int) -> Loop {
  var points = Loop()
  for _ in 0..count {
    points.push((left + rng.between(0, reach), bottom + rng.between(0, reach)))
  }

  points
}

pub fn Drawing.mapped(self, move: fn((Int, Int)) -> (Int, Int)) -> Drawing {
  Drawing { outline: @outline.map(move), holes: @holes.map(hole => hole.map(move)) }
}
