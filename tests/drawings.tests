// Drawings for the tests of figures: a frame, an L, and random ones on a small grid, where corners
// are often in line, and rings often touch.

import random { Rng }
import shapefit { Figure }
import /test/kit/outlines { Outline, rectangle, square }
import ./drawn_model

pub data Drawing { outline: Outline, holes: List<Outline> = [] }

pub fn frame() -> Figure { Figure(square(10), [rectangle(3, 3, 7, 7)]) }

pub fn ell() -> Figure { Figure([(0, 0), (10, 0), (10, 4), (4, 4), (4, 10), (0, 10)]) }

pub fn Drawing.figure(self) -> Figure { Figure(@outline, @holes) }

// Grows a sound drawing in a square at (0, 0), by trying random corners and holes, and keeping
// those that the model allows.
pub fn random_drawing(edit rng: Rng, reach: Int, tries: Int) -> Drawing {
  var drawing = Drawing { outline: if rng.chance(0.5) { square(reach) } else { [] } }
  while drawn_model.refusal(drawing) is not none {
    drawing.outline = scribble(edit rng, 0, 0, reach, 4)
  }

  for _ in 0..tries {
    var next = drawing
    point = (rng.between(0, reach), rng.between(0, reach))
    if rng.chance(0.3) {
      next.holes.push(scribble(edit rng, point.0, point.1, 2, 3))
    } else {
      index = rng.below(next.holes.size + 1)
      edit ring = if index < next.holes.size { next.holes[index] } else { next.outline }
      ring.insert(rng.below(ring.size + 1), point)
    }

    if drawn_model.refusal(next) is none { drawing = next }
  }

  drawing
}

// Joins random points in a square, whether or not that makes a sound ring.
pub fn scribble(edit rng: Rng, left: Int, bottom: Int, reach: Int, count: Int) -> Outline {
  var points = Outline()
  for _ in 0..count {
    points.push((left + rng.between(0, reach), bottom + rng.between(0, reach)))
  }

  points
}

pub fn Drawing.mapped(self, move: fn((Int, Int)) -> (Int, Int)) -> Drawing {
  Drawing { outline: @outline.map(move), holes: @holes.map(hole => hole.map(move)) }
}
