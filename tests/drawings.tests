// Drawings for the tests of figures: the ticket's, and random ones on a small grid, where corners
// are often in line, and rings often touch.

import random { Rng }

// The corners of a ring, as a caller would give them.
pub type Loop = List<(Int, Int)>

pub data Drawing { outline: Loop, holes: List<Loop> = [] }

pub fn box(left: Int, bottom: Int, right: Int, top: Int) -> Loop {
  [(left, bottom), (right, bottom), (right, top), (left, top)]
}

pub fn square(size: Int) -> Loop { box(0, 0, size, size) }

// Joins random points in a square, whether or not that makes a sound ring.
pub fn scribble(edit rng: Rng, left: Int, bottom: Int, reach: Int, count: Int) -> Loop {
  var points = Loop()
  for _ in 0..count {
    points.push((left + rng.between(0, reach), bottom + rng.between(0, reach)))
  }

  points
}

pub fn Drawing.mapped(self, move: fn((Int, Int)) -> (Int, Int)) -> Drawing {
  Drawing { outline: @outline.map(move), holes: @holes.map(hole => hole.map(move)) }
}
