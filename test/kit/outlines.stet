// Outlines for the scripts and the tests to draw with. This uses none of the package's code.

import math { tau }

// The corners of a polygon or of a figure's ring, as a caller would give them.
pub type Outline = List<(Int, Int)>

pub fn rectangle(left: Int, bottom: Int, right: Int, top: Int) -> Outline {
  [(left, bottom), (right, bottom), (right, top), (left, top)]
}

pub fn square(size: Int) -> Outline { rectangle(0, 0, size, size) }

pub fn circle(x: Int, y: Int, radius: Int, corners: Size) -> Outline {
  oval(x, y, radius, radius, corners)
}

// It runs counterclockwise around (x, y), from its rightmost corner.
pub fn oval(x: Int, y: Int, x_radius: Int, y_radius: Int, corners: Size) -> Outline {
  List.filled_by(corners, at => {
    turns = F64(at) / F64(corners)
    (x + polar(turns, x_radius).0, y + polar(turns, y_radius).1)
  })
}

// A gear with 16 teeth, each of which is four corners in a row.
pub fn gear() -> Outline {
  List.filled_by(64, at => polar(F64(at) / 64.0, if at % 4 is 1 | 2 { 1000 } else { 850 }))
}

pub fn polar(turns: F64, radius: Int) -> (Int, Int) { turned((radius, 0), turns) }

// Turns a point counterclockwise about (0, 0), by some fraction of a whole turn.
pub fn turned(point: (Int, Int), turns: F64) -> (Int, Int) {
  (x, y, cos, sin) = (F64(point.0), F64(point.1), (tau * turns).cos(), (tau * turns).sin())
  (rounded(x * cos - y * sin), rounded(x * sin + y * cos))
}

fn rounded(number: F64) -> Int { number.round().to_int() else panic("it's finite") }
