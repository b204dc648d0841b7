// Parts and rooms as they're drawn: an outline, convex or not, with any number of holes.

import ./cutting
import ./polygon { Polygon }
import ./ring { Ring, RingFault }

// What's on or inside an outline, less the insides of its holes. The pieces cover exactly that, and
// don't overlap. Use them as a shape or an obstacle.
pub type Figure { pub readonly pieces: List<Polygon> }

pub type RingName = outline | hole(Size)

// The first faulty ring of a drawing, where the outline comes before the holes.
pub data FigureError { ring: RingName, reason: RingFault }

FigureError is Shown {
  fn text(self) -> Text {
    match @ring {
      :outline => "the outline {@reason}"
      :hole(index) => "hole {index} {@reason}"
    }
  }
}

// Makes a figure from the (x, y) of each ring's corners, in order around it in either direction.
// It's fine to give a corner twice in a row, to end on the first one, or to give points along an
// edge.
pub fn Figure.new(outline: [(Int, Int)], holes: [List<(Int, Int)>] = []) -> Figure
    fails FigureError {
  outer = Ring(outline) catch reason { fail FigureError { ring: :outline, reason } }
  var inner = List<Ring>()
  for index, drawn in holes {
    hole = Ring.new_hole(drawn, outer, inner) catch reason {
      fail FigureError { ring: :hole(index), reason }
    }

    inner.push(hole)
  }

  Figure { pieces: cutting.pieces_of(outer.corners, inner.map(hole => hole.corners)) }
}
