// Parts and rooms as they're drawn: an outline, convex or not, with any number of holes.

import ./cutting
import ./polygon { Polygon, corner_at }
import ./ring { Ring, RingFault }
import ./vector { Point, side_of }

// What's on or inside an outline, less the insides of its holes. The pieces cover exactly that, and
// don't overlap. Use them as a shape or an obstacle.
pub type Figure { pub readonly pieces: List<Polygon>, container: Container }

// What's in a convex hull, less the insides of some walls. A figure's fill its notches and holes.
pub data Container { hull: Polygon, walls: List<Polygon> }

pub type RingName = outline | hole(Size)

// The first faulty ring of a drawing, where the outline comes before the holes.
pub data FigureError { ring: RingName, reason: RingFault }

FigureError is Shown {
  fn text(self) -> Text {
    match @ring {
      :outline => "the outline {@reason}"
      :hole(index) => "hole {index} {@reason}"
    }
  }
}

// Makes a figure from the (x, y) of each ring's corners, in order around it in either direction.
// It's fine to give a corner twice in a row, to end on the first one, or to give points along an
// edge.
pub fn Figure.new(outline: [(Int, Int)], holes: [List<(Int, Int)>] = []) -> Figure
    fails FigureError {
  outer = Ring(outline) catch reason { fail FigureError { ring: :outline, reason } }
  var inner = List<Ring>()
  for index, drawn in holes {
    hole = Ring.new_hole(drawn, outer, inner) catch reason {
      fail FigureError { ring: :hole(index), reason }
    }

    inner.push(hole)
  }

  pieces = cutting.pieces_of(outer.corners, inner.map(hole => hole.corners))
  var container = container_around(outer.corners)
  for hole in inner { container.walls.append(cutting.pieces_of(hole.corners, [])) }
  Figure { pieces, container }
}

// This isn't a method, so that it stays inside the package.
pub fn container_of(figure: Figure) -> read Container { figure.container }

// Wherever the outline leaves its hull's edge and comes back, it goes around a notch. It has to
// start on that edge, as a Ring does.
fn container_around(outline: [Point]) -> Container {
  require outline.size > 0

  hull = polygon.hull_of(outline) catch _ { panic("a ring has some area") }
  var walls = List<Polygon>(), notch: List<Point> = [outline[0]]
  for at in 0..outline.size {
    corner = corner_at(outline, at + 1)
    notch.push(corner)
    if is_on_an_edge(corner, hull.corners) {
      if notch.size > 2 { walls.append(cutting.pieces_of(notch.reversed(), [])) }
      notch = [corner]
    }
  }

  Container { hull, walls }
}

// The point has to be in the hull.
fn is_on_an_edge(point: Point, hull: [Point]) -> Bool {
  any at, corner in hull { side_of(corner, corner_at(hull, at + 1), point) == 0 }
}
