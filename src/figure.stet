// Parts and rooms as they're drawn: an outline, convex or not, with any number of holes.

part proofs/figure

import ./cutting { depth }
import ./hull { hull_of }
import ./meaning { Drawing, winding }
import ./outline { corner_at }
import ./polygon { Polygon, layers }
import ./position { Spot }
import ./proofs/rings
import ./ring { Ring, RingFault, follows }
import ./vector { Point, side_of }

// What's on or inside an outline, less the insides of its holes. The pieces cover exactly that, and
// don't overlap. Use them as a shape or an obstacle.
pub type Figure {
  pub readonly pieces: List<Polygon>,
  container: Container,
  drawing: ProofOnly<Drawing>,
}
  claim every spot: Spot { @drawing.is_cut_into(@pieces, spot) }
  claim every spot: Spot {
    @drawing.is_bounded_by(@container.hull, @container.walls, spot)
  }

// What's in a convex hull, less the insides of some walls. A figure's fill its notches and holes.
pub data Container { hull: Polygon, walls: List<Polygon> }

pub type RingName = outline | hole(Size)

// The first faulty ring of a drawing, where the outline comes before the holes.
pub data FigureError { ring: RingName, reason: RingFault }

FigureError is Shown {
  fn text(self) -> Text {
    match @ring {
      :outline => "the outline {@reason}"
      :hole(index) => "hole {index} {@reason}"
    }
  }
}

// Makes a figure from the (x, y) of each ring's corners, in order around it in either direction.
// It's fine to give a corner twice in a row, to end on the first one, or to give points along an
// edge.
pub fn Figure.new(outline: [(Int, Int)], holes: [List<(Int, Int)>] = []) -> Figure
    fails FigureError {
  spec drawing = Drawing { outline, holes }
  claim if succeeds { result.drawing == drawing }

  outer = Ring(outline) catch reason { fail FigureError { ring: :outline, reason } }
  var inner = List<Ring>()
  for index, drawn in holes {
    hole = Ring.new_hole(drawn, outer, inner) catch reason {
      fail FigureError { ring: :hole(index), reason }
    }

    inner.push(hole)
  }

  loops = inner.map(hole => hole.corners)
  pieces = cutting.pieces_of(outer.corners, loops)
  container = container_around(outer.corners, loops)
  prove every spot: Spot {
    drawing.is_cut_into(pieces, spot)
      and drawing.is_bounded_by(container.hull, container.walls, spot)
  } by {
    is_as_drawn(drawing, outer.corners, loops, pieces, container, spot)
  }

  Figure { pieces, container, drawing: proof_only(drawing) }
}

// This isn't a method, so that it stays inside the package.
pub fn container_of(figure: Figure) -> read Container { figure.container }

pub spec fn drawing_of(figure: Figure) -> Drawing { figure.drawing }

fn container_around(outline: [Point], holes: [List<Point>]) -> Container {
  require outline.size > 0
  claim every spot: Spot { result.depth_at(spot) == depth(outline, holes, spot) }
  claim every spot: Spot { is_simple_at(outline, holes, spot) }

  var container = notched_hull(outline)
  proof is_one_deep(container)
  for hole in holes {
    plug = cutting.pieces_of(hole, [])
    proof is_never_negative(plug)
    container.walls.append(plug)
  }

  container
}

// Wherever the outline leaves its hull's edge and comes back, it goes around a notch. It has to
// start on that edge, as a Ring does.
fn notched_hull(outline: [Point]) -> Container {
  require outline.size > 0
  claim every spot: Spot { result.depth_at(spot) == winding(outline, spot) }

  guide = hull_of(outline) catch _ { panic("a ring has some area") }
  var rim: List<Point> = [outline[0]], notch: List<Point> = [outline[0]], walls = List<Polygon>()
  for at in 1..outline.size {
    // The outline so far is the rim, less the walls, and then a notch that's still open.
    invariant is_split(outline[..at], rim, notch, walls)

    corner = outline[at]
    proof notch_goes_on(outline[..at], rim, notch, walls, corner)
    notch.push(corner)
    if is_on_an_edge(corner, guide.corners) {
      spec before = walls
      fill(edit walls, notch)
      proof notch_ends(outline[..at + 1], rim, notch, before, walls)
      rim.push(corner)
      notch = [corner]
    }
  }

  proof rings.one_more(notch, outline[0])
  notch.push(outline[0])
  fill(edit walls, notch)

  // This is the guide again, but made from the outline less its notches, so the two add up to it.
  hull = polygon.to_the_left_of(rim) else panic("the corners on a hull's edge make that hull")
  Container { hull, walls }
}

// A notch runs clockwise. With only two corners, it's just an edge of the outline.
fn fill(edit walls: List<Polygon>, notch: [Point]) {
  require notch.size >= 2
  claim is_filled(old walls, notch, walls)

  proof rings.reversal_negates(notch)
  if notch.size > 2 { walls.append(cutting.pieces_of(notch.reversed(), [])) }
}

// The point has to be in the hull.
fn is_on_an_edge(point: Point, hull: [Point]) -> Bool {
  any at, corner in hull { side_of(corner, corner_at(hull, at + 1), point) == 0 }
}
