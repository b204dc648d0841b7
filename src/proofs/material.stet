// Why a shape that's in a figure's hull, and overlaps none of its walls, is all on its material.

import ../meaning {
  Arrow, Drawing, Layout, holds, keeps_left, moved, nth_corner, nth_step, separates, side_at,
  side_seen,
}
import ../polygon { Polygon, has_a_corner_to_the_right, seen_from }
import ../position { Position, Spot }
import ../vector { Point }

proof fn views_add_up(facing: Arrow, spot: Spot, corner: Point, at: Position, fixed: Point) {
  spec (first, second) = (seen_from(spot, facing, corner), side_seen(facing, corner, at, fixed))
  spec total = seen_from(moved(spot, at), facing, fixed)
  claim if first > 0 and second >= 0 { total > 0 }
  claim if first < 0 and second <= 0 { total < 0 }

  prove total == first * at.denominator + second * spot.scale
}

proof fn is_left_of_edge(piece: Polygon, spot: Spot, at: Position, hull: Polygon, index: Int) {
  spec (from, step) = (nth_corner(hull.corners, index), nth_step(hull.corners, index))

  require 0 <= index < hull.corners.size, holds(piece, spot, :needs_gap)
  require keeps_left([piece], at, from, step, :may_touch)

  claim side_at(from, nth_corner(hull.corners, index + 1), moved(spot, at)) > 0

  facing = Arrow { x: step.x, y: step.y }
  has_a_corner_to_the_right(piece, spot, facing, :needs_gap)
  if piece.corners.first_where(corner => seen_from(spot, facing, corner) < 0) is some(corner) {
    views_add_up(facing, spot, corner, at, from)
  }
}

proof fn is_clear_of_wall(piece: Polygon, spot: Spot, at: Position, wall: Polygon, line: Arrow) {
  require holds(piece, spot, :needs_gap), separates(line, piece, at, wall, :may_touch)
  claim not holds(wall, moved(spot, at), :may_touch)

  back = Arrow { x: -line.x, y: -line.y }
  has_a_corner_to_the_right(piece, spot, back, :needs_gap)
  if piece.corners.first_where(corner => seen_from(spot, back, corner) < 0) is some(corner) {
    prove every fixed in wall.corners { seen_from(moved(spot, at), line, fixed) > 0 } by {
      views_add_up(line, spot, corner, at, fixed)
    }

    if holds(wall, moved(spot, at), :may_touch) {
      has_a_corner_to_the_right(wall, moved(spot, at), line, :may_touch)
    }
  }
}

proof fn lands_on_material(
  layout: Layout,
  drawing: Drawing,
  at: Position,
  piece: Polygon,
  spot: Spot,
) {
  require drawing.is_bounded_by(layout.hull, layout.walls, moved(spot, at))
  require layout.contains(at), layout.shape.has(piece), holds(piece, spot, :needs_gap)
  claim drawing.is_material(moved(spot, at))

  corners = layout.hull.corners
  prove every index, from in corners {
    side_at(from, nth_corner(corners, index + 1), moved(spot, at)) > 0
  } by {
    is_left_of_edge(piece, spot, at, layout.hull, index)
  }

  prove every wall in layout.walls {
    every line: Arrow {
      if separates(line, piece, at, wall, :may_touch) {
        not holds(wall, moved(spot, at), :may_touch)
      }
    }
  } by {
    is_clear_of_wall(piece, spot, at, wall, line)
  }
}

pub proof fn carries_what_it_contains(layout: Layout, drawing: Drawing, at: Position) {
  require every spot: Spot { drawing.is_bounded_by(layout.hull, layout.walls, spot) }
  claim if layout.contains(at) { drawing.carries(layout.shape, at) }

  prove every piece in layout.shape {
    every spot: Spot {
      if layout.contains(at) and holds(piece, spot, :needs_gap) {
        drawing.is_material(moved(spot, at))
      }
    }
  } by {
    lands_on_material(layout, drawing, at, piece, spot)
  }
}
