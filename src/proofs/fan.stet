// Why a triangle of a region's corners lies in the region.

part of region

proof fn sum_has_its_corners(region: Region, first: [Point], second: [Point]) {
  require is_sum(region.edges, first, second)
  claim region.has_its_corners()

  edges = region.edges
  prove every edge in edges { region.includes(whole_spot(edge.start)) }
}

spec fn is_in_triangle(a: Vector, b: Vector, c: Vector, point: Vector) -> Bool {
  twice_area(a, b, point) > 0 and twice_area(b, c, point) > 0 and twice_area(c, a, point) > 0
}

spec fn side_of_point(edge: Edge, point: Vector) -> Int { side(edge, whole_spot(point)) }

// An edge that has a triangle's corners on its left, or on its line, has the inside on its left.
proof fn triangle_is_above(edge: Edge, a: Vector, b: Vector, c: Vector, point: Vector) {
  require not is_zero(edge.step), is_in_triangle(a, b, c, point)
  require side_of_point(edge, a) >= 0, side_of_point(edge, b) >= 0, side_of_point(edge, c) >= 0
  claim side_of_point(edge, point) > 0

  (facing, spot) = (arrow(edge.step), whole_spot(point))
  (to_a, to_b, to_c) = (arrow_to(a, spot), arrow_to(b, spot), arrow_to(c, spot))
  loops.triangle_surrounds(facing, to_a, to_b, to_c)
  prove side_of_point(edge, point) == side_of_point(edge, a) - turn(facing, to_a)
  prove side_of_point(edge, point) == side_of_point(edge, b) - turn(facing, to_b)
  prove side_of_point(edge, point) == side_of_point(edge, c) - turn(facing, to_c)
}

proof fn has_its_triangles(region: Region, first: Edge, far: Edge, point: Vector) {
  require region.has_its_corners(), region.edges.has(first), region.edges.has(far)
  claim if is_in_triangle(first.start, far.start, far.end(), point) {
    region.has_inside(whole_spot(point))
  }

  if is_in_triangle(first.start, far.start, far.end(), point) {
    prove every edge in region.edges { side_of_point(edge, point) > 0 } by {
      triangle_is_above(edge, first.start, far.start, far.end(), point)
    }
  }
}

proof fn has_all_between(region: Region, edge: Edge, along: Ratio) {
  require region.has_inside(whole_spot(edge.start)), region.has_inside(whole_spot(edge.end()))
  require along.is_share()
  claim region.has_inside(edge.at(along))

  prove every other in region.edges { side(other, edge.at(along)) > 0 } by {
    prove side(other, edge.at(along))
      == side_of_point(other, edge.start) * (along.denominator - along.numerator)
        + side_of_point(other, edge.end()) * along.numerator
  }
}
