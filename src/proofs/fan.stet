// Why a triangle of a region's corners lies in the region.

part of region

proof fn sum_has_its_corners(region: Region, first: [Point], second: [Point]) {
  require is_sum(region.edges, first, second)
  claim region.has_its_corners()

  edges = region.edges
  prove every edge in edges { region.includes(whole_spot(edge.start)) }
}

spec fn is_in_triangle(a: Vector, b: Vector, c: Vector, point: Vector) -> Bool {
  twice_area(a, b, point) > 0 and twice_area(b, c, point) > 0 and twice_area(c, a, point) > 0
}

spec fn height(wall: Edge, point: Vector) -> Int { side(wall, whole_spot(point)) }

// A wall that has a triangle's corners on its left, or on its line, has the inside on its left.
proof fn triangle_is_above(wall: Edge, a: Vector, b: Vector, c: Vector, point: Vector) {
  require not is_zero(wall.step), is_in_triangle(a, b, c, point)
  require height(wall, a) >= 0, height(wall, b) >= 0, height(wall, c) >= 0
  claim height(wall, point) > 0

  (facing, spot) = (arrow(wall.step), whole_spot(point))
  (to_a, to_b, to_c) = (arrow_to(a, spot), arrow_to(b, spot), arrow_to(c, spot))
  loops.triangle_surrounds(facing, to_a, to_b, to_c)
  prove height(wall, point) == height(wall, a) - turn(facing, to_a)
  prove height(wall, point) == height(wall, b) - turn(facing, to_b)
  prove height(wall, point) == height(wall, c) - turn(facing, to_c)
}

proof fn has_its_triangles(region: Region, first: Edge, far: Edge, point: Vector) {
  require region.has_its_corners(), region.edges.has(first), region.edges.has(far)
  claim if is_in_triangle(first.start, far.start, far.end(), point) {
    region.has_inside(whole_spot(point))
  }

  if is_in_triangle(first.start, far.start, far.end(), point) {
    prove every wall in region.edges { height(wall, point) > 0 } by {
      triangle_is_above(wall, first.start, far.start, far.end(), point)
    }
  }
}

proof fn has_all_between(region: Region, edge: Edge, along: Ratio) {
  require region.has_inside(whole_spot(edge.start)), region.has_inside(whole_spot(edge.end()))
  require along.is_share()
  claim region.has_inside(edge.at(along))

  prove every wall in region.edges { side(wall, edge.at(along)) > 0 } by {
    prove side(wall, edge.at(along))
      == height(wall, edge.start) * (along.whole - along.part)
        + height(wall, edge.end()) * along.part
  }
}
