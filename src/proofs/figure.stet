// Why a figure's pieces, and its hull less its walls, are both just what was drawn.

part of figure

spec fn Container.depth_at(self, spot: Spot) -> Int {
  winding(@hull.corners, spot) - layers(@walls, spot)
}

spec fn is_filled(before: [Polygon], notch: [Point], after: [Polygon]) -> Bool {
  every spot: Spot {
    layers(after, spot) == layers(before, spot) - winding(notch, spot)
  }
}

// The path so far is the rim, less the walls, and then a notch that's still open.
spec fn is_split(path: [Point], rim: [Point], notch: [Point], walls: [Polygon]) -> Bool {
  path.size > 0
    and rim.size > 0
    and notch.size > 0
    and rim[0] == path[0]
    and notch[0] == rim[rim.size - 1]
    and notch[notch.size - 1] == path[path.size - 1]
    and every spot: Spot {
      winding(path, spot)
        == winding(rim, spot)
          - layers(walls, spot)
          + winding(notch, spot)
          + rings.detour(notch[0], notch[notch.size - 1], path[0], spot)
    }
}

proof fn notch_goes_on(path: [Point], rim: [Point], notch: [Point], walls: [Polygon], next: Point) {
  require is_split(path, rim, notch, walls)
  claim is_split(path + [next], rim, notch + [next], walls)

  rings.one_more(path, next)
  rings.one_more(notch, next)
}

proof fn notch_ends(
  path: [Point],
  rim: [Point],
  notch: [Point],
  before: [Polygon],
  after: [Polygon],
) {
  require is_split(path, rim, notch, before), is_filled(before, notch, after)
  claim is_split(path, rim + [path[path.size - 1]], [path[path.size - 1]], after)

  rings.one_more(rim, path[path.size - 1])
}

// The pieces and the walls together cover the hull once, so no two of them can overlap.
proof fn is_as_drawn(
  drawing: Drawing,
  outline: [Point],
  holes: [List<Point>],
  pieces: [Polygon],
  container: Container,
  spot: Spot,
) {
  require follows(outline, drawing.outline), holes.size == drawing.holes.size
  require every at, hole in holes { follows(hole, drawing.holes[at]) }
  require layers(pieces, spot) == depth(outline, holes, spot)
  require container.depth_at(spot) == depth(outline, holes, spot)
  require is_simple_at(outline, holes, spot)
  claim drawing.is_cut_into(pieces, spot)
  claim drawing.is_bounded_by(container.hull, container.walls, spot)

  polygon.layers_are_counted(pieces, spot)
  polygon.layers_are_counted(container.walls, spot)
  polygon.winds_once(container.hull, spot)

  prove (holes.sum(hole => winding(hole, spot)) == 0)
    == every hole in holes { winding(hole, spot) == 0 }
}

// The outline doesn't go around the spot twice, and no hole goes around it backward.
spec fn is_simple_at(outline: [Point], holes: [List<Point>], spot: Spot) -> Bool {
  winding(outline, spot) <= 1 and every hole in holes { winding(hole, spot) >= 0 }
}

proof fn is_one_deep(container: Container) {
  claim every spot: Spot { container.depth_at(spot) <= 1 } by {
    polygon.layers_are_counted(container.walls, spot)
    polygon.winds_once(container.hull, spot)
  }
}

proof fn is_never_negative(polygons: [Polygon]) {
  claim every spot: Spot { layers(polygons, spot) >= 0 } by {
    polygon.layers_are_counted(polygons, spot)
  }
}
