// What the wedges enclose, which stays the same however they're cut.

part of cutting

// For rings that all run counterclockwise, this is 1 on the material, and 0 off it.
pub spec fn depth(outline: [Point], holes: [List<Point>], spot: Spot) -> Int {
  winding(outline, spot) - holes.sum(hole => winding(hole, spot))
}

// How many times the wedges' edges go around a spot, all together.
spec fn enclosed(wedges: [Wedge], spot: Spot) -> Int {
  wedges.sum(wedge => crossing(wedge.tip, wedge.after, spot))
}
