// What the wedges enclose, which stays the same however they're cut.

part of cutting

// For rings that all run counterclockwise, this is 1 on the material, and 0 off it.
pub spec fn depth(outline: [Point], holes: [List<Point>], spot: Spot) -> Int {
  winding(outline, spot) - holes.sum(hole => winding(hole, spot))
}

// How many times the wedges' edges go around a spot, all together.
spec fn enclosed(wedges: [Wedge], spot: Spot) -> Int {
  wedges.sum(wedge => crossing(wedge.tip, wedge.after, spot))
}

proof fn wedges_follow(ring: [Point], wedges: [Wedge], count: Int, spot: Spot) {
  require wedges.size == ring.size, 0 <= count <= ring.size
  require every at, wedge in wedges {
    wedge.tip == ring[at] and wedge.after == nth_corner(ring, at + 1)
  }

  claim enclosed(wedges[..count], spot) == crossings(ring, count, spot)
  decreases count

  if count > 0 { wedges_follow(ring, wedges, count - 1, spot) }
}
