# Notes

## Open questions
- **How large may the integers be?** SPEC.md only says "bounded". Corners go up to a billion either
  way, which is the largest round number at which a position's denominator still fits in an Int.
- **Which position wins a tie?** SPEC.md doesn't say. The lower one does, and then the one further
  left, so the answer never depends on the order of the input.
- **May a polygon be a point or a line?** It's refused. A shape with no thickness could slip along
  the seam between two polygons of one obstacle.
- **Should a part that's placed at a fraction be an exact obstacle?** Corners are whole, so its
  footprint is rounded outward, which is safe but can hide an exact gap. A unit square at (1/2, 0)
  has a footprint from 0 to 2, so another at (3/2, 0) is refused. The alternative is to allow
  obstacles at fractions, whose denominators can grow with each part and would need big integers.
- **May the target of `nearest` be a fraction?** It has to be whole, so an answer that's a fraction
  can't be passed back as a target. Allowing that would need wider denominators.

## Rules that must always hold
1. A position that's called free keeps my shape in the container, and out of every obstacle.
2. A position where my shape fits is never refused, even if it touches on every side.
3. A search gives me a free position whenever there is one, and no free position is lower or nearer.
4. I'm told of every obstacle that my shape touches there, and of no other.
5. Positions are exact. Nothing is rounded, and nothing overflows at the largest coordinates.
6. A polygon that isn't convex is refused, and never quietly treated as some other polygon.
7. A part that I place clear of an earlier part's footprint never overlaps that part.

## Other rules
- A polygon may repeat a corner, end on its first one, or have points along an edge. Those are
  dropped, and `corners` runs counterclockwise from the lowest.
- An outline that doubles back, or goes around twice, is refused as `:not_convex`.
- An obstacle with no polygons is allowed, and is never touched. Obstacles may reach outside the
  container.
- A shape that sticks out is reported as `:outside_container`, whatever else it overlaps.
- Meeting at a single point counts as touching.
- A footprint that was lengthened may overlap its neighbors, or stick out, by less than 1 along each
  axis, which is up to √2 across a slanted edge. One that would have a coordinate out of range is
  refused.
