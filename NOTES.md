# Notes

## Rules that must always hold
1. A position is called free exactly when my whole shape stays in the container, and out of every
   obstacle, even if it touches on every side. In a drawn container, it has to stay on the material.
2. A search gives me a free position whenever there is one, however tight, even in a hole, a bite or
   a pocket. No free position is lower or nearer.
3. I'm told of every obstacle that my shape touches there, and of no other.
4. Positions are exact. Nothing is rounded, and nothing overflows at the largest coordinates.
5. A polygon or a figure is exactly what I drew, with no material gained or lost. A polygon that
   isn't convex, or a bad drawing, is refused, and never quietly repaired.
6. Where a figure was cut never shows in a verdict or a placement.
7. A part that I place clear of an earlier part's footprint never overlaps that part.
8. A snapped position is exactly on the grid, and less than one step along each axis from the
   position that I gave. Snapping it again, by the same step, changes nothing.

## Other rules
- A polygon, or a ring of a figure, may repeat a corner at once, end on its first one, or have points
  along an edge. Those are dropped, and a polygon's `corners` runs counterclockwise from the lowest.
- A polygon's outline that doubles back, or goes around twice, is refused as `:not_convex`.
- A drawn container's outline and holes are never listed as obstacles.
- An obstacle with no polygons is allowed, and is never touched. Obstacles may reach outside the
  container.
- A shape that sticks out, bridges a notch or covers a hole is reported as `:outside_container`,
  whatever else it overlaps.
- Meeting at a single point counts as touching.
- A footprint that was lengthened may overlap its neighbors, or stick out, by less than 1 along each
  axis, which is up to √2 across a slanted edge. One that would have a coordinate out of range is
  refused.
