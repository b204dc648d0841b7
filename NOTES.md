# Notes

## Open questions
None.

## Rules that must always hold
1. A position that's called free keeps my shape in the container, and out of every obstacle.
2. A position where my shape fits is never refused, even if it touches on every side.
3. A search gives me a free position whenever there is one, and no free position is lower or nearer.
4. I'm told of every obstacle that my shape touches there, and of no other.
5. Positions are exact. Nothing is rounded, and nothing overflows at the largest coordinates.
6. A polygon that isn't convex is refused, and never quietly treated as some other polygon.
7. A part that I place clear of an earlier part's footprint never overlaps that part.
8. A figure is exactly what I drew. No material is gained or lost, and a bad drawing is never
   quietly repaired.
9. In a drawn container, a position is free exactly when my whole shape is on the material and
   overlaps no obstacle, and a search finds the best one, however tight.
10. Where a figure was cut never shows in a verdict or a placement.
11. A snapped position is exactly on the grid, and less than one step along each axis from the
    position that I gave.
12. Snapping a snapped position again, by the same step, changes nothing.
13. A part that fits in a hole, a bite or a pocket is found there, however tight.

## Other rules
- A polygon, or a ring of a figure, may repeat a corner at once, end on its first one, or have points
  along an edge. Those are dropped, and a polygon's `corners` runs counterclockwise from the lowest.
- A polygon's outline that doubles back, or goes around twice, is refused as `:not_convex`.
- A bad drawing is refused for its first faulty ring: the outline, and then the holes by index from
  0. The reason is the first that applies to that ring: a coordinate is out of range; it has no
  corners, or all are on one line; it crosses, touches or doubles back on itself; it's a hole that
  isn't strictly inside the outline; it's a hole that shares a point with an earlier hole.
- A figure gives at most 2r + 1 convex polygons, which don't overlap, where r counts the corners at
  which the material's angle exceeds 180 degrees.
- A shape touches a drawn container when it meets the outline or a hole's edge. Neither is ever
  listed as an obstacle.
- An obstacle with no polygons is allowed, and is never touched. Obstacles may reach outside the
  container.
- A shape that sticks out, bridges a notch or covers a hole is reported as `:outside_container`,
  whatever else it overlaps.
- Meeting at a single point counts as touching.
- A footprint that was lengthened may overlap its neighbors, or stick out, by less than 1 along each
  axis, which is up to √2 across a slanted edge. One that would have a coordinate out of range is
  refused.
