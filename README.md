# shapefit
Finds where a shape can be set down, without turning, inside a container and clear of obstacles: for
nesting cut parts, or dropping furniture into a plan. It grows each obstacle by the mirrored shape
(a Minkowski sum), so that the question is about a single point. Touching is allowed and positions
are exact fractions, so a gap of exactly the right size is found.

Add it with `stet add PATH/TO/THIS/FOLDER local/shapefit`, and then:

```stet
import local/shapefit { Polygon, Position, Space }

fn main() {
  room = Polygon.rectangle(0, 0, 10, 6)
  desk = [Polygon.rectangle(0, 0, 3, 1), Polygon.rectangle(0, 0, 1, 2)]  // An L, in two pieces.
  sofa: List<Polygon> = [Polygon.rectangle(0, 0, 4, 2)]
  stairs: List<Polygon> = [Polygon([(7, 0), (10, 0), (10, 6)])]
  space = Space(desk, room, [sofa, stairs])

  if space.lowest() is some(spot) {
    Console.print("{spot.position} touches {spot.touched}")  // (4, 0) touches [0, 1]
  }

  if space.nearest(7, 2) is some(spot) {
    Console.print("{spot.position} touches {spot.touched}")  // (27/5, 14/5) touches [1]
  }

  Console.print("{space.is_free(Position(9, 2, 2))}")  // That's (9/2, 1), which is free: true
}
```

A part or a room that isn't convex can be given as it's drawn, as a `Figure`:

```stet
import local/shapefit { Figure, Polygon, Space }

fn main() {
  room = Figure([(0, 0), (20, 0), (20, 10), (10, 10), (10, 20), (0, 20)])
  frame = Figure([(0, 0), (18, 0), (18, 10), (0, 10)], [[(3, 3), (7, 3), (7, 7), (3, 7)]])
  first = Space.in_figure(frame.pieces, room, []).lowest() else return

  placed = frame.pieces.map(piece => piece.footprint(first.position))
  if Space.in_figure([Polygon.rectangle(0, 0, 4, 4)], room, [placed]).lowest() is some(spot) {
    Console.print("{spot.position} touches {spot.touched}")  // In the hole: (3, 3) touches [0]
  }
}
```

To get whole numbers, or multiples of a step, snap a position to a grid:

```stet
import local/shapefit { Polygon, Space }

fn main() {
  desk = [Polygon.rectangle(0, 0, 1200, 600)]
  sofa: List<Polygon> = [Polygon.rectangle(0, 0, 1810, 900)]
  space = Space(desk, Polygon.rectangle(0, 0, 4000, 3000), [sofa])
  exact = space.lowest() else return  // Against the sofa, at (1810, 0).

  // 1800 is nearer, but the desk would be in the sofa.
  if space.snap(exact.position, 50) is some(spot) {
    Console.print("{spot.position} touches {spot.touched}")  // (1850, 0) touches []
  }
}
```

Snapping takes the nearest grid position where the shape fits, of those that are less than a step
away along each axis. Only where the shape ends up counts, so it may pass a thin wall or obstacle on
the way.

If the shape fits at none of those, `snap` gives none. **That doesn't mean that there's no room.** It
can happen on an empty sheet, and only none from `lowest` or `nearest` says that the sheet is full.
So keep the exact position when snapping gives none:

```stet
import local/shapefit { Polygon, Space }

fn main() {
  part = Polygon.rectangle(0, 0, 2, 2)
  space = Space([part], Polygon([(0, 0), (20, 100), (80, 100)]), [])
  exact = space.lowest() else return  // Only this would mean that there's no room.

  // This gives none, since the part sticks out at (1, 4) and (2, 4), though (2, 5) is free.
  spot = space.snap(exact.position) else exact
  Console.print("{spot.position}")  // (6/5, 4)
}
```

| Call | What it does |
|-|-|
| `Polygon(corners)`, `Polygon.rectangle(left, bottom, right, top)` | Makes a convex polygon, with its corners in either direction. Fails if it isn't convex, has no area, or has a coordinate beyond ±1,000,000,000. |
| `Space(shape, container, obstacles)` | Prepares for any number of questions. The shape and each obstacle are lists of polygons, which may overlap. Fails if the shape has none. |
| `Figure(outline, holes = [])` | Makes what's on or inside the outline, less the insides of the holes. Each ring may start anywhere and run either way. A bad drawing fails, as described below. |
| `figure.pieces` | Convex polygons that cover exactly the figure and don't overlap, to use as a shape or an obstacle. There are at most 2r + 1, where r counts the corners at which the material's angle exceeds 180 degrees. |
| `Space.in_figure(shape, figure, obstacles)` | Makes a Space whose container is a figure. The shape is outside if any point of it is off the material, and touches the container if it meets the outline or a hole's edge. |
| `Position(x, y, denominator = 1)` | How far the shape is moved from where it was given. The denominator has to be positive, and x and y within ±2 × 10^28, or it panics. Read it by `x_numerator`, `y_numerator` and `denominator`, or `to_floats()` for drawing. |
| `space.check(position)` | Returns `:free(placement)`, `:outside_container` or `:overlaps(obstacles)`. `is_free` returns just a Bool. |
| `space.lowest()` | Returns the placement with the least y, and then the least x, or none if the shape fits nowhere. |
| `space.nearest(x, y)` | Returns the placement nearest to a whole position within ±2,000,000,000, or none. A tie goes to the lowest, and then the leftmost. A target beyond that range panics. |
| `space.snap(position, step = 1)` | Returns the placement at the nearest free position whose x and y are multiples of the step, of those less than a step away along each axis. A tie goes to the lowest, and then the leftmost. Returns none if the shape doesn't fit at the given position, or fits at none of those, though there may be room further away. The step has to be from 1 to 1,000,000,000, or it panics. |
| `polygon.footprint(position)` | Returns a placed polygon, to use as an obstacle for the next shape. Corners are whole numbers, so it's 1 longer along an axis where the position is a fraction. |

A `FigureError` has the first faulty `ring`, which is `:outline` or `:hole(index)`. The outline comes
first, and then the holes by index from 0. It also has the first `reason` that applies to that ring:
1. `:out_of_range(number)`: a coordinate is beyond ±1,000,000,000.
2. `:no_area`: it has no corners, or they're all on one line.
3. `:meets_itself`: it crosses, touches or doubles back on itself.
4. `:not_inside`: it's a hole that isn't strictly inside the outline.
5. `:meets_earlier_hole`: it's a hole that shares a point with an earlier one.

A footprint that was lengthened takes more room than the part, so a later search can miss a gap
that the next part would just fit. Use units that are small enough for that not to matter, or try
snapping the position, which makes its footprint exact. Keep the exact one if that gives none.

A placement has its `position`, the indexes of the obstacles that are `touched` there, and
`touches_container`. demo/main.stet nests drawn parts on an offcut, and prints the layout as an SVG:
`stet build demo/main.stet -o tmp/demo && tmp/demo > tmp/layout.svg`.

## Size and speed
A Space holds just the polygons, so its memory goes by their corners. Each question grows only the
pairs of polygons that it runs into, and keeps none of them afterward.

These times include making the figures and the Spaces. They're from six runs on a shared four-core
Xeon, built by `stet build`, and vary with the machine's load. test/round.stet has the first scenes,
and the memory is each one's peak when it runs alone.

| Scene | Time | Memory |
|-|-|-|
| Nesting 20 plates with 50 round holes each | 0.5 to 0.7 s | 29 MB |
| Nesting 20 plates with a half-round bite | under 0.1 s | 4 MB |
| Nesting 20 plates with four bolt holes | under 0.1 s | 4 MB |
| Nesting 20 washers with 64 corners to a ring | under 0.2 s | 4 MB |
| A disc of 360 corners above 60,000 filled cells | under 0.2 s | 53 MB |
| The same disc in a pocket that it just fits | under 0.1 s | 45 MB |

test/large.stet has these, and peaks at about 145 MB.

| Scene | Time |
|-|-|
| The one gap among 100,000 tiles, found by `lowest` and again by `nearest`, with 10,000 of `snap` | 1.8 to 2.3 s |
| A large shape over 40,000 pegs, with one `lowest` and 180 of `nearest` | under 0.1 s |
| A shape that covers 10,000 of 60,000 filled cells | under 0.1 s |
| The one gap among 3,000 slats whose bounding boxes all overlap | 1.5 to 1.9 s |
| A shape, a container and an obstacle of 10,001 corners each | 0.6 s |
| The one gap among 500 discs of 2,000 corners each | 2.4 to 2.8 s |

A `check` takes time by the corners of the polygons whose bounding boxes meet. That's about 0.4 µs
among rectangles, and 50 µs among discs of 2,000 corners.

A figure is cut into few pieces, so a gear with 16 teeth becomes a hub and 16 teeth. test/drawn.stet
nests 20 of those in about 10 ms. It also makes five figures of 2,000 corners with 50 holes, and
finds a small square's lowest position in each in under a second. Making a figure takes quadratic
time in its corners, about 8 s for 20,000, so make it once and keep it.

Some scenes can still take quadratic time. These were measured by hand:
- **Many long, thin polygons that lie close together,** like the slats.
- **A container with thousands of corners.** One search in one with 3,600, over 87,000 tiles, takes
  8 s.
- **A round shape that has to be tried between each two of many obstacles.** A disc of 360 corners,
  which spans 1,000 of a row of 3,000 pegs, takes 7 s to come to rest on them.
- **A nest of many parts,** since each needs a new search. 200 gears take 1.5 s in all, and 300 discs
  of 64 corners take 3 s.

## What's proved
src/meaning.stet defines the words. There, two convex polygons overlap if no straight line separates
them, and touch if a line does but none leaves a gap. A position is any that a `Position` can hold.

The first four rules are proved in full for a convex container. For a drawn one, they're proved
about obstacles, but only in part about its outline and holes: see **Drawn containers**.
- **Fitting.** A position is called free exactly when the shape stays in the container and overlaps
  no obstacle.
- **Searching.** If any position is free, however tight the fit, `lowest` and `nearest` return one.
  It's free, no free position is lower or nearer, and a tie goes to the lowest, and then the
  leftmost.
- **Snapping.** `snap` returns a placement exactly when the shape fits both at the given position
  and at some grid position that's less than a step from it along each axis. Of those grid positions
  where it fits, it goes to the nearest by straight line, with ties as in a search. Snapping it
  again by the same step gives the same placement.
- **Touching.** A placement names just the obstacles that the shape touches, and `:overlaps` just
  those that it overlaps, in rising order and once each. `:outside_container` and
  `touches_container` are right too.
- **Drawn containers.** Wherever a shape is called free, every point inside its polygons is on the
  material. The rules above are proved for a stand-in: the figure's convex hull, less convex walls
  that fill its notches and holes. The stand-in is proved to have the same material, edges aside.
  It's only tested that a shape which is all on the material is never called outside, or passed over
  by a search or a snap, and that `touches_container` means meeting the outline or a hole's edge.
- **Polygons.** Every Polygon is convex. If an outline is accepted, it's that polygon's boundary: it
  visits every corner, and each of its steps goes along an edge, all the same way around. So one
  with a dent, a spike or a crossing is refused. `Polygon(corners)` fails with `:out_of_range`
  exactly when a coordinate is beyond the limit.
- **Figures.** If a figure is made, its pieces cover just the material, which is what's inside the
  outline and in no hole, and they don't overlap. That each piece is convex is checked on every
  call.
- **Positions.** A Position keeps the value that it was given, in lowest terms, and `==` is true
  exactly when two are the same point.
- **Footprints.** A footprint covers the placed polygon, so a part that doesn't overlap the
  footprint doesn't overlap that polygon. Along each axis, each of its corners is less than 1 from
  one of the placed polygon's.
- **Panics.** With a target or a step that's in range, `lowest`, `nearest` and `snap` never panic,
  unless the stack runs out. No arithmetic overflows, and every loop ends.

Nothing is proved about time or memory. The proofs take as given the claims of Stet's own libraries,
such as its heap and big integers.

## What's only tested
- Which drawings are refused, and why. That's compared with a model on all outlines of up to five
  points on a 3 by 3 grid, and on 30,000 random drawings with holes.
- That a sound drawing is always cut without a panic, into at most 2r + 1 pieces.
  That's tried on over 2,000 random drawings.
- That a shape which is all on the material never counts as overlapping a wall, that touching a wall
  or the hull is the same as meeting a ring, and that cuts never show. Verdicts and searches are
  compared with a model that never cuts the drawing, on 700 rooms, and with the same parts cut another
  way, on 200.
- That every convex outline is accepted, that one which goes around twice is refused, and which of
  `:no_area` and `:not_convex` a refusal gives. That's tried on all outlines of up to six points on
  a 3 by 3 grid, and on long ones with large coordinates.
- That `footprint` only fails when it's out of range, and covers the polygon at the whole positions
  on both sides.
- That a step or a denominator that's out of range panics.
- That polygons which cover the same points are equal, how a Position prints, and `to_floats`.
- That the words in src/meaning.stet mean what they should. Verdicts and searches are compared with
  a slow model that intersects the polygons, on thousands of small scenes. The searches are also
  compared with one in big integers, on 700 scenes with large, unrelated coordinates. Snapping is
  compared with the slow models in 600 convex containers and 200 drawn ones.
- That a search doesn't slow down much when the shape covers more obstacles, or when the same number
  of edges is on fewer, rounder polygons. test/growth.stet compares such times.
- That round parts take little time and memory. test/round.stet and test/curves.stet put limits on
  both, and the second draws 24 random scenes with holes, bites and tabs.
