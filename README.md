# shapefit
This Stet package finds where a shape can be set down, without turning, inside a container and clear
of obstacles. Use it to nest cut parts on a sheet, or to drop furniture into a floor plan. Touching
is allowed and positions are exact fractions, so a gap of exactly the right size is found. It works
by growing each obstacle by the mirrored shape (a Minkowski sum), so that the question is about a
single point.

## Nesting parts
In your project, run `stet add PATH/TO/THIS/FOLDER local/shapefit`. This program then puts brackets
on a sheet until it's full. Each goes as low as it can, and becomes an obstacle for the rest. Save it
as src/main.stet, and run it with `stet run src/main.stet`.

```stet
import local/shapefit { Figure, Polygon, Space }

fn main() {
  sheet = Polygon.rectangle(0, 0, 100, 70)
  bracket = Figure([(0, 0), (40, 0), (40, 10), (10, 10), (10, 30), (0, 30)])  // An L.

  var placed = List<List<Polygon>>()
  while Space(bracket.pieces, sheet, placed).lowest() is some(spot) {
    Console.print("Bracket {placed.size} goes at {spot.position}, and touches {spot.touched}.")
    placed.push(bracket.pieces.map(piece => piece.footprint(spot.position)))
  }

  Console.print("The sheet is full, with {placed.size} brackets.")
}
```

It prints:

```text
Bracket 0 goes at (0, 0), and touches [].
Bracket 1 goes at (40, 0), and touches [0].
Bracket 2 goes at (50, 10), and touches [1].
Bracket 3 goes at (60, 20), and touches [2].
Bracket 4 goes at (0, 30), and touches [0, 1].
Bracket 5 goes at (10, 40), and touches [2, 4].
The sheet is full, with 6 brackets.
```

For a larger example, demo/main.stet nests five kinds of part on an offcut, and prints the layout as
an SVG picture. In this folder, run
`stet build demo/main.stet -o tmp/demo && tmp/demo > tmp/layout.svg`.

## Asking where a shape fits
A shape or an obstacle is a list of convex polygons. A `Space` holds one shape, its container and the
obstacles, and answers any number of questions about them:

```stet
import local/shapefit { Polygon, Position, Space }

fn main() {
  room = Polygon.rectangle(0, 0, 10, 6)
  desk = [Polygon.rectangle(0, 0, 3, 1), Polygon.rectangle(0, 0, 1, 2)]  // An L, in two pieces.
  sofa: List<Polygon> = [Polygon.rectangle(0, 0, 4, 2)]
  stairs: List<Polygon> = [Polygon([(7, 0), (10, 0), (10, 6)])]
  space = Space(desk, room, [sofa, stairs])

  if space.lowest() is some(spot) {
    Console.print("{spot.position} touches {spot.touched}")  // (4, 0) touches [0, 1]
  }

  if space.nearest(7, 2) is some(spot) {
    Console.print("{spot.position} touches {spot.touched}")  // (27/5, 14/5) touches [1]
  }

  Console.print("{space.is_free(Position(9, 2, 2))}")  // That's (9/2, 1), which is free: true
}
```

## Drawn parts and rooms
A part or a room that isn't convex can be given as it's drawn, as a `Figure`:

```stet
import local/shapefit { Figure, Polygon, Space }

fn main() {
  room = Figure([(0, 0), (20, 0), (20, 10), (10, 10), (10, 20), (0, 20)])
  frame = Figure([(0, 0), (18, 0), (18, 10), (0, 10)], [[(3, 3), (7, 3), (7, 7), (3, 7)]])
  first = Space.in_figure(frame.pieces, room, []).lowest() else return

  placed = frame.pieces.map(piece => piece.footprint(first.position))
  if Space.in_figure([Polygon.rectangle(0, 0, 4, 4)], room, [placed]).lowest() is some(spot) {
    Console.print("{spot.position} touches {spot.touched}")  // In the hole: (3, 3) touches [0]
  }
}
```

## Snapping to a grid
To get whole numbers, or multiples of a step, snap a position to a grid:

```stet
import local/shapefit { Polygon, Space }

fn main() {
  desk = [Polygon.rectangle(0, 0, 1200, 600)]
  sofa: List<Polygon> = [Polygon.rectangle(0, 0, 1810, 900)]
  space = Space(desk, Polygon.rectangle(0, 0, 4000, 3000), [sofa])
  exact = space.lowest() else return  // Against the sofa, at (1810, 0).

  // 1800 is nearer, but the desk would be in the sofa.
  if space.snap(exact.position, 50) is some(spot) {
    Console.print("{spot.position} touches {spot.touched}")  // (1850, 0) touches []
  }
}
```

Snapping takes the nearest grid position where the shape fits, of those that are less than a step
away along each axis. Only where the shape ends up counts, so it may pass a thin wall or obstacle on
the way.

If the shape fits at none of those, `snap` gives none. **That doesn't mean that there's no room.** It
can happen on an empty sheet, and only none from `lowest` or `nearest` says that the sheet is full.
So keep the exact position when snapping gives none:

```stet
import local/shapefit { Polygon, Space }

fn main() {
  part = Polygon.rectangle(0, 0, 2, 2)
  space = Space([part], Polygon([(0, 0), (20, 100), (80, 100)]), [])
  exact = space.lowest() else return  // Only this would mean that there's no room.

  // This gives none, since the part sticks out at (1, 4) and (2, 4), though (2, 5) is free.
  spot = space.snap(exact.position) else exact
  Console.print("{spot.position}")  // (6/5, 4)
}
```

## Calls and limits
| Call | What it does |
|-|-|
| `Polygon(corners)`, `Polygon.rectangle(left, bottom, right, top)` | Makes a convex polygon, with its corners in either direction. Fails if it isn't convex, has no area, or has a coordinate beyond ±1,000,000,000. |
| `Space(shape, container, obstacles)` | Prepares for any number of questions. The shape and each obstacle are lists of polygons, which may overlap. Fails if the shape has none. |
| `Figure(outline, holes = [])` | Makes what's on or inside the outline, less the insides of the holes. Each ring may start anywhere and run either way. A bad drawing fails, as described below. |
| `figure.pieces` | Convex polygons that cover exactly the figure and don't overlap, to use as a shape or an obstacle. There are at most 2r + 1, where r counts the corners at which the material's angle exceeds 180 degrees. |
| `Space.in_figure(shape, figure, obstacles)` | Makes a Space whose container is a figure. The shape is outside if any point of it is off the material, and touches the container if it meets the outline or a hole's edge. |
| `Position(x, y, denominator = 1)` | How far the shape is moved from where it was given. The denominator has to be positive, and x and y within ±2 × 10^28, or it panics. Read it by `x_numerator`, `y_numerator` and `denominator`, or `to_floats()` for drawing. |
| `space.check(position)` | Returns `:free(placement)`, `:outside_container` or `:overlaps(obstacles)`. `is_free` returns just a Bool. |
| `space.lowest()` | Returns the placement with the least y, and then the least x, or none if the shape fits nowhere. |
| `space.nearest(x, y)` | Returns the placement nearest to a whole position within ±2,000,000,000, or none. A tie goes to the lowest, and then the leftmost. A target beyond that range panics. |
| `space.snap(position, step = 1)` | Returns the placement at the nearest free position whose x and y are multiples of the step, of those less than a step away along each axis. A tie goes to the lowest, and then the leftmost. Returns none if the shape doesn't fit at the given position, or fits at none of those, though there may be room further away. The step has to be from 1 to 1,000,000,000, or it panics. |
| `polygon.footprint(position)` | Returns a placed polygon, to use as an obstacle for the next shape. Corners are whole numbers, so it's 1 longer along an axis where the position is a fraction. |

A `FigureError` has the first faulty `ring`, which is `:outline` or `:hole(index)`. The outline comes
first, and then the holes by index from 0. It also has the first `reason` that applies to that ring:
1. `:out_of_range(number)`: a coordinate is beyond ±1,000,000,000.
2. `:no_area`: it has no corners, or they're all on one line.
3. `:meets_itself`: it crosses, touches or doubles back on itself.
4. `:not_inside`: it's a hole that isn't strictly inside the outline.
5. `:meets_earlier_hole`: it's a hole that shares a point with an earlier one.

A footprint that was lengthened takes more room than the part, so a later search can miss a gap
that the next part would just fit. Use units that are small enough for that not to matter, or try
snapping the position, which makes its footprint exact. Keep the exact one if that gives none.

A placement has its `position`, the indexes of the obstacles that are `touched` there, and
`touches_container`.

## Size and speed
A Space holds just the polygons, so its memory goes by their corners. Each question grows only the
pairs of polygons that it runs into, and keeps none of them afterward.

These times include making the figures and the Spaces. They're from many runs on a shared four-core
Xeon, built by `stet build`, and vary with the machine's load. test/round.stet has the first scenes,
and the memory is each one's peak when it runs alone.

| Scene | Time | Memory |
|-|-|-|
| Nesting 20 plates with 50 round holes each | 0.4 to 0.6 s | 29 MB |
| Nesting 20 plates with a half-round bite | under 0.1 s | 4 MB |
| Nesting 20 plates with four bolt holes | under 0.1 s | 4 MB |
| Nesting 20 washers with 64 corners to a ring | under 0.2 s | 4 MB |
| A disc of 360 corners above 60,000 filled cells | under 0.2 s | 53 MB |
| The same disc in a pocket that it just fits | under 0.1 s | 45 MB |

test/large.stet has these, and peaks at about 145 MB.

| Scene | Time |
|-|-|
| The one gap among 100,000 tiles, found by `lowest` and again by `nearest`, with 10,000 of `snap` | 1.5 to 2.2 s |
| A large shape over 40,000 pegs, with one `lowest` and 180 of `nearest` | under 0.1 s |
| A shape that covers 10,000 of 60,000 filled cells | under 0.1 s |
| The one gap among 3,000 slats whose bounding boxes all overlap | 1.0 to 1.6 s |
| A shape, a container and an obstacle of 10,001 corners each | 0.6 to 0.8 s |
| The one gap among 500 discs of 2,000 corners each | 2.2 to 3.2 s |

A `check` takes time by the corners of the polygons whose bounding boxes meet. That's about 0.4 µs
among rectangles, and 50 µs among discs of 2,000 corners.

A figure is cut into few pieces, so a gear with 16 teeth becomes a hub and 16 teeth. test/drawn.stet
nests 20 of those in about 10 ms. It also makes five figures of 2,000 corners with 50 holes, and
finds a small square's lowest position in each in under a second. Making a figure takes quadratic
time in its corners, 8 to 17 s for 20,000, so make it once and keep it.

Some scenes can still take quadratic time. These were measured by hand:
- **Many long, thin polygons that lie close together,** like the slats.
- **A container with thousands of corners.** One search in one with 3,600, over 87,000 tiles, takes
  8 to 10 s.
- **A round shape that has to be tried between each two of many obstacles.** A disc of 360 corners,
  which spans 1,000 of a row of 3,000 square pegs, takes 0.4 to 0.7 s to come to rest on them. If it
  covers a ring of 3,000 pegs, `nearest` takes about 2 s to push it out from the middle. With 6,000
  pegs it takes 7 to 13 s. test/pegs.stet runs the row and several rings.
- **A nest of many parts,** since each needs a new search. 200 gears take 1 to 1.5 s in all, and 300
  discs of 64 corners take 3 to 5 s.

## What's proved
src/meaning.stet defines the words. There, two convex polygons overlap if no straight line separates
them, and touch if a line does but none leaves a gap. A position is any that a `Position` can hold.

### In a convex container
- **Fitting.** A position is called free exactly when the shape stays in the container and overlaps
  no obstacle.
- **Searching.** If any position is free, however tight the fit, `lowest` and `nearest` return one.
  It's free, no free position is lower or nearer, and a tie goes to the lowest, and then the
  leftmost.
- **Snapping.** `snap` returns a placement exactly when the shape fits both at the given position
  and at some grid position that's less than a step from it along each axis. Of those grid positions
  where it fits, it goes to the nearest by straight line, with ties as in a search. Snapping it
  again by the same step gives the same placement.
- **Touching.** A placement names just the obstacles that the shape touches, and `:overlaps` just
  those that it overlaps, in rising order and once each. `:outside_container` and
  `touches_container` are right too.

### In a drawn container
- **A free position is safe.** Every point inside the shape's polygons is on the material there, and
  the shape overlaps no obstacle.
- **Searches and snaps agree with `check`.** Of the positions that it calls free, they return the
  best, as described above, and never miss one.
- **The obstacles that are named are right,** whether they're touched or overlapped.

Two things are only tested there. One is that a shape which is all on the material is never called
outside, and so is never passed over by a search or a snap. The other is that `touches_container`
means meeting the outline or a hole's edge.

### Everywhere
- **Polygons.** Every Polygon is convex. If an outline is accepted, it's that polygon's boundary: it
  visits every corner, and each of its steps goes along an edge, all the same way around. So one
  with a dent, a spike or a crossing is refused. `Polygon(corners)` fails with `:out_of_range`
  exactly when a coordinate is beyond the limit.
- **Figures.** If a figure is made, its pieces cover just the material, which is what's inside the
  outline and in no hole, and they don't overlap. That each piece is convex is checked on every
  call.
- **Positions.** A Position keeps the value that it was given, in lowest terms, and `==` is true
  exactly when two are the same point.
- **Footprints.** A footprint covers the placed polygon, so a part that doesn't overlap the
  footprint doesn't overlap that polygon. Along each axis, each of its corners is less than 1 from
  one of the placed polygon's.
- **Panics.** With a target or a step that's in range, `lowest`, `nearest` and `snap` never panic,
  unless the stack runs out. No arithmetic overflows, and every loop ends.

Nothing is proved about time or memory. The proofs take as given the claims of Stet's own libraries,
such as its heap and big integers.

## What's only tested
- Which drawings are refused, and why. That's compared with a model on all outlines of up to five
  points on a 3 by 3 grid, and on 30,000 random drawings with holes.
- That a sound drawing is always cut without a panic, into at most 2r + 1 pieces.
  That's tried on over 2,000 random drawings.
- That a drawn container never refuses a shape that's all on its material, that `touches_container`
  is right there, and that it never shows where a figure was cut. Verdicts and searches are compared
  with a model that never cuts the drawing, on 700 rooms, and with the same parts cut another way, on
  200.
- That every convex outline is accepted, that one which goes around twice is refused, and which of
  `:no_area` and `:not_convex` a refusal gives. That's tried on all outlines of up to six points on
  a 3 by 3 grid, and on long ones with large coordinates.
- That `footprint` only fails when it's out of range, and covers the polygon at the whole positions
  on both sides.
- That a step, a target, a numerator or a denominator that's out of range panics.
- That polygons which cover the same points are equal, how a Position or a refusal prints, and
  `to_floats`.
- That the words in src/meaning.stet mean what they should. Verdicts and searches are compared with
  a slow model that intersects the polygons, on thousands of small scenes. The searches are also
  compared with one in big integers, on 700 scenes with large, unrelated coordinates. Snapping is
  compared with the slow models in 600 convex containers and 200 drawn ones.
- That a search doesn't slow down much when the shape covers more obstacles, or when the same number
  of edges is on fewer, rounder polygons. test/growth.stet compares such times.
- That pushing a disc off a ring of a few thousand pegs takes at most 8 times as long, edge for edge,
  as resting one on a row of them. test/pegs.stet compares five rings with the row.
- That round parts take little time and memory. test/round.stet and test/curves.stet put limits on
  both, and the second draws 24 random scenes with holes, bites and tabs.

## Running the tests and proofs
Run these in this folder. A change has to pass the last two, which .ci/run runs.

| Command | What it does |
|-|-|
| `stet test` | Runs the tests, in about 15 seconds. |
| `stet build test/round.stet -o tmp/round && tmp/round` | Runs one script, and prints how long each of its scenes takes. |
| `stet prove --thorough` | Proves the claims. That takes a few minutes the first time, and seconds after that. |
| `stet test --thorough --scripts` | Runs the tests with more inputs, and then all the scripts. |

| Where | What's there |
|-|-|
| shapefit.stet | It has everything that a caller can use, with the claims about a Space. |
| src/ | These are the private modules. The longer proofs are in src/proofs/. |
| shapefit.tests, src/*.tests | These test the module of the same name. |
| tests/ | These tests check the package's answers, mostly against slow models. The models share no logic with the package, so that one slip can't change both. |
| test/ | These scripts are programs that run large scenes, and check their answers, time and memory. |
| test/kit/ | These helpers draw outlines, write expected answers and run scenes, for the scripts and the tests. |
| proofs/found/ | `stet prove` saves its slowest proofs here, to repeat them sooner. Commit what it writes. |

NOTES.md lists the rules that must always hold.
