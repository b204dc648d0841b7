# shapefit
Finds where a shape can be set down, without turning, inside a container and clear of obstacles: for
nesting cut parts, or dropping furniture into a plan. It grows each obstacle by the mirrored shape
(a Minkowski sum), so that the question is about a single point. Touching is allowed and positions
are exact fractions, so a gap of exactly the right size is found.

Add it with `stet add PATH/TO/THIS/FOLDER local/shapefit`, and then:

```stet
import local/shapefit { Polygon, Position, Space }

fn main() {
  room = Polygon.rectangle(0, 0, 10, 6)
  desk = [Polygon.rectangle(0, 0, 3, 1), Polygon.rectangle(0, 0, 1, 2)]  // An L, in two pieces.
  sofa: List<Polygon> = [Polygon.rectangle(0, 0, 4, 2)]
  stairs: List<Polygon> = [Polygon([(7, 0), (10, 0), (10, 6)])]
  space = Space(desk, room, [sofa, stairs])

  if space.lowest() is some(spot) {
    Console.print("{spot.position} touches {spot.touched}")  // (4, 0) touches [0, 1]
  }

  if space.nearest(7, 2) is some(spot) {
    Console.print("{spot.position} touches {spot.touched}")  // (27/5, 14/5) touches [1]
  }

  Console.print("{space.is_free(Position(9, 2, 2))}")  // That's (9/2, 1), which is free: true
}
```

| Call | What it does |
|-|-|
| `Polygon(corners)`, `Polygon.rectangle(left, bottom, right, top)` | Makes a convex polygon, with its corners in either direction. Fails if it isn't convex, has no area, or has a coordinate beyond ±1,000,000,000. |
| `Space(shape, container, obstacles)` | Prepares for any number of questions. The shape and each obstacle are lists of polygons, which may overlap. Fails if the shape has none. |
| `Position(x, y, denominator = 1)` | How far the shape is moved from where it was given. Read it by `x_numerator`, `y_numerator` and `denominator`, or `to_floats()` for drawing. |
| `space.check(position)` | Returns `:free(placement)`, `:outside_container` or `:overlaps(obstacles)`. `is_free` returns just a Bool. |
| `space.lowest()` | Returns the placement with the least y, and then the least x, or none if the shape fits nowhere. |
| `space.nearest(x, y)` | Returns the placement nearest to a whole position within ±2,000,000,000, or none. A tie goes to the lowest, and then the leftmost. |
| `polygon.footprint(position)` | Returns a placed polygon, to use as an obstacle for the next shape. Corners are whole numbers, so it's 1 longer along an axis where the position is a fraction. |

A placement has its `position`, the indexes of the obstacles that are `touched` there, and
`touches_container`. demo/main.stet nests parts on an offcut, and prints the layout as an SVG:
`stet build demo/main.stet -o tmp/demo && tmp/demo > tmp/layout.svg`.

## Size and speed
A Space holds one region for each pair of a shape's polygon and an obstacle's. Finding the one gap
among 100,000 tiles takes under a second and about 100 MB, including making the Space. A search is
slowest where many regions pile up or have thousands of corners, and can then take quadratic time.
test/large.stet times such scenes.

## What's proved
src/meaning.stet defines the words. There, two convex polygons overlap if no straight line separates
them, and touch if a line does but none leaves a gap.
- A position is called free exactly when the shape stays in the container and overlaps no obstacle.
- `check` names all the obstacles that are overlapped, or touched, and no others. It's also right
  about sticking out of the container, and about touching it.
- A target that's free is its own nearest position, and putting a position in lowest terms keeps its
  value.
- Every Polygon is convex, and no arithmetic overflows.

**Checked on every call:** a position from `lowest` or `nearest` goes through `check`, so it's free
and its touches are right, or else the call panics.

**Only tested:** that the searches find a position whenever there is one, and that it's the best.
They're compared with a slow model that uses no Minkowski sums, on thousands of small scenes, and
with scenes enlarged to the limit. Also only tested are that `Polygon` accepts just the convex
outlines and keeps their shape, that lists of obstacles are in rising order, and `footprint`.
