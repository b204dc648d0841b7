# Reviews

## 2027-01-07, at ae7fe21
I found one bug, which is about speed, and no wrong answer or panic.

### Bug: nesting 20 plates with bolt holes takes two and a half minutes
- **Input.** The part is a `Figure` whose outline is the rectangle from (0, 0) to (20000, 10000). It
  has four round holes of radius 500, centered at x = 2000 or 18000 and y = 2000 or 8000. Each has 32
  corners: corner i is at i/32 of a turn, with its coordinates rounded. Nest 20 in
  `Polygon.rectangle(0, 0, 100000, 100000)` as the demo does: each goes to `lowest()`, and its pieces'
  footprints are an obstacle for the rest.
- **The right answer** is four rows of five, from (0, 0) to (80000, 30000), in seconds. It's an
  everyday part of 132 corners, and no plate can enter another's holes. Without the holes, the same
  20 placements, with the same touches, take 1 ms.
- **What it did.** It gave those placements in 155 s, and the last one alone took 16 s. That's from
  `stet build`, on an otherwise idle machine.
- **Other round holes do it too.** 20 square plates of 20,000 with one central hole of radius 5,000
  take 15 s if it has 32 corners, and over 100 s with 64. 20 washers with radii of 10,000 and 5,000
  take 42 s with 64 corners to a ring. With 128, only 13 were placed when I stopped it at 100 s.
- README.md does warn of many long, thin polygons, but this caller gives none. The only figures that
  it and the ticket call slow have many sharp notches, or thousands of corners.

### For the owner to decide
These are documented, and do as described, but could hurt a user.
1. **A search's answer may not snap, even by a step of 1 with nothing in the way.** For a square of 2
   in the triangle (0, 0), (20, 100), (80, 100), `lowest` gives (6/5, 4), and `snap` gives none,
   though (2, 5) is free. No call finds the best free grid position, so a caller who takes none for
   "no room" gives up on an empty sheet. This follows from the open question in NOTES.md.
2. **Snapping can take a shape through a wall.** The room is (0, 0), (4000, 0), (4000, 3000),
   (1000, 3000), (1000, 500), (950, 500), (950, 3000), (0, 3000). With a step of 1000, a square of
   400 at (550, 2000) snaps to (1000, 2000), on the other side of the partition.

### What I tried
All of this went through a separate program that imports the package.
- 11,000 random scenes, against my own model in exact fractions, which never cuts a drawing. They had
  drawn shapes, obstacles and containers, holes, exact fits, and coordinates near the limit. All 1.4
  million answers of `check`, `lowest`, `nearest` and `snap` agreed, 760,000 of them snaps.
- 3,700 drawings, nearly half of them bad, for the faulty ring and the reason. The sound ones, and
  27,400 skewed tile patterns full of corners in line, were cut without a panic into at most 2r + 1
  pieces with the right total area. 40,000 outlines were accepted or refused rightly as Polygons.
- Empty rings, second laps, the extreme positions and their footprints, and README.md's examples.
- Combs, stairs, slots, rings and perforated sheets of up to 20,000 corners as containers (13 s at
  worst), and `nearest` from the middle of a disc of 8,000 corners (0.2 s).
- The gaps that the owner has already accepted. Stars (40 s), a container of 3,600 corners (8 s) and
  8,000 stacked copies (0.1 s) are about as fast as README.md says, or faster. A footprint that was
  lengthened still blocks an exact gap.

## 2027-01-07, second review, at af95554
I found two more bugs, both about speed, and no wrong answer or panic. The code hasn't changed since
the review above, so its bug is still open. Times are from `stet build`, on an otherwise idle machine.

### Bug 1: nesting 20 plates with one round bite takes two and a half minutes
- **Input.** The part is a `Figure` with no holes. Its outline is (0, 0), (20000, 0), (20000, 10000),
  a half circle, and (0, 10000). The half circle has 91 corners: corner i, from 0, is at
  (10000 + 5000 cos 2i°, 10000 - 5000 sin 2i°), rounded. Nest 20 in
  `Polygon.rectangle(0, 0, 100000, 100000)`, as in the review above.
- **The right answer** is four rows of five, from (0, 0) to (80000, 30000), in seconds. The part has
  95 corners and one smooth notch, and no plate can enter another's bite. Without the bite, the same
  placements, with the same touches, take about 0.1 ms each.
- **What it did.** It gave those placements in 147 s, or in 52 s if the half circle has 64 edges.
- This may be the bug above again, but it needs no hole, so try a fix for that on this too. Other
  edges that curve inward are also slow. With 64 edges to each arc, 20 half rings take about 50 s,
  and 20 C shapes about 30 s.

### Bug 2: one search for a round shape among filled cells takes a minute and a half
- **Input.** The obstacles are 60,000 squares of 1,000, which fill the rectangle from (0, 0) to
  (300000, 200000), in `Polygon.rectangle(0, 0, 300000, 400000)`. The shape is one `Polygon`: a disc
  of radius 50,000 about (0, 0), with a corner at each degree, rounded. Call `lowest()` once.
- **The right answer** is (50000, 250000), in seconds. This is README.md's scene of 60,000 filled
  cells, with a disc for the square. The square around the disc gets that position in 2.2 s and 80 MB.
  None of README.md's slow scenes applies: nothing is thin, notched or stacked, and the container has
  four corners.
- **What it did.** It gave that position in 92 s and 1.2 GB, or in 14 s if the disc has 64 corners.

### For the owner to decide
These agree with README.md, but its times and its 120 MB wouldn't lead a user to expect them.
1. **A few perforated parts can fill the memory.** A plate of 20,000 by 10,000 has 50 holes of radius
   500 and 32 corners, in five rows of ten, 2,000 apart. It's cut into 1,283 pieces. A Space for one
   plate among others takes 1.7 GB for each of them, before any question: I measured 7.1 GB with
   four. At that rate, 20 would need 35 GB. README.md says to give a few large polygons, but with a
   `Figure` the caller doesn't choose them.
2. **A whole nest takes quadratic time in its parts,** since each part needs a new Space and a new
   search. 20 of the gears in test/drawn.stet take about a second, but 200 on the same sheet take
   91 s. 1,000 discs of 64 corners take 51 s.
3. **Two slow scenes aren't listed.** Over 40,000 pegs of 20, set 100 apart, `lowest` takes 22 s for
   a square frame of 3,000 with sides 100 thick, and 0.5 s for a solid square, with the same answer.
   And with 100,000 such pegs in one row, in a container 25 high, `nearest(5005, 8)` takes 15 s for a
   square of 10, though the answer is only 15 away.

### What I tried
All of this went through separate programs that added the package by `stet add`.
- 2,000 whole nests, of 20 steps each, with drawn parts in drawn containers, mixing `lowest`,
  `nearest`, `snap` and `footprint`. Of the 27,688 parts that were placed, 10,390 were at a fraction.
  Clipped in exact fractions, none overlapped another or left the material. Each nest gave the same
  placements with its parts cut into triangles, and with the scene moved to the coordinate limits.
- 20,000 tangled drawings, of up to 425 corners and 63 holes, many stretched or sheared to slivers at
  the limits. None was refused or panicked. The pieces were convex and at most 2r + 1, and their
  edges canceled down to exactly the rings.
- Snowflakes, rough and wavy outlines, slotted discs, louvers and traced pixels of 3,000 to 9,600
  corners as containers (under 1 s each), and nesting on a hide of 2,000 corners (6 s at worst).
- `stet release` of the package and of a caller, 200 searches of one Space through `tasks.map`, how
  errors and extreme positions print, and that the demo writes well-formed XML. A caller can't forge
  or edit a Polygon, build a Position that's not in lowest terms, or change a figure's pieces.
