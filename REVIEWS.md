# Reviews

## 2027-01-07, at ae7fe21
I found one bug, which is about speed, and no wrong answer or panic.

### Bug: nesting 20 plates with bolt holes takes two and a half minutes
- **Input.** The part is a `Figure` whose outline is the rectangle from (0, 0) to (20000, 10000). It
  has four round holes of radius 500, centered at x = 2000 or 18000 and y = 2000 or 8000. Each has 32
  corners: corner i is at i/32 of a turn, with its coordinates rounded. Nest 20 in
  `Polygon.rectangle(0, 0, 100000, 100000)` as the demo does: each goes to `lowest()`, and its pieces'
  footprints are an obstacle for the rest.
- **The right answer** is four rows of five, from (0, 0) to (80000, 30000), in seconds. It's an
  everyday part of 132 corners, and no plate can enter another's holes. Without the holes, the same
  20 placements, with the same touches, take 1 ms.
- **What it did.** It gave those placements in 155 s, and the last one alone took 16 s. That's from
  `stet build`, on an otherwise idle machine.
- **Other round holes do it too.** 20 square plates of 20,000 with one central hole of radius 5,000
  take 15 s if it has 32 corners, and over 100 s with 64. 20 washers with radii of 10,000 and 5,000
  take 42 s with 64 corners to a ring. With 128, only 13 were placed when I stopped it at 100 s.
- README.md does warn of many long, thin polygons, but this caller gives none. The only figures that
  it and the ticket call slow have many sharp notches, or thousands of corners.

### For the owner to decide
These are documented, and do as described, but could hurt a user.
1. **A search's answer may not snap, even by a step of 1 with nothing in the way.** For a square of 2
   in the triangle (0, 0), (20, 100), (80, 100), `lowest` gives (6/5, 4), and `snap` gives none,
   though (2, 5) is free. No call finds the best free grid position, so a caller who takes none for
   "no room" gives up on an empty sheet. This follows from the open question in NOTES.md.
2. **Snapping can take a shape through a wall.** The room is (0, 0), (4000, 0), (4000, 3000),
   (1000, 3000), (1000, 500), (950, 500), (950, 3000), (0, 3000). With a step of 1000, a square of
   400 at (550, 2000) snaps to (1000, 2000), on the other side of the partition.

### What I tried
All of this went through a separate program that imports the package.
- 11,000 random scenes, against my own model in exact fractions, which never cuts a drawing. They had
  drawn shapes, obstacles and containers, holes, exact fits, and coordinates near the limit. All 1.4
  million answers of `check`, `lowest`, `nearest` and `snap` agreed, 760,000 of them snaps.
- 3,700 drawings, nearly half of them bad, for the faulty ring and the reason. The sound ones, and
  27,400 skewed tile patterns full of corners in line, were cut without a panic into at most 2r + 1
  pieces with the right total area. 40,000 outlines were accepted or refused rightly as Polygons.
- Empty rings, second laps, the extreme positions and their footprints, and README.md's examples.
- Combs, stairs, slots, rings and perforated sheets of up to 20,000 corners as containers (13 s at
  worst), and `nearest` from the middle of a disc of 8,000 corners (0.2 s).
- The gaps that the owner has already accepted. Stars (40 s), a container of 3,600 corners (8 s) and
  8,000 stacked copies (0.1 s) are about as fast as README.md says, or faster. A footprint that was
  lengthened still blocks an exact gap.
