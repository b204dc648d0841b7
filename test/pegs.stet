// Pushes a large disc off a ring or a row of pegs, and prints how long each scene takes. The disc
// has to be tried between each two pegs, so thousands of regions pile up.

import random
import shapefit { Placement, Polygon, Position, Space }
import tasks
import ./kit/outlines { circle }
import ./kit/runner { WrongAnswer, exit_code, expect_room, expect_same, passes }
import ./kit/shorthand { box, placed, sheet }

// No scene should come near this, even on a slow machine.
const limits = tasks.Limits { cpu: :total(300s) }

// Edge for edge, a ring of a few thousand pegs takes about 3 times as long as the row, and 8 to 20
// times if the search tries the regions of a pile in a poor order.
const most_times_the_row = 8

const row_pegs = 3000
const row_corners = 360

fn peg(x: Int, y: Int) -> List<Polygon> { box(x, y, x + 200, y + 200) }

fn disc(radius: Int, corners: Size) -> List<Polygon> { [Polygon(circle(0, 0, radius, corners))] }

// The ring's radius is 1,000,000, and its middle is (0, 0).
fn ring(pegs: Size, radius: Int, corners: Size) -> Space {
  room = Polygon.rectangle(-9_000_000, -9_000_000, 9_000_000, 9_000_000)
  Space(disc(radius, corners), room, circle(0, 0, 1_000_000, pegs).map(((x, y)) => peg(x, y)))
}

// The row fills the container's floor, and the disc spans a third of it.
fn row() -> Space {
  obstacles = List.filled_by(row_pegs, at => peg(2000 * at, 0))
  Space(disc(1_000_000, row_corners), sheet(6_000_000, 9_000_000), obstacles)
}

// Pushes a disc off a ring, in a time that goes by its edges: one for each peg and each corner.
// Comparing with the row allows for the machine's speed. Other programs can slow either search, so
// a ring only fails if it's too slow five times running.
fn push_off_in_time(pegs: Size, radius: Int, corners: Size) -> Placement {
  (in_a_row, in_a_ring) = (row(), ring(pegs, radius, corners))
  for _ in 0..5 {
    start = Clock.monotonic()
    _ = expect_room(in_a_row.lowest())
    between = Clock.monotonic()
    found = expect_room(in_a_ring.nearest(0, 0))
    ring_time = Clock.monotonic() - between
    allowed = (between - start) * (most_times_the_row * pegs * corners) / (row_pegs * row_corners)
    Console.print("{pegs} pegs and {corners} corners: {ring_time}, of {allowed} allowed")
    if ring_time <= allowed { return found }
  }

  fail WrongAnswer { found: "five slow searches", expected: "one in the time allowed" }
}

fn known_answers() -> List<Bool> {
  [
    passes("a ring of 3,000", limits, () => {
      at = Position(-16_737_692_560_526, -19_085_158_305_459, 8_461_693)
      expect_same(push_off_in_time(3000, 2_000_000, 720), placed(at, [1906], false))
    }),
    passes("a ring of 6,000", limits, () => {
      at = Position(-1_397_137_578_954, -2_110_862_693_252, 843_805)
      expect_same(ring(6000, 2_000_000, 360).nearest(0, 0), placed(at, [3942], false))
    }),
    passes("a ring of 1,000", limits, () => {
      at = Position(-669_642_934_309, -1_019_413_337_129, 243_937)
      expect_same(ring(1000, 4_000_000, 2000).nearest(0, 0), placed(at, [657, 658], false))
    }),
    passes("a ring of 100", limits, () => {
      at = Position(-4_862_083_052_906_744, -13_588_566_952_165_096, 4_815_302_461)
      expect_same(ring(100, 2_000_000, 64).nearest(0, 0), placed(at, [70], false))
    }),
    passes("a row of 3,000", limits, () => {
      at = Position(1_001_100 * 4363, 4_363_838_400, 4363)
      expect_same(row().lowest(), placed(at, [500, 501], false))
    }),
  ]
}

// Any ring of a few thousand pegs should keep up, under any large, finely drawn disc.
fn random_ring(seed: Int) {
  var rng = random.new(seed)
  (pegs, corners) = (rng.between(1500, 2500), rng.between(500, 1000))
  _ = push_off_in_time(pegs, rng.between(1_200_000, 4_000_000), corners)
}

fn main() -> u8 {
  drawn = List.filled_by(4, seed => passes("random ring {seed}", limits, () => random_ring(seed)))
  exit_code(known_answers() + drawn)
}
