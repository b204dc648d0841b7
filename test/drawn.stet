// Makes large figures and searches in them, nests gears, and prints how long each scene takes.

import shapefit { Figure, Polygon, Position, Space }
import tasks
import ./kit/outlines { Outline, circle, gear, polar, rectangle }
import ./kit/runner { WrongAnswer, exit_code, expect_at, expect_nested_alike, expect_room, passes }

// Each scene should take a few seconds at most, and this allows for a slow machine.
const limits = tasks.Limits { cpu: :total(15s) }

// 50 round holes, within 70,000 of (0, 0).
fn holes(corners: Size) -> List<Outline> {
  List.filled_by(50, at => circle((at % 10 - 5) * 10_000, (at / 10 - 2) * 10_000, 4000, corners))
}

// A star with 900 long points.
fn star() -> Outline {
  List.filled_by(1800, at => polar(F64(at) / 1800.0, if at % 2 == 0 { 1_000_000 } else { 80_000 }))
}

// A bar with 899 long teeth that hang down at a slant, so that their bounding boxes all overlap.
fn comb() -> Outline {
  teeth = List.filled_by(1798, at => {
    x = at * 100 - 90_000
    if at % 2 == 0 { (x, -50_000) } else { (x - 950_000, -1_000_000) }
  })

  teeth + [(1_140_000, 50_000), (-90_000, 50_000)]
}

// A plate with a ribbon that winds out around it nine times.
fn spiral() -> Outline {
  inner = List.filled_by(898, at => polar(F64(at) / 100.0, 200_000 + 1000 * at))
  outer = List.filled_by(898, at => polar(F64(at) / 100.0, 250_000 + 1000 * at))
  plate: Outline = [(90_000, 90_000), (-90_000, 90_000), (-90_000, -90_000), (90_000, -90_000)]
  outer + inner.reversed() + plate
}

// A square of 4 fits almost anywhere, and one of 500 has to pass over the narrow places.
fn lowest_in(outline: Outline, hole_corners: Size) {
  figure = Figure(outline, holes(hole_corners))
  for size in [4, 500] {
    found = expect_room(Space.in_figure([Polygon.rectangle(0, 0, size, size)], figure, []).lowest())
    if not found.touches_container {
      fail WrongAnswer { found: "{found}", expected: "a place against the container" }
    }
  }
}

// Of the holes, which are 8,000 across, only the last is square, and has room for the shape.
fn last_hole() {
  var cutouts = holes(40)
  cutouts[49] = rectangle(36_000, 16_000, 44_000, 24_000)
  edge = rectangle(-60_000, -30_000, 50_000, 30_000)
  shape = [Polygon.rectangle(0, 0, 8000, 8000)]
  found = Space(shape, Polygon(edge), [Figure(edge, cutouts).pieces]).lowest()
  expect_at(found, Position(36_000, 16_000))
}

// A drawn gear goes where one does that's cut by hand, into teeth and a hub.
fn gears() {
  drawn = gear()
  teeth = drawn.chunks(4).list()
  hub = Polygon(teeth.flat_map(tooth => [tooth[0], tooth[3]]))
  by_hand = teeth.map(tooth => Polygon(tooth)) + [hub]
  sheet = Polygon.rectangle(0, 0, 10_000, 100_000)
  expect_nested_alike(Figure(drawn).pieces, by_hand, sheet, 20)
}

// Each of the first five figures has 2,000 corners, with those of its holes.
fn main() -> u8 {
  exit_code([
    passes("disc", limits, () => lowest_in(circle(0, 0, 10_000_000, 1800), 4)),
    passes("sieve", limits, () => lowest_in(circle(0, 0, 100_000, 50), 39)),
    passes("star", limits, () => lowest_in(star(), 4)),
    passes("comb", limits, () => lowest_in(comb(), 4)),
    passes("spiral", limits, () => lowest_in(spiral(), 4)),
    passes("last hole", limits, last_hole),
    passes("gears, drawn and cut by hand", limits, gears),
  ])
}
