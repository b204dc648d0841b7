// Makes large figures and searches in them, nests gears, and prints how long each scene takes.

import shapefit { Figure, Placement, Polygon, Position, Space }
import tasks
import ./kit/outlines { Outline, circle, gear, polar, rectangle }

// Each scene should take a few seconds at most, and this allows for a slow machine.
const limits = tasks.Limits { cpu: :total(15s) }

data WrongAnswer { reason: Text }

// 50 round holes, within 70,000 of (0, 0).
fn holes(corners: Size) -> List<Outline> {
  List.filled_by(50, at => circle((at % 10 - 5) * 10_000, (at / 10 - 2) * 10_000, 4000, corners))
}

// A star with 900 long points.
fn star() -> Outline {
  List.filled_by(1800, at => polar(F64(at) / 1800.0, if at % 2 == 0 { 1_000_000 } else { 80_000 }))
}

// A bar with 899 long teeth that hang down at a slant, so that their bounding boxes all overlap.
fn comb() -> Outline {
  teeth = List.filled_by(1798, at => {
    x = at * 100 - 90_000
    if at % 2 == 0 { (x, -50_000) } else { (x - 950_000, -1_000_000) }
  })

  teeth + [(1_140_000, 50_000), (-90_000, 50_000)]
}

// A plate with a ribbon that winds out around it nine times.
fn spiral() -> Outline {
  inner = List.filled_by(898, at => polar(F64(at) / 100.0, 200_000 + 1000 * at))
  outer = List.filled_by(898, at => polar(F64(at) / 100.0, 250_000 + 1000 * at))
  plate: Outline = [(90_000, 90_000), (-90_000, 90_000), (-90_000, -90_000), (90_000, -90_000)]
  outer + inner.reversed() + plate
}

// A square of 4 fits almost anywhere, and one of 500 has to pass over the narrow places.
fn lowest_in(outline: Outline, hole_corners: Size) {
  figure = Figure(outline, holes(hole_corners))
  for size in [4, 500] {
    found = Space.in_figure([Polygon.rectangle(0, 0, size, size)], figure, []).lowest()
    if found?.touches_container != true { fail WrongAnswer { reason: "{size} has no place" } }
  }
}

// Of the holes, which are 8,000 across, only the last is square, and has room for the shape.
fn last_hole() {
  var cutouts = holes(40)
  cutouts[49] = rectangle(36_000, 16_000, 44_000, 24_000)
  edge = rectangle(-60_000, -30_000, 50_000, 30_000)
  shape = [Polygon.rectangle(0, 0, 8000, 8000)]
  found = Space(shape, Polygon(edge), [Figure(edge, cutouts).pieces]).lowest()
  if found?.position != Position(36_000, 16_000) { fail WrongAnswer { reason: "not in the hole" } }
}

fn nest(pieces: [Polygon]) -> List<Placement> {
  sheet = Polygon.rectangle(0, 0, 10_000, 100_000)
  var placements = List<Placement>(), obstacles = List<List<Polygon>>()
  for _ in 0..20 {
    placement = Space(pieces, sheet, obstacles).lowest() else fail WrongAnswer { reason: "no room" }
    obstacles.push(pieces.map(piece => piece.footprint(placement.position)))
    placements.push(placement)
  }

  placements
}

fn gears() {
  drawn = gear()
  teeth = drawn.chunks(4).list()
  hub = Polygon(teeth.flat_map(tooth => [tooth[0], tooth[3]]))
  if nest(Figure(drawn).pieces) != nest(teeth.map(tooth => Polygon(tooth)) + [hub]) {
    fail WrongAnswer { reason: "a gear isn't where it goes when it's cut by hand" }
  }
}

fn timed<E>(name: Str, scene: fn() fails E) fails E {
  start = Clock.monotonic()
  scene()
  Console.print("{name}: {Clock.monotonic() - start}")
}

// Each of these has 2,000 corners, with those of its holes.
fn disc() { lowest_in(circle(0, 0, 10_000_000, 1800), 4) }

fn sieve() { lowest_in(circle(0, 0, 100_000, 50), 39) }

fn main() {
  timed("disc", () => tasks.isolated(limits, f: disc))
  timed("sieve", () => tasks.isolated(limits, f: sieve))
  timed("star", () => tasks.isolated(limits, f: () => lowest_in(star(), 4)))
  timed("comb", () => tasks.isolated(limits, f: () => lowest_in(comb(), 4)))
  timed("spiral", () => tasks.isolated(limits, f: () => lowest_in(spiral(), 4)))
  timed("last hole", () => tasks.isolated(limits, f: last_hole))
  timed("gears, drawn and then cut by hand", () => tasks.isolated(limits, f: gears))
}
