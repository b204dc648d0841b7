// Makes large figures and searches in them, nests gears, and prints how long each scene takes.

import math { tau }
import shapefit { Figure, Placement, Polygon, Position, Space }
import tasks

// Each scene should take a few seconds at most, and this allows for a slow machine.
const limits = tasks.Limits { cpu: :total(15s) }

type Loop = List<(Int, Int)>

data WrongAnswer { reason: Text }

fn polar(turns: F64, radius: Int) -> (Int, Int) {
  (rounded(F64(radius) * (tau * turns).cos()), rounded(F64(radius) * (tau * turns).sin()))
}

fn rounded(number: F64) -> Int { number.round().to_int() else panic("it's finite") }

fn wheel(corners: Size, radius: fn(Int) -> Int) -> Loop {
  List.filled_by(corners, at => polar(F64(at) / F64(corners), radius(at)))
}

// 50 round holes, within 70,000 of (0, 0).
fn holes(corners: Size) -> List<Loop> {
  List.filled_by(50, at => {
    (right, up) = ((at % 10 - 5) * 10_000, (at / 10 - 2) * 10_000)
    wheel(corners, _ => 4000).map(((x, y)) => (x + right, y + up))
  })
}

// A bar with 899 long teeth that hang down at a slant, so that their bounding boxes all overlap.
fn comb() -> Loop {
  teeth = List.filled_by(1798, at => {
    x = at * 100 - 90_000
    if at % 2 == 0 { (x, -50_000) } else { (x - 950_000, -1_000_000) }
  })

  teeth + [(1_140_000, 50_000), (-90_000, 50_000)]
}

// A plate with a ribbon that winds out around it nine times.
fn spiral() -> Loop {
  inner = List.filled_by(898, at => polar(F64(at) / 100.0, 200_000 + 1000 * at))
  outer = List.filled_by(898, at => polar(F64(at) / 100.0, 250_000 + 1000 * at))
  plate: Loop = [(90_000, 90_000), (-90_000, 90_000), (-90_000, -90_000), (90_000, -90_000)]
  outer + inner.reversed() + plate
}

// A square of 4 fits almost anywhere, and one of 500 has to pass over the narrow places.
fn lowest_in(outline: Loop, hole_corners: Size) {
  figure = Figure(outline, holes(hole_corners))
  for size in [4, 500] {
    found = Space.in_figure([Polygon.rectangle(0, 0, size, size)], figure, []).lowest()
    if found?.touches_container != true { fail WrongAnswer { reason: "{size} has no place" } }
  }
}

// Of the holes, which are 8,000 across, only the last is square, and has room for the shape.
fn last_hole() {
  var cutouts = holes(40)
  cutouts[49] = [(36_000, 16_000), (44_000, 16_000), (44_000, 24_000), (36_000, 24_000)]
  edge: Loop = [(-60_000, -30_000), (50_000, -30_000), (50_000, 30_000), (-60_000, 30_000)]
  shape = [Polygon.rectangle(0, 0, 8000, 8000)]
  found = Space(shape, Polygon(edge), [Figure(edge, cutouts).pieces]).lowest()
  if found?.position != Position(36_000, 16_000) { fail WrongAnswer { reason: "not in the hole" } }
}

fn nest(pieces: [Polygon]) -> List<Placement> {
  sheet = Polygon.rectangle(0, 0, 10_000, 100_000)
  var placements = List<Placement>(), obstacles = List<List<Polygon>>()
  for _ in 0..20 {
    placement = Space(pieces, sheet, obstacles).lowest() else fail WrongAnswer { reason: "no room" }
    obstacles.push(pieces.map(piece => piece.footprint(placement.position)))
    placements.push(placement)
  }

  placements
}

fn gears() {
  gear = wheel(64, at => if at % 4 is 1 | 2 { 1000 } else { 850 })
  teeth = gear.chunks(4).list()
  hub = Polygon(teeth.flat_map(tooth => [tooth[0], tooth[3]]))
  if nest(Figure(gear).pieces) != nest(teeth.map(tooth => Polygon(tooth)) + [hub]) {
    fail WrongAnswer { reason: "a gear isn't where it goes when it's cut by hand" }
  }
}

fn timed<E>(name: Str, scene: fn() fails E) fails E {
  start = Clock.monotonic()
  scene()
  Console.print("{name}: {Clock.monotonic() - start}")
}

// Each of these has 2,000 corners, with those of its holes.
fn disc() { lowest_in(wheel(1800, _ => 10_000_000), 4) }

fn sieve() { lowest_in(wheel(50, _ => 100_000), 39) }

fn star() {
  lowest_in(wheel(1800, at => if at % 2 == 0 { 1_000_000 } else { 80_000 }), 4)
}

fn main() {
  timed("disc", () => tasks.isolated(limits, f: disc))
  timed("sieve", () => tasks.isolated(limits, f: sieve))
  timed("star", () => tasks.isolated(limits, f: star))
  timed("comb", () => tasks.isolated(limits, f: () => lowest_in(comb(), 4)))
  timed("spiral", () => tasks.isolated(limits, f: () => lowest_in(spiral(), 4)))
  timed("last hole", () => tasks.isolated(limits, f: last_hole))
  timed("gears, drawn and then cut by hand", () => tasks.isolated(limits, f: gears))
}
