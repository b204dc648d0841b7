// Places parts with round holes and edges, within limits on time and memory, and prints how long
// each scene takes.

import shapefit { Figure, Polygon, Position, Space }
import tasks
import ./kit/outlines { Outline, circle, rectangle }
import ./kit/runner { exit_code, expect_nested_alike, expect_same, footprints, nest, passes }
import ./kit/shorthand { box, placed, sheet }

// No scene should come near these, even on a slow machine.
const limits = tasks.Limits { cpu: :total(20s), memory: 200 << 20 }

fn pin(x: Int, y: Int, radius: Int = 500) -> List<Polygon> { [Polygon(circle(x, y, radius, 32))] }

fn plate_with_holes(centers: [(Int, Int)]) -> List<Polygon> {
  Figure(rectangle(0, 0, 20_000, 10_000), centers.map(((x, y)) => circle(x, y, 500, 32))).pieces
}

fn sieve() -> List<Polygon> {
  plate_with_holes(List.filled_by(50, at => (1000 + at % 10 * 2000, 1000 + at / 10 * 2000)))
}

// A half circle in the plate's top edge, from right to left.
fn bite() -> Outline {
  circle(10_000, 0, 5000, 180)[..=90].map(((x, y)) => (x, 10_000 - y))
}

// The plate with a bite, whose bottom edge goes by way of some more corners.
fn bitten_plate(bottom: Outline) -> List<Polygon> {
  Figure([(0, 10_000), (0, 0)] + bottom + [(20_000, 0), (20_000, 10_000)] + bite()).pieces
}

// Each plate touches the earlier ones beside it and below it, even if only at a corner.
fn four_rows_of_five(plate: [Polygon]) {
  for index, placement in nest(plate, sheet(100_000, 100_000), 20) {
    (column, row) = (index % 5, index / 5)
    touched = List
      .filled_by(index, earlier => Size(earlier))
      .filter(earlier => (earlier % 5 - column).abs() <= 1 and earlier / 5 >= row - 1)
    is_at_edge = row == 0 or column is 0 | 4
    expect_same(placement, placed(Position(20_000 * column, 10_000 * row), touched, is_at_edge))
  }
}

const bolt_centers = [(2000, 2000), (18_000, 2000), (2000, 8000), (18_000, 8000)]

fn bolt_holes() { four_rows_of_five(plate_with_holes(bolt_centers)) }

// Each pin goes to the next hole, and a fifth fits nowhere.
fn pins_in_bolt_holes() {
  var obstacles: List<List<Polygon>> = [plate_with_holes(bolt_centers)]
  for (x, y) in bolt_centers {
    found = Space(pin(0, 0), sheet(20_000, 10_000), obstacles).lowest()
    expect_same(found, placed(Position(x, y), [0], false))
    obstacles.push(footprints(pin(0, 0), Position(x, y)))
  }

  expect_same(Space(pin(0, 0), sheet(20_000, 10_000), obstacles).lowest(), none)
}

// No washer fits in another's hole, so they go where plain discs do.
fn washers() {
  rim = circle(0, 0, 10_000, 64)
  washer = Figure(rim, [circle(0, 0, 5000, 64)])
  expect_nested_alike(washer.pieces, [Polygon(rim)], sheet(100_000, 100_000), 20)
}

fn pin_in_a_hole() {
  (plate, obstacles) = (sheet(20_000, 10_000), [sieve()])
  space = Space(pin(0, 0), plate, obstacles)
  expect_same(space.lowest(), placed(Position(1000, 1000), [0], false))
  expect_same(space.nearest(18_500, 8500), placed(Position(19_000, 9000), [0], false))
  expect_same(Space(pin(0, 0, 501), plate, obstacles).lowest(), none)
}

fn sieve_over_a_pin() {
  space = Space(sieve(), sheet(20_000, 100_000), [pin(3000, 3500)])
  expect_same(space.lowest(), placed(Position(0, 500), [0]))
}

fn tab_in_a_bite() {
  plate = bitten_plate(bite().reversed().map(((x, y)) => (x, y - 10_000)))
  placements = nest(plate, Polygon.rectangle(0, -5000, 20_000, 100_000), 3)
  expect_same(placements[0], placed(Position(0, 0), []))
  expect_same(placements[1], placed(Position(0, 10_000), [0]))
  expect_same(placements[2], placed(Position(0, 20_000), [1]))
}

// The lower left corners of 60,000 squares of 1,000.
fn cells() -> List<(Int, Int)> {
  List.filled_by(60_000, at => (at / 200 * 1000, at % 200 * 1000))
}

// The disc should go to (x, y), and touch just the cells that have one of the contacts as a corner.
fn expect_disc_at(
  filled: [(Int, Int)],
  x: Int,
  y: Int,
  contacts: [(Int, Int)],
  touches_container: Bool,
) {
  touched = List.filled_by(filled.size, at => Size(at)).filter(at => contacts.any(contact => {
    contact.0 - filled[at].0 is 0 | 1000 and contact.1 - filled[at].1 is 0 | 1000
  }))

  squares = filled.map(((left, bottom)) => box(left, bottom, left + 1000, bottom + 1000))
  disc = [Polygon(circle(0, 0, 50_000, 360))]
  found = Space(disc, sheet(300_000, 400_000), squares).lowest()
  expect_same(found, placed(Position(x, y), touched, touches_container))
}

fn disc_on_cells() {
  expect_disc_at(cells(), 50_000, 250_000, [(50_000, 200_000)], true)
}

fn disc_in_a_pocket() {
  filled = cells().filter(((x, y)) => not (100_000 <= x < 200_000 and 50_000 <= y < 150_000))
  contacts = [(150_000, 50_000), (200_000, 100_000), (150_000, 150_000), (100_000, 100_000)]
  expect_disc_at(filled, 150_000, 100_000, contacts, false)
}

fn main() -> u8 {
  exit_code([
    passes("sieves", limits, () => four_rows_of_five(sieve())),
    passes("bites", limits, () => four_rows_of_five(bitten_plate([]))),
    passes("bolt holes", limits, bolt_holes),
    passes("pins in the bolt holes", limits, pins_in_bolt_holes),
    passes("washers", limits, washers),
    passes("a pin in a hole", limits, pin_in_a_hole),
    passes("a sieve over a pin", limits, sieve_over_a_pin),
    passes("a tab in a bite", limits, tab_in_a_bite),
    passes("a disc on cells", limits, disc_on_cells),
    passes("a disc in a pocket", limits, disc_in_a_pocket),
  ])
}
