// Runs scenes that are far larger than the tests', and prints how long each takes.

import shapefit { Polygon, Position, Space }
import tasks
import ./kit/outlines { circle }
import ./kit/runner { exit_code, expect_at, expect_same, passes, timed }

// No scene should come near this, even on a slow machine.
const limits = tasks.Limits { cpu: :total(30s) }

// A floor of 100,000 tiles, with one missing at the top. The search has to rule out all the rest.
fn missing_tile() {
  var tiles = List<List<Polygon>>()
  for row in 0..250 {
    for column in 0..400 {
      (x, y) = (column * 10, row * 10)
      if (column, row) != (390, 249) { tiles.push([Polygon.rectangle(x, y, x + 10, y + 10)]) }
    }
  }

  space = Space([Polygon.rectangle(0, 0, 10, 10)], Polygon.rectangle(0, 0, 4000, 2500), tiles)
  timed("missing tile, just lowest", () => expect_at(space.lowest(), Position(3900, 2490)))
  timed("missing tile, just nearest", () => expect_at(space.nearest(0, 0), Position(3900, 2490)))

  // Each of these checks up to five positions, so none of them can afford a search.
  for step in 1..=10_000 {
    snapped = space.snap(Position(3900, 2490), step)
    if 30 % step == 0 {
      expect_at(snapped, Position(3900, 2490))
    } else {
      expect_same(snapped, none)
    }
  }
}

// A shape that covers 400 of the 40,000 pegs wherever it goes, until it's above them all.
fn bed_of_pegs() {
  var pegs = List<List<Polygon>>()
  for x in 0..2000 by 10 {
    for y in 0..2000 by 10 { pegs.push([Polygon([(x, y), (x + 2, y), (x + 1, y + 2)])]) }
  }

  shape = [Polygon.rectangle(0, 0, 200, 100), Polygon.rectangle(0, 100, 100, 300)]
  space = Space(shape, Polygon.rectangle(0, 0, 2000, 3000), pegs)
  expect_at(space.lowest(), Position(0, 1992))
  for x in 1..1800 by 10 { expect_at(space.nearest(x, 1990), Position(x, 1992)) }
}

// A floor plan of 60,000 filled cells, and a shape that covers 10,000 of them until it's above all.
fn filled_cells() {
  var cells = List<List<Polygon>>()
  for x in 0..300 {
    for y in 0..200 { cells.push([Polygon.rectangle(x, y, x + 1, y + 1)]) }
  }

  space = Space([Polygon.rectangle(0, 0, 100, 100)], Polygon.rectangle(0, 0, 300, 400), cells)
  expect_at(space.lowest(), Position(0, 200))
  expect_at(space.snap(Position(1, 200), 60), Position(0, 240))
}

// 3,000 long diagonal slats, whose bounding boxes all overlap, with one missing.
fn slats() {
  var slats = List<List<Polygon>>()
  for x in 0..30_000 by 10 {
    if x != 29_000 { slats.push([slat(x, x + 10)]) }
  }

  expect_at(Space([slat(0, 10)], slat(0, 30_000), slats).lowest(), Position(29_000, 0))
}

fn slat(left: Int, right: Int) -> Polygon {
  Polygon([(left, 0), (right, 0), (right + 90_000, 90_000), (left + 90_000, 90_000)])
}

// A bowl with 10,001 corners, whose rim is 25,000,000 times its size above its base.
fn bowl(size: Int) -> Polygon {
  Polygon(List.filled_by(10_001, at => ((at - 5000) * 5000 * size, (at - 5000).pow(2) * size)))
}

// A bowl can only rest on another of its size by the other's flat rim.
fn bowls() {
  space = Space([bowl(1)], bowl(2), [[bowl(1)]])
  expect_at(space.nearest(0, 0), Position(0, 25_000_000))
}

// A tray of 500 round parts with 2,000 corners each, and one missing at the top.
fn missing_disc() {
  radius = 10_000_000
  (part, pitch) = (Polygon(circle(0, 0, radius, 2000)), 2 * radius)
  var parts = List<List<Polygon>>()
  for row in 0..25 {
    for column in 0..20 {
      at = Position(column * pitch, row * pitch)
      if (column, row) != (15, 24) { parts.push([part.footprint(at)]) }
    }
  }

  tray = Polygon.rectangle(-radius, -radius, 20 * pitch - radius, 25 * pitch - radius)
  expect_at(Space([part], tray, parts).lowest(), Position(15 * pitch, 24 * pitch))
}

fn main() -> u8 {
  exit_code([
    passes("missing tile", limits, missing_tile),
    passes("bed of pegs", limits, bed_of_pegs),
    passes("filled cells", limits, filled_cells),
    passes("slats", limits, slats),
    passes("bowls", limits, bowls),
    passes("missing disc", limits, missing_disc),
  ])
}
