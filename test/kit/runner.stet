// How a script runs its scenes. It runs them all, and then fails if any did.

import shapefit { Placement, Polygon, Position, Space }
import tasks

pub data WrongAnswer { found: Text, expected: Text }

// Runs a scene within some limits, and prints how long it took or why it failed.
pub fn passes<E: Copy + Shown>(
  name: Str,
  limits: tasks.Limits,
  scene: concurrent fn() fails E,
) -> Bool {
  timed(name, () => tasks.isolated(limits, f: scene)) catch e {
    Console.print("{name} failed: {e}")
    return false
  }

  true
}

pub fn timed<E>(name: Str, work: fn() fails E) fails E {
  start = Clock.monotonic()
  work()
  Console.print("{name}: {Clock.monotonic() - start}")
}

pub fn exit_code(results: [Bool]) -> u8 {
  if results.has(false) { 1 } else { 0 }
}

pub fn expect_room(found: Placement?) -> Placement {
  found else fail WrongAnswer { found: "nothing", expected: "a place" }
}

pub fn expect_at(found: Placement?, expected: Position) {
  if found?.position != expected {
    fail WrongAnswer { found: describe(found), expected: "{expected}" }
  }
}

pub fn expect_same(found: Placement?, expected: Placement?) {
  if found != expected {
    fail WrongAnswer { found: describe(found), expected: describe(expected) }
  }
}

fn describe(placement: Placement?) -> Text {
  found = placement else return "nothing"
  "{found}"
}

// Puts so many copies of a part on a sheet, each as low as it will go. They all have to fit.
pub fn nest(pieces: [Polygon], sheet: Polygon, count: Size) -> List<Placement> {
  var placements = List<Placement>(), obstacles = List<List<Polygon>>()
  for _ in 0..count {
    placement = expect_room(Space(pieces, sheet, obstacles).lowest())
    obstacles.push(footprints(pieces, placement.position))
    placements.push(placement)
  }

  placements
}

pub fn footprints(pieces: [Polygon], at: Position) -> List<Polygon> {
  pieces.map(piece => piece.footprint(at))
}

// Both parts should go to the same places, and touch the same things there.
pub fn expect_nested_alike(part: [Polygon], other: [Polygon], sheet: Polygon, count: Size) {
  expected = nest(other, sheet, count)
  for index, placement in nest(part, sheet, count) { expect_same(placement, expected[index]) }
}
