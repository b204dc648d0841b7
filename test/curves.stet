// Draws scenes in which the shape and the obstacles are both rich in detail. Each has a few
// thousand corners on one side or the other, and many millions of pairs of them, so it only keeps
// within the limits if neither time nor memory goes by the pairs.

import random { Rng }
import shapefit { Figure, Placement, Polygon, Space }
import tasks
import ./kit/outlines { Outline, circle, rectangle, turned }
import ./kit/runner { exit_code, expect_room, footprints, passes }

// No scene should come near these, even on a slow machine.
const limits = tasks.Limits { cpu: :total(5s), memory: 64 << 20 }

const unit = 100_000

// A square around (0, 0), each of whose sides is straight, or has a round bite or a round tab.
fn bitten_square(edit rng: Rng) -> Outline {
  var outline = Outline()
  for side in 0..4 {
    (half, bend) = (rng.between(16, 48), rng.between(-1, 1))
    arc = circle(0, 0, rng.between(unit, 2 * unit), 2 * half)[..=half].reversed()
    bottom = [(-5 * unit, -5 * unit)] + arc.map(((x, y)) => (x, bend * y - 5 * unit))
    outline.append(bottom.map(point => turned(point, F64(side) / 4.0)))
  }

  outline
}

// A square or round plate with one large round hole or up to 25 small ones, at any angle.
fn random_part(edit rng: Rng) -> Figure {
  outline = if rng.chance(0.6) {
    bitten_square(edit rng)
  } else {
    circle(0, 0, 5 * unit, rng.between(32, 128))
  }

  var holes = List<Outline>()
  across = rng.between(1, 5)
  half_pitch = 3 * unit / across
  for x in half_pitch - 3 * unit..3 * unit by 2 * half_pitch {
    for y in half_pitch - 3 * unit..3 * unit by 2 * half_pitch {
      radius = rng.between(half_pitch / 4, half_pitch * 9 / 10)
      holes.push(circle(x, y, radius, rng.between(16, 16 + 96 / across)))
    }
  }

  turns = if rng.chance(0.5) { 0.0 } else { rng.float() }
  rings = ([outline] + holes).map(ring => ring.map(point => turned(point, turns)))
  Figure(rings[0], rings[1..])
}

fn search(edit rng: Rng, space: Space) -> Placement {
  found = if rng.chance(0.5) {
    space.lowest()
  } else {
    space.nearest(rng.between(0, 20 * unit), rng.between(0, 20 * unit))
  }

  expect_room(found)
}

// Nests parts of two kinds, on a sheet that may have a round hole of its own.
fn two_kinds_of_part(edit rng: Rng) {
  kinds = [random_part(edit rng), random_part(edit rng)]
  cutouts = List.filled(rng.below(2), circle(20 * unit, 12 * unit, rng.between(1, 8) * unit, 128))
  sheet = Figure(rectangle(0, 0, 50 * unit, 100 * unit), cutouts)
  var obstacles = List<List<Polygon>>()
  for _ in 0..8 {
    pieces = kinds[rng.below(2)].pieces
    placement = search(edit rng, Space.in_figure(pieces, sheet, obstacles))
    obstacles.push(footprints(pieces, placement.position))
  }
}

// Places a disc or a part above 20,000 small squares or triangles, which may have gaps between
// them.
fn cover_cells(edit rng: Rng) {
  (pitch, corners) = (unit / 5, rng.between(3, 4))
  size = if rng.chance(0.5) { pitch } else { rng.between(pitch / 2, pitch) }
  var cells = List<List<Polygon>>()
  for x in 0..40 * unit by pitch {
    for y in 0..20 * unit by pitch {
      cells.push([Polygon(rectangle(x, y, x + size, y + size)[..corners])])
    }
  }

  shape: List<Polygon> = if rng.chance(0.5) {
    [Polygon(circle(0, 0, 5 * unit, rng.between(128, 512)))]
  } else {
    random_part(edit rng).pieces
  }

  _ = search(edit rng, Space(shape, Polygon.rectangle(0, 0, 40 * unit, 50 * unit), cells))
}

fn run_scene(seed: Int) {
  var rng = random.new(seed)
  if seed % 2 == 0 { two_kinds_of_part(edit rng) } else { cover_cells(edit rng) }
}

fn main() -> u8 {
  exit_code(List.filled_by(24, seed => passes("scene {seed}", limits, () => run_scene(seed))))
}
