// Random scenes on a small grid, where exact fits, shared edges and ties are common.

import random { Rng }
import shapefit { Polygon, Space }
import ./model { Outline, Scene }

pub fn random_scene(edit rng: Rng) -> Scene {
  container = if rng.chance(0.5) {
    rectangle(-3, -3, rng.between(3, 8), rng.between(3, 8))
  } else {
    random_hull(edit rng, -5, -5, 10, 9)
  }

  // The shape's own (0, 0) needn't be in it.
  (x, y) = (rng.between(-4, 4), rng.between(-4, 4))
  shape = random_group(edit rng, x, y, 3)
  var obstacles = List<List<Outline>>()
  for _ in 0..rng.below(7) {
    (left, bottom) = (rng.between(-6, 3), rng.between(-6, 3))
    obstacles.push(random_group(edit rng, left, bottom, 4))
  }

  Scene { shape, container, obstacles }
}

pub fn space_of(scene: Scene) -> Space {
  var obstacles = List<List<Polygon>>()
  for obstacle in scene.obstacles { obstacles.push(polygons(obstacle)) }
  Space(polygons(scene.shape), Polygon(scene.container), obstacles)
}

pub fn enlarged(scene: Scene, factor: Int) -> Scene {
  Scene {
    shape: scene.shape.map(piece => times(piece, factor)),
    container: times(scene.container, factor),
    obstacles: scene.obstacles.map(obstacle => obstacle.map(part => times(part, factor))),
  }
}

fn times(outline: Outline, factor: Int) -> Outline {
  outline.map(((x, y)) => (x * factor, y * factor))
}

fn polygons(outlines: [Outline]) -> List<Polygon> { outlines.map(outline => Polygon(outline)) }

fn random_group(edit rng: Rng, left: Int, bottom: Int, reach: Int) -> List<Outline> {
  var group = List<Outline>()
  for _ in 0..rng.between(1, 2) {
    (x, y) = (left + rng.below(2), bottom + rng.below(2))
    if rng.chance(0.4) {
      group.push(rectangle(x, y, rng.between(1, reach), rng.between(1, reach)))
    } else {
      count = rng.between(3, 5)
      group.push(random_hull(edit rng, x, y, reach, count))
    }
  }

  group
}

fn rectangle(x: Int, y: Int, width: Int, height: Int) -> Outline {
  [(x, y), (x + width, y), (x + width, y + height), (x, y + height)]
}

// Wraps a string around some random points in a square.
fn random_hull(edit rng: Rng, left: Int, bottom: Int, reach: Int, count: Int) -> Outline {
  loop {
    var points = Outline()
    for _ in 0..count {
      points.push_unique((left + rng.between(0, reach), bottom + rng.between(0, reach)))
    }

    points.sort()
    var hull: Outline = [points[0]]
    while points.first_where(to => is_hull_edge(points, hull[hull.size - 1], to)) is some(next) {
      if next == hull[0] { break }
      hull.push(next)
    }

    if hull.size >= 3 { return hull }
  }
}

// Whether every point is to the left of the segment, or on it.
fn is_hull_edge(points: Outline, from: (Int, Int), to: (Int, Int)) -> Bool {
  from != to and points.all(point => {
    side = (to.0 - from.0) * (point.1 - from.1) - (to.1 - from.1) * (point.0 - from.0)
    side > 0 or (side == 0 and min(from, to) <= point <= max(from, to))
  })
}
