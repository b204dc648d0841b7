// Random scenes. On a small grid, exact fits, shared edges and ties are common. Over the whole
// range of coordinates, the denominators are largest.

import random { Rng }
import shapefit { Polygon, Space, max_coordinate }
import /test/kit/outlines { Outline, rectangle }
import ./model { Scene, Spot }

pub fn random_scene(edit rng: Rng) -> Scene {
  container = if rng.chance(0.5) {
    rectangle(-3, -3, rng.between(3, 8) - 3, rng.between(3, 8) - 3)
  } else {
    random_hull(edit rng, -5, -5, 10, 9)
  }

  // The shape's own (0, 0) needn't be in it.
  (x, y) = (rng.between(-4, 4), rng.between(-4, 4))
  shape = random_group(edit rng, x, y, 3)
  var obstacles = List<List<Outline>>()
  for _ in 0..rng.below(7) {
    (left, bottom) = (rng.between(-6, 3), rng.between(-6, 3))
    obstacles.push(random_group(edit rng, left, bottom, 4))
  }

  Scene { shape, container, obstacles }
}

pub fn random_spot(edit rng: Rng, low: Int, high: Int) -> Spot {
  scale = rng.between(1, 6)
  Spot {
    x: rng.between(low * scale, high * scale),
    y: rng.between(low * scale, high * scale),
    scale,
  }
}

pub fn space_of(scene: Scene) -> Space {
  var obstacles = List<List<Polygon>>()
  for obstacle in scene.obstacles { obstacles.push(polygons(obstacle)) }
  Space(polygons(scene.shape), Polygon(scene.container), obstacles)
}

// Every corner is drawn by itself, so no two edges have anything in common.
pub fn wide_scene(edit rng: Rng) -> Scene {
  container = random_hull(edit rng, -max_coordinate, -max_coordinate, 2 * max_coordinate, 8)
  shape = wide_group(edit rng, max_coordinate / 2)
  var obstacles = List<List<Outline>>()
  for _ in 0..rng.below(4) { obstacles.push(wide_group(edit rng, 2 * max_coordinate)) }
  Scene { shape, container, obstacles }
}

fn wide_group(edit rng: Rng, max_reach: Int) -> List<Outline> {
  reach = rng.between(max_reach / 2, max_reach)
  left = rng.between(-max_coordinate, max_coordinate - reach)
  bottom = rng.between(-max_coordinate, max_coordinate - reach)
  var group = List<Outline>()
  for _ in 0..rng.between(1, 2) { group.push(random_hull(edit rng, left, bottom, reach, 4)) }
  group
}

// Stretches and slants a small scene by four unrelated factors, which keeps its exact fits. Then it
// moves each obstacle by up to `nudge`, which opens or closes them by a hair.
pub fn slanted(edit rng: Rng, scene: Scene, nudge: Int) -> Scene {
  (a, d) = (rng.between(62_000_000, 70_000_000), rng.between(62_000_000, 70_000_000))
  (b, c) = (rng.between(-54_000_000, 54_000_000), rng.between(-54_000_000, 54_000_000))
  var large = mapped(scene, ((x, y)) => (a * x + b * y, c * x + d * y))
  for edit obstacle in large.obstacles {
    (right, up) = (rng.between(-nudge, nudge), rng.between(-nudge, nudge))
    obstacle = obstacle.map(barrier => barrier.map(((x, y)) => (x + right, y + up)))
  }

  large
}

pub fn enlarged(scene: Scene, factor: Int) -> Scene {
  mapped(scene, ((x, y)) => (x * factor, y * factor))
}

fn mapped(scene: Scene, move: fn((Int, Int)) -> (Int, Int)) -> Scene {
  Scene {
    shape: scene.shape.map(piece => piece.map(move)),
    container: scene.container.map(move),
    obstacles: scene.obstacles.map(obstacle => obstacle.map(barrier => barrier.map(move))),
  }
}

pub fn polygons(outlines: [Outline]) -> List<Polygon> { outlines.map(outline => Polygon(outline)) }

pub fn random_group(edit rng: Rng, left: Int, bottom: Int, reach: Int) -> List<Outline> {
  var group = List<Outline>()
  for _ in 0..rng.between(1, 2) {
    (x, y) = (left + rng.below(2), bottom + rng.below(2))
    if rng.chance(0.4) {
      group.push(rectangle(x, y, x + rng.between(1, reach), y + rng.between(1, reach)))
    } else {
      count = rng.between(3, 5)
      group.push(random_hull(edit rng, x, y, reach, count))
    }
  }

  group
}

// Wraps a string around some random points in a square.
fn random_hull(edit rng: Rng, left: Int, bottom: Int, reach: Int, count: Int) -> Outline {
  loop {
    var points = Outline()
    for _ in 0..count {
      points.push_unique((left + rng.between(0, reach), bottom + rng.between(0, reach)))
    }

    points.sort()
    var hull: Outline = [points[0]]
    while points.first_where(to => is_hull_edge(points, hull[hull.size - 1], to)) is some(next) {
      if next == hull[0] { break }
      hull.push(next)
    }

    if hull.size >= 3 { return hull }
  }
}

// Whether every point is to the left of the segment, or on it.
fn is_hull_edge(points: Outline, from: (Int, Int), to: (Int, Int)) -> Bool {
  from != to and points.all(point => {
    side = (to.0 - from.0) * (point.1 - from.1) - (to.1 - from.1) * (point.0 - from.0)
    side > 0 or (side == 0 and min(from, to) <= point <= max(from, to))
  })
}
