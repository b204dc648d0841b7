// The model's searches in big integers, so that they work at any coordinates. To make up the time,
// this tells how two polygons meet by looking for an edge that separates them.

import big { Integer }
import shapefit { Placement, Position }
import /test/kit/outlines { Outline }
import ./model { Line, Scene, resting_against, resting_within }

// The point (x / scale, y / scale), where scale is positive.
data Spot { x: Integer, y: Integer, scale: Integer }

fn wide(number: i128) -> Integer { Integer.from_i128(number) }

fn height(line: Line, spot: Spot) -> Integer {
  spot.x.mul_int(line.a).add(spot.y.mul_int(line.b)).add(spot.scale.mul_int(line.c))
}

fn intersections(lines: [Line]) -> List<Spot> {
  var spots = List<Spot>()
  for at, p in lines {
    for q in lines[..at] {
      scale = i128(p.a) * q.b - i128(p.b) * q.a
      if scale == 0 { continue }
      (x, y) = (i128(p.b) * q.c - i128(p.c) * q.b, i128(p.c) * q.a - i128(p.a) * q.c)
      sign = if scale > 0 { 1 } else { -1 }
      spots.push(Spot { x: wide(x * sign), y: wide(y * sign), scale: wide(scale * sign) })
    }
  }

  spots
}

// Returns 1 if the two polygons are apart, 0 if they touch and -1 if they overlap.
fn gap(piece: Outline, at: Spot, barrier: Outline) -> Int {
  resting_against(piece, barrier).map(line => height(line, at).sign()).max()
    else panic("it has edges")
}

fn container_lines(scene: Scene) -> List<Line> {
  scene.shape.flat_map(piece => resting_within(piece, scene.container))
}

fn first_free(scene: Scene, take spots: List<Spot>, order: fn(Spot, Spot) -> Int) -> Placement? {
  limits = container_lines(scene)
  spots.retain(spot => limits.all(line => height(line, spot).sign() >= 0))
  spots.sort_with((a, b) => order(a, b) < 0)
  barriers = scene.obstacles.flat_map(obstacle => obstacle)
  at = try spots.first_where(spot => {
    barriers.all(barrier => scene.shape.all(piece => gap(piece, spot, barrier) >= 0))
  })

  var touched = List<Size>()
  for index, obstacle in scene.obstacles {
    if obstacle.any(barrier => scene.shape.any(piece => gap(piece, at, barrier) == 0)) {
      touched.push(index)
    }
  }

  touches_container = limits.any(line => height(line, at).is_zero())
  Placement { position: position_of(at), touched, touches_container }
}

fn position_of(spot: Spot) -> Position {
  [x, y, scale] = [spot.x, spot.y, spot.scale].map(n => n.to_i128() else panic("it fits")) else {
    panic("there are three")
  }

  Position(x, y, Int(scale))
}

fn by_height(a: Spot, b: Spot) -> Int {
  by_y = a.y.mul(b.scale).compare(b.y.mul(a.scale))
  if by_y != 0 { by_y } else { a.x.mul(b.scale).compare(b.x.mul(a.scale)) }
}

// Returns the square of a's distance, times the squares of both scales.
fn distance(a: Spot, target: Spot, b: Spot) -> Integer {
  (x, y) = (a.x.sub(target.x.mul(a.scale)), a.y.sub(target.y.mul(a.scale)))
  x.pow(2).add(y.pow(2)).mul(b.scale.pow(2))
}

pub fn lowest(scene: Scene) -> Placement? {
  first_free(scene, intersections(scene.resting_lines()), by_height)
}

pub fn nearest(scene: Scene, x: Int, y: Int) -> Placement? {
  target = Spot { x: wide(x), y: wide(y), scale: wide(1) }
  lines = scene.resting_lines()
  var spots = intersections(lines)
  spots.push(target)
  for line in lines {
    (scale, above) = (wide(line.a * line.a + line.b * line.b), height(line, target))
    spots.push(Spot {
      x: scale.mul_int(x).sub(above.mul_int(line.a)),
      y: scale.mul_int(y).sub(above.mul_int(line.b)),
      scale,
    })
  }

  first_free(scene, spots, (a, b) => {
    by_distance = distance(a, target, b).compare(distance(b, target, a))
    if by_distance != 0 { by_distance } else { by_height(a, b) }
  })
}
