// Compares drawn containers with a model that never cuts them, and drawn parts with the same parts
// cut another way.

import random { Rng }
import shapefit { Placement, Polygon, Position, Space, Verdict }
import /test/kit/outlines { Outline, square }
import ./drawings { Drawing, random_drawing }
import ./drawn_model { contact_with_outside }
import ./model { Line, Scene, Spot, is_lower, is_nearer }
import ./scenes { polygons, random_group, random_spot }

const reach = 8

// The scene's own container is only a box around the drawing.
data Room { drawing: Drawing, scene: Scene }

fn random_room(edit rng: Rng) -> Room {
  tries = rng.below(16)
  drawing = random_drawing(edit rng, reach, tries)
  shape = random_group(edit rng, -1, -1, 2)
  var obstacles = List<List<Outline>>()
  for _ in 0..rng.below(3) {
    (left, bottom) = (rng.below(6), rng.below(6))
    obstacles.push(random_group(edit rng, left, bottom, 2))
  }

  Room { drawing, scene: Scene { shape, container: square(reach), obstacles } }
}

fn Room.space(self) -> Space {
  obstacles = @scene.obstacles.map(obstacle => polygons(obstacle))
  Space.in_figure(polygons(@scene.shape), @drawing.figure(), obstacles)
}

fn Room.verdict(self, spot: Spot) -> Verdict {
  if @scene.margin(spot) < 0 { return :outside_container }
  contacts = @scene.shape.map(piece => contact_with_outside(piece, spot, @drawing))
  if contacts.has(:overlapping) { return :outside_container }
  overlapped = @scene.contacts(spot, :overlapping)
  if not overlapped.is_empty() { return :overlaps(overlapped) }
  :free(Placement {
    position: Position(spot.x, spot.y, spot.scale),
    touched: @scene.contacts(spot, :touching),
    touches_container: contacts.has(:touching),
  })
}

// The shape can rest against each edge of a ring, as if that were an obstacle with no thickness.
fn Room.resting_lines(self) -> List<Line> {
  edges = (@drawing.holes + [@drawing.outline]).map(ring => {
    List<Outline>
      .filled_by(ring.size, at => [ring[at], ring[(at + 1) % ring.size]])
      .filter(edge => edge[0] != edge[1])  // A repeated corner gives no line.
  })

  Scene { ..@scene, obstacles: @scene.obstacles + edges }.resting_lines()
}

fn Room.best(self, take spots: List<Spot>, is_better: fn(Spot, Spot) -> Bool) -> Placement? {
  spots.retain(spot => @scene.margin(spot) >= 0)
  spots.sort_with(is_better)
  for spot in spots {
    if @verdict(spot) is :free(placement) { return placement }
  }

  none
}

test "every verdict in a drawn room is the model's" {
  var touching = 0, clear = 0
  for seed in 0..300 {
    var rng = random.new(seed)
    room = random_room(edit rng)
    (space, scale) = (room.space(), rng.between(1, 3))
    for x in -scale..=(reach + 1) * scale {
      for y in -scale..=(reach + 1) * scale {
        verdict = space.check(Position(x, y, scale))
        expect (seed, x, y, verdict) == (seed, x, y, room.verdict(Spot { x, y, scale }))
        :free(placement) = verdict else continue
        if placement.touches_container { touching += 1 } else { clear += 1 }
      }
    }
  }

  // The rooms have to keep reaching the cases that matter.
  expect touching > 500 and clear > 500
}

test "both searches in a drawn room give the model's answers" {
  var missing = 0, fractions = 0
  for seed in 1000..1400 {
    var rng = random.new(seed)
    room = random_room(edit rng)
    (space, lines) = (room.space(), room.resting_lines())
    lowest = space.lowest()
    expect (seed, lowest) == (seed, room.best(model.intersections(lines), is_lower))

    target = Spot { x: rng.between(-2, reach + 2), y: rng.between(-2, reach + 2), scale: 1 }
    nearest = room.best(model.spots_for(target, lines), (a, b) => is_nearer(a, b, target))
    expect (seed, space.nearest(target.x, target.y)) == (seed, nearest)
    if lowest is none { missing += 1 }
    if lowest is some(placement) and placement.position.denominator > 1 { fractions += 1 }
  }

  expect missing > 40 and fractions > 40
}

test "a snapped position in a drawn room is the model's" {
  var diverted = 0, stuck = 0
  for seed in 4000..4200 {
    var rng = random.new(seed)
    room = random_room(edit rng)
    space = room.space()
    for _ in 0..100 {
      (start, step) = (random_spot(edit rng, 0, reach), rng.between(1, 4))
      snapped = space.snap(Position(start.x, start.y, start.scale), step)
      if room.verdict(start) is not :free(_) {
        expect (seed, snapped) == (seed, none)
        continue
      }

      spots = model.grid_spots_for(start, step)
      expect (seed, snapped) == (seed, room.best(spots, (a, b) => is_nearer(a, b, start)))
      if snapped is none {
        stuck += 1
      } else if snapped?.position != Position(spots[0].x, spots[0].y) {
        diverted += 1
      }
    }
  }

  // The nearest grid position has to be blocked often, and sometimes all of them.
  expect diverted > 100 and stuck > 100
}

test "a figure fits itself in just one place, even at the largest coordinates" {
  for seed in 2000..2200 {
    var rng = random.new(seed)
    drawing = random_drawing(edit rng, 10, 30)
    figure = drawing.mapped(((x, y)) => ((x - 5) * 200_000_000, (y - 5) * 199_999_999)).figure()
    space = Space.in_figure(figure.pieces, figure, [])
    home = Placement { position: Position(0, 0), touched: [], touches_container: true }
    expect space.lowest() == home and space.nearest(2_000_000_000, 2_000_000_000) == home
  }
}

// Cuts a drawing along other lines, by turning it over first, and then making fans of triangles.
fn triangles(drawing: Drawing) -> List<Polygon> {
  var found = List<Polygon>()
  for piece in drawing.mapped(((x, y)) => (y, x)).figure().pieces {
    corners = piece.corners.map(corner => (Int(corner.y), Int(corner.x)))
    for at in 2..corners.size {
      found.push(Polygon([corners[0], corners[at - 1], corners[at]]))
    }
  }

  found
}

fn space_beside(shape: [Polygon], room: Drawing, earlier: [Polygon], at: Position) -> Space {
  Space.in_figure(shape, room.figure(), [earlier.map(piece => piece.footprint(at))])
}

test "where the parts were cut never shows in a verdict or a placement" {
  for seed in 3000..3200 {
    var rng = random.new(seed)
    (shape, earlier) = (random_drawing(edit rng, 3, 10), random_drawing(edit rng, 9, 20))
    room = random_drawing(edit rng, 14, 4)
    at = Position(rng.below(7), rng.below(7), rng.between(1, 3))
    one = space_beside(shape.figure().pieces, room, earlier.figure().pieces, at)
    other = space_beside(triangles(shape), room, triangles(earlier), at)
    expect (seed, one.lowest(), one.nearest(4, 4)) == (seed, other.lowest(), other.nearest(4, 4))
    for x in 0..=24 {
      for y in 0..=24 {
        expect (seed, one.check(Position(x, y, 2))) == (seed, other.check(Position(x, y, 2)))
      }
    }
  }
}
