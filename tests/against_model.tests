import random
import shapefit { Placement, Position, Verdict }
import ./model { Scene, Spot, is_lower, is_nearer }
import ./scenes { enlarged, random_scene, random_spot, space_of }

fn position_of(spot: Spot) -> Position { Position(spot.x, spot.y, spot.scale) }

fn expected_verdict(scene: Scene, spot: Spot) -> Verdict {
  margin = scene.margin(spot)
  if margin < 0 { return :outside_container }
  overlapped = scene.contacts(spot, :overlapping)
  if not overlapped.is_empty() { return :overlaps(overlapped) }
  touched = scene.contacts(spot, :touching)
  :free(Placement { position: position_of(spot), touched, touches_container: margin == 0 })
}

test "every verdict is the model's" {
  var touching = 0, overlapping = 0
  for seed in 0..200 {
    var rng = random.new(seed)
    scene = random_scene(edit rng)
    space = space_of(scene)
    scale = rng.between(1, 3)
    for x in -9 * scale..=9 * scale {
      for y in -9 * scale..=9 * scale {
        spot = Spot { x, y, scale }
        verdict = space.check(position_of(spot))
        expect (seed, spot, verdict) == (seed, spot, expected_verdict(scene, spot))
        if verdict is :free(placement) and not placement.touched.is_empty() { touching += 1 }
        if verdict is :overlaps(_) { overlapping += 1 }
      }
    }
  }

  // The scenes have to keep reaching the cases that matter.
  expect touching > 500 and overlapping > 500
}

fn expect_placement(seed: Int, scene: Scene, found: Placement?, expected: Spot?) {
  verdict = found.map(placement => Verdict.free(placement))
  expect (seed, verdict) == (seed, expected.map(spot => expected_verdict(scene, spot)))
}

test "the lowest position is the model's" {
  var missing = 0, fractions = 0
  for seed in 0..1000 {
    var rng = random.new(seed)
    scene = random_scene(edit rng)
    found = space_of(scene).lowest()
    expect_placement(seed, scene, found, scene.lowest())
    if found is none { missing += 1 }
    if found is some(placement) and placement.position.denominator > 1 { fractions += 1 }
  }

  expect missing > 100 and fractions > 100
}

test "the nearest position is the model's" {
  for seed in 1000..2000 {
    var rng = random.new(seed)
    scene = random_scene(edit rng)
    space = space_of(scene)
    for reach in [3, 9] {
      (x, y) = (rng.between(-reach, reach), rng.between(-reach, reach))
      expect_placement(seed, scene, space.nearest(x, y), scene.nearest(Spot { x, y, scale: 1 }))
    }
  }
}

test "a snapped position is the model's, and stays put when it's snapped again" {
  var diverted = 0, stuck = 0
  for seed in 4000..4600 {
    var rng = random.new(seed)
    scene = random_scene(edit rng)
    space = space_of(scene)
    for _ in 0..200 {
      (start, step) = (random_spot(edit rng, -9, 9), rng.between(1, 4))
      snapped = space.snap(position_of(start), step)
      if not scene.is_free(start) {
        expect (seed, snapped) == (seed, none)
        continue
      }

      spots = model.grid_spots_for(start, step)
      expect_placement(seed, scene, snapped, spots.first_where(spot => scene.is_free(spot)))
      if snapped is some(placement) {
        expect space.snap(placement.position, step) == snapped
        if placement.position != position_of(spots[0]) { diverted += 1 }
      } else {
        stuck += 1
      }
    }
  }

  // The nearest grid position has to be blocked often, and sometimes all of them.
  expect diverted > 200 and stuck > 200
}

fn spot_of(placement: Placement) -> Spot {
  at = placement.position
  Spot { x: Int(at.x_numerator), y: Int(at.y_numerator), scale: at.denominator }
}

// Unlike the model's searches, this assumes nothing about where the best position can be.
test "no free position on a fine grid beats a search's answer" {
  for seed in 2000..2100 {
    var rng = random.new(seed)
    scene = random_scene(edit rng)
    space = space_of(scene)
    target = Spot { x: rng.between(-5, 5), y: rng.between(-5, 5), scale: 1 }
    lowest = space.lowest().map(spot_of)
    nearest = space.nearest(target.x, target.y).map(spot_of)
    for x in -72..=72 {
      for y in -72..=72 {
        spot = Spot { x, y, scale: 6 }
        if not space.is_free(position_of(spot)) { continue }
        expect lowest is some(best) and not is_lower(spot, best)
        expect nearest is some(best) and not is_nearer(spot, best, target)
      }
    }
  }
}

fn enlarged_placement(placement: Placement, factor: Int) -> Placement {
  spot = spot_of(placement)
  Placement { ..placement, position: Position(spot.x * factor, spot.y * factor, spot.scale) }
}

test "a scene that's enlarged to the limit has the same answers, enlarged" {
  factor = 124_999_999  // The furthest corner of a scene is 8 from 0.
  for seed in 3000..3500 {
    var rng = random.new(seed)
    scene = random_scene(edit rng)
    (small, large) = (space_of(scene), space_of(enlarged(scene, factor)))
    (x, y) = (rng.between(-16, 16), rng.between(-16, 16))
    expect large.lowest() == small.lowest().map(found => enlarged_placement(found, factor))
    expect large.nearest(x * factor, y * factor)
      == small.nearest(x, y).map(found => enlarged_placement(found, factor))

    start = small.nearest(x, y) else continue
    step = rng.between(1, 8)
    expect large.snap(enlarged_placement(start, factor).position, step * factor)
      == small.snap(start.position, step).map(found => enlarged_placement(found, factor))
  }
}
