import random
import shapefit { Placement, Position, Verdict }
import ./model { Scene, Spot }
import ./scenes { random_scene, space_of }

fn position_of(spot: Spot) -> Position { Position(spot.x, spot.y, spot.scale) }

fn expected_verdict(scene: Scene, spot: Spot) -> Verdict {
  margin = scene.margin(spot)
  if margin < 0 { return :outside_container }
  overlapped = scene.contacts(spot, :overlapping)
  if not overlapped.is_empty() { return :overlaps(overlapped) }
  touched = scene.contacts(spot, :touching)
  :free(Placement { position: position_of(spot), touched, touches_container: margin == 0 })
}

test "every verdict is the model's" {
  var touching = 0, overlapping = 0
  for seed in 0..200 {
    var rng = random.new(seed)
    scene = random_scene(edit rng)
    space = space_of(scene)
    scale = rng.between(1, 3)
    for x in -9 * scale..=9 * scale {
      for y in -9 * scale..=9 * scale {
        spot = Spot { x, y, scale }
        verdict = space.check(position_of(spot))
        expect (seed, spot, verdict) == (seed, spot, expected_verdict(scene, spot))
        if verdict is :free(placement) and not placement.touched.is_empty() { touching += 1 }
        if verdict is :overlaps(_) { overlapping += 1 }
      }
    }
  }

  // The scenes have to keep reaching the cases that matter.
  expect touching > 500 and overlapping > 500
}

fn expect_placement(seed: Int, scene: Scene, found: Placement?, expected: Spot?) {
  verdict = found.map(placement => Verdict.free(placement))
  expect (seed, verdict) == (seed, expected.map(spot => expected_verdict(scene, spot)))
}

test "the lowest position is the model's" {
  var missing = 0, fractions = 0
  for seed in 0..1000 {
    var rng = random.new(seed)
    scene = random_scene(edit rng)
    found = space_of(scene).lowest()
    expect_placement(seed, scene, found, scene.lowest())
    if found is none { missing += 1 }
    if found is some(placement) and placement.position.denominator > 1 { fractions += 1 }
  }

  expect missing > 100 and fractions > 100
}
