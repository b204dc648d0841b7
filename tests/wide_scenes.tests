import random { Rng }
import shapefit { Placement, max_coordinate }
import ./model { Scene }
import ./scenes { random_scene, slanted, space_of, wide_scene }
import ./wide_model

// Returns the answers of both searches, once they've been compared with the model's.
fn checked_answers(seed: Int, scene: Scene, edit rng: Rng) -> List<Placement> {
  space = space_of(scene)
  reach = if rng.chance(0.5) { max_coordinate / 2 } else { 2 * max_coordinate }
  (x, y) = (rng.between(-reach, reach), rng.between(-reach, reach))
  (lowest, nearest) = (space.lowest(), space.nearest(x, y))
  expect (seed, lowest) == (seed, wide_model.lowest(scene))
  expect (seed, nearest) == (seed, wide_model.nearest(scene, x, y))
  [lowest, nearest].filter_map(answer => answer)
}

test "scenes with large, unrelated coordinates have the model's answers" {
  var answers = List<Placement>()
  for seed in 0..400 {
    var rng = random.new(seed)
    scene = wide_scene(edit rng)
    answers.append(checked_answers(seed, scene, edit rng))
  }

  // The scenes have to keep reaching the cases that matter.
  expect answers.count(answer => not answer.touched.is_empty()) > 200
  expect answers.count(answer => answer.position.denominator > 10.pow(18)) > 50
}

test "exact fits and near misses at large coordinates have the model's answers" {
  var wedged = 0
  for seed in 400..700 {
    var rng = random.new(seed)
    small = random_scene(edit rng)
    scene = slanted(edit rng, small, seed % 2)
    answers = checked_answers(seed, scene, edit rng)
    wedged += answers.count(answer => answer.touched.size + Int(answer.touches_container) >= 3)
  }

  expect wedged > 25
}
