// Checks how a search's time grows. Each check compares two times on this machine, so it doesn't
// matter how fast that is.

import random { Rng }
import shapefit { Placement, Polygon, Space }

data NoRoom { scene: Text }

type Goal = lowest | nearest

// Returns the quickest of three runs, which is the one that other programs disturbed least.
fn search_time(scene: Str, space: Space, goal: Goal) -> Duration {
  var quickest = forever
  for _ in 0..3 {
    start = Clock.monotonic()
    found: Placement? = if goal == :lowest { space.lowest() } else { space.nearest(0, 0) }
    quickest = min(quickest, Clock.monotonic() - start)
    if found is none { fail NoRoom { scene } }
  }

  quickest
}

// Whether both searches take at most so many times as long in the second space as in the first.
fn keeps_up(scene: Str, easy: Space, hard: Space, most: Int) -> Bool {
  var is_quick = true
  for goal in Goal.all {
    (before, after) = (search_time(scene, easy, goal), search_time(scene, hard, goal))
    is_slow = after > before * most
    Console.print(
      "{scene}, {goal}: {before}, then {after}{if is_slow { ", too slow" } else { "" }}"
    )
    if is_slow { is_quick = false }
  }

  is_quick
}

type Form = square | diamond | wedge

fn Form.polygon(self, x: Int, y: Int, size: Int) -> Polygon {
  half = size / 2
  match self {
    :square => Polygon.rectangle(x - half, y - half, x + half, y + half)
    :diamond => Polygon([(x, y - half), (x + half, y), (x, y + half), (x - half, y)])
    :wedge => Polygon([(x - half, y - half), (x + half, y), (x - half, y + half)])
  }
}

// One obstacle for each cell of a 100 by 100 grid, moved by up to `scatter`, and in no order.
fn field(edit rng: Rng, form: Form, scatter: Int) -> List<List<Polygon>> {
  var obstacles = List<List<Polygon>>()
  for x in -500..500 by 10 {
    for y in -500..500 by 10 {
      obstacles.push([form.polygon(x + rng.between(0, scatter), y + rng.between(0, scatter), 10)])
    }
  }

  rng.shuffle(edit obstacles)
  obstacles
}

// A shape that covers 100 times as many obstacles has no more edges to rule out.
fn piles_cost_little() -> Bool {
  var rng = random.new(1), is_quick = true
  room = Polygon.rectangle(-500, -500, 500, 1500)
  for form in Form.all {
    for scatter in [0, 9] {
      obstacles = field(edit rng, Form.all[rng.below(Form.all.size)], scatter)
      small = Space([form.polygon(0, 0, 60)], room, obstacles)
      large = Space([form.polygon(0, 0, 600)], room, obstacles)
      if not keeps_up("a larger {form}, scatter {scatter}", small, large, 6) { is_quick = false }
    }
  }

  is_quick
}

fn main() -> u8 {
  if piles_cost_little() { 0 } else { 1 }
}
