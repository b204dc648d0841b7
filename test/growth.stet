// Checks how a search's time grows. Each check compares two times on this machine, so it doesn't
// matter how fast that is.

import random { Rng }
import shapefit { Placement, Polygon, Space }
import tasks
import ./kit/outlines { oval }
import ./kit/runner { WrongAnswer, exit_code, expect_room, passes }

// A scene only fails by comparison, however long it takes.
const limits = tasks.Limits {}

type Goal = lowest | nearest

// Returns the quickest of three runs, which is the one that other programs disturbed least.
fn search_time(space: Space, goal: Goal) -> Duration {
  var quickest = forever
  for _ in 0..3 {
    start = Clock.monotonic()
    found: Placement? = if goal == :lowest { space.lowest() } else { space.nearest(0, 0) }
    quickest = min(quickest, Clock.monotonic() - start)
    _ = expect_room(found)
  }

  quickest
}

// Whether each search takes at most so many times as long in the second space as in the first.
fn keeps_up(scene: Str, easy: Space, hard: Space, most: Int) -> List<Bool> {
  Goal.all.map(goal => passes("{scene}, {goal}", limits, () => {
    (before, after) = (search_time(easy, goal), search_time(hard, goal))
    Console.print("{scene}, {goal}, one search: {before}, then {after}")
    if after > before * most {
      fail WrongAnswer { found: "{after}", expected: "at most {before * most}" }
    }
  }))
}

type Form = square | diamond | wedge

fn Form.polygon(self, x: Int, y: Int, size: Int) -> Polygon {
  half = size / 2
  match self {
    :square => Polygon.rectangle(x - half, y - half, x + half, y + half)
    :diamond => Polygon([(x, y - half), (x + half, y), (x, y + half), (x - half, y)])
    :wedge => Polygon([(x - half, y - half), (x + half, y), (x - half, y + half)])
  }
}

// One obstacle for each cell of a 100 by 100 grid, moved by up to `scatter`, and in no order.
fn field(edit rng: Rng, form: Form, scatter: Int) -> List<List<Polygon>> {
  var obstacles = List<List<Polygon>>()
  for x in -500..500 by 10 {
    for y in -500..500 by 10 {
      obstacles.push([form.polygon(x + rng.between(0, scatter), y + rng.between(0, scatter), 10)])
    }
  }

  rng.shuffle(edit obstacles)
  obstacles
}

// A shape that covers 100 times as many obstacles has no more edges to rule out.
fn piles_cost_little() -> List<Bool> {
  var rng = random.new(1), results = List<Bool>()
  room = Polygon.rectangle(-500, -500, 500, 1500)
  for form in Form.all {
    for scatter in [0, 9] {
      obstacles = field(edit rng, Form.all[rng.below(Form.all.size)], scatter)
      small = Space([form.polygon(0, 0, 60)], room, obstacles)
      large = Space([form.polygon(0, 0, 600)], room, obstacles)
      results.append(keeps_up("a larger {form}, scatter {scatter}", small, large, 6))
    }
  }

  results
}

// An oval shape, and a square grid of ovals of uneven sizes, with room for the shape above it.
fn ovals(edit rng: Rng, across: Int, shape_corners: Size, obstacle_corners: Size) -> Space {
  pitch = 50_000_000
  edge = across * pitch / 2
  var obstacles = List<List<Polygon>>()
  for x in -edge..edge by pitch {
    for y in -edge..edge by pitch {
      (width, height) = (rng.between(pitch / 2, pitch), rng.between(pitch / 2, pitch))
      outline = oval(x + pitch / 2, y + pitch / 2, width / 2, height / 2, obstacle_corners)
      obstacles.push([Polygon(outline)])
    }
  }

  room = Polygon.rectangle(-edge, -edge, edge, edge + pitch)
  Space([Polygon(oval(0, 0, pitch, pitch / 2, shape_corners))], room, obstacles)
}

// With 16 times the corners and a 16th of the obstacles, there are no more edges to rule out.
fn corners_cost_little() -> List<Bool> {
  var rng = random.new(2), results = List<Bool>()
  for (shape, obstacle) in [(64, 64), (128, 4), (4, 128)] {
    coarse = ovals(edit rng, 28, shape, obstacle)
    fine = ovals(edit rng, 7, 16 * shape, 16 * obstacle)
    results.append(keeps_up("16 times {shape} and {obstacle} corners", coarse, fine, 4))
  }

  results
}

fn main() -> u8 { exit_code(piles_cost_little() + corners_cost_little()) }
