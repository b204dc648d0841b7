test "ranks put whole positions in the goal's order" (goal: Goal, a: Vector, b: Vector) {
  expect (goal.rank(a) < goal.rank(b)) == goal.prefers(position.whole(a), position.whole(b))
}
