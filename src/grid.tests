test "a position inside a cell has the cell's four corners around it" {
  expect around(Position(-1, 101, 2), 50)
    == [Position(-50, 50), Position(0, 50), Position(-50, 100), Position(0, 100)]
}

test "a coordinate that's on the grid stays as it is" {
  expect around(Position(-100, 7), 50) == [Position(-100, 0), Position(-100, 50)]
  expect around(Position(-7, 6, 3), 1) == [Position(-3, 2), Position(-2, 2)]
  expect around(Position(0, -50), 50) == [Position(0, -50)]
}

test "the grid ends where positions do" {
  last: i128 = 20_000_000_000_000_000_000_000_000_000
  expect around(Position(last, -last), 3) == [Position(last - 2, 2 - last)]
}
