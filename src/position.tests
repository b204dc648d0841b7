expect "{Position(7, 6, 2)}" == "(7/2, 3)"
expect "{Position(-2, 0, 6)}" == "(-1/3, 0)"
expect Position(7, -6, 2).to_floats() == (3.5, -3.0)
expect whole(Vector { x: 4, y: -1 }) == Position(8, -2, 2)

test "a position keeps its value" (x: i32, y: i32, denominator: Denominator) {
  position = Position(x, y, denominator)
  expect position.x_numerator * denominator == i128(x) * position.denominator
  expect position.y_numerator * denominator == i128(y) * position.denominator
}

test "equal fractions make equal positions" (x: i32, y: i32, denominator: u16, scale: u16) {
  (below, times) = (Int(denominator) + 1, Int(scale) + 1)
  expect Position(x * times, y * times, below * times) == Position(x, y, below)
}

test "the largest numbers are reduced too" {
  position = Position(max_numerator, -max_numerator, 8_000_000_000_000_000_000)
  expect position == Position(2_500_000_000, -2_500_000_000)
}
