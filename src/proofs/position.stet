// Why a point has just one form in lowest terms.

part of position

proof fn divides_multiple(number: Int, factor: Int, times: Int) {
  require factor > 0, number == factor * times
  claim number % factor == 0
}

proof fn divides_both(number: Int, first: Int, second: Int) {
  require first > 0, second > 0, number % first == 0, number / first % second == 0
  claim number % (first * second) == 0
}

proof fn leaves_lowest_terms(x: Int, y: Int, denominator: Denominator, common: Denominator) {
  require divides_all(common, x, y, denominator)
  require every factor: Denominator {
    if divides_all(factor, x, y, denominator) { common % factor == 0 }
  }

  claim is_in_lowest_terms(x / common, y / common, denominator / common)

  prove every factor: Denominator {
    if divides_all(factor, x / common, y / common, denominator / common) { factor == 1 }
  } by {
    divides_both(x, common, factor)
    prove divides_all(common * factor, x, y, denominator)
  }
}

// This is Euclid's algorithm. A smaller denominator for the same point either divides the
// position's own, or leaves a remainder that's a still smaller one.
proof fn has_least_denominator(position: Position, x: Int, y: Int, denominator: Int) {
  require denominator > 0
  require position.x_numerator * denominator == x * position.denominator
  require position.y_numerator * denominator == y * position.denominator
  claim position.denominator <= denominator
  decreases denominator

  times = position.denominator / denominator
  rest = position.denominator - times * denominator
  (rest_x, rest_y) = (position.x_numerator - times * x, position.y_numerator - times * y)
  if position.denominator > denominator {
    // What's left over is the same point again.
    prove position.x_numerator * rest == rest_x * position.denominator
    prove position.y_numerator * rest == rest_y * position.denominator  // The same for y.
    if rest > 0 {
      has_least_denominator(position, rest_x, rest_y, rest)
    } else {
      divides_multiple(position.x_numerator, times, x)
      divides_multiple(position.y_numerator, times, y)
      prove divides_all(times, position.x_numerator, position.y_numerator, position.denominator)
    }
  }
}
