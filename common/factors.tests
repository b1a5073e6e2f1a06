const least = Int.min_value()

expect greatest_factor([2000, -3000, 0]) == 1000
expect greatest_factor([]) == 0 and greatest_factor([0, 0]) == 0
expect greatest_factor([least, 0]) == 1 << 63
expect greatest_factor([least, 3 << 61]) == 1 << 61 and greatest_factor([1 << 62, least]) == 1 << 62

test "each number gets the greatest common factor of the others" {
  factors = factors_of_others([6, 0, 10, 15].map(number => Integer.from_int(number)))
  expect factors.filter_map(factor => factor.to_int()) == [5, 1, 3, 2]
  expect factors_of_others([Integer.from_int(6)]) == [Integer.from_int(0)]
}
