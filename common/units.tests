const least = Int.min_value()

expect greatest_factor([2000, -3000, 0]) == 1000
expect greatest_factor([]) == 0 and greatest_factor([0, 0]) == 0
expect greatest_factor([least, 0]) == 1 << 63
expect greatest_factor([least, 3 << 61]) == 1 << 61 and greatest_factor([1 << 62, least]) == 1 << 62
