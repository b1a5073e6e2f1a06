import ./helpers { order_of }

test "only a marked item may be left over, and none may fall short" {
  order = order_of([[2, 0, 3], [1, 1, 2]], marked: [0])
  expect order.is_met_by([2, 0]) and order.leftovers([2, 0]) == [1, 0]
  expect not order.is_met_by(each<List<Int>>([1, 1], [2, 1], [3, -1], [2], [2, 0, 0]))
}

test "a leftover has to fit in an Int" {
  expect order_of([[1, -Int.max_value()]], marked: [0]).leftovers([0]) == [Int.max_value()]
  expect order_of([[1, Int.min_value()]], marked: [0]).leftovers([0]) fails TooLarge {}
}

test "in lowest terms, what's wanted of a marked item is rounded up, and a stock down" {
  order = order_of([[20, -30, 41], [20, -30, -49], [20, -30, 45]], marked: [0, 1])
  expect order.in_lowest_terms().equations
    == order_of([[2, -3, 5], [2, -3, -4], [4, -6, 9]], marked: [0, 1]).equations
}
