import ./helpers { order_of }

fn bounding_counts(rows: [List<Int>], marked: [Int]) -> List<Int>? {
  order = order_of(rows, marked)
  with_bounding_runs(Draft.empty(order), order)?.counts
}

test "bounding forces a mine, though a recycler makes iron too" {
  expect bounding_counts([[1, -1, 1, 0], [0, 1, -4, 2000]], marked: each<List<Int>>([], [0, 1]))
    == [2000, 2000, 0]
}

test "a budget forces what it leaves no choice about" {
  expect bounding_counts([[-2, -3, -4, -1005], [1, 1, 1, 500]], marked: [0, 1]) == [495, 0, 0]
  expect bounding_counts([[-2, -3, -4, -999], [1, 1, 1, 500]], marked: [0, 1]) is none
}

test "money that has to be spent forces the dearest supplier" {
  expect bounding_counts([[-2, -3, -4, -1995], [1, 1, 1, 500]], marked: []) == [0, 0, 495]
}

test "bounding leaves out forced runs that don't fit in an Int" {
  most = Int.max_value()
  expect bounding_counts([[1, -2, 1, 0], [0, 1, -4, most]], marked: [0, 1]) == [0, most, 0]
}
