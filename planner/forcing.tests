import ./helpers { order_of }

fn forced_counts(rows: [List<Int>], marked: [Int]) -> List<Int>? {
  order = order_of(rows, marked)
  with_forced_runs(Draft.empty(order), order)?.counts
}

test "a chain is forced all the way down, in whole runs" {
  expect forced_counts([[2, -3, 0, 0], [0, 4, -5, 0], [0, 0, 1, 7]], marked: [0, 1]) == [14, 9, 7]
  expect forced_counts([[-3, 1, -6]], marked: []) == [2, 0]
}

test "a gap that several steps could close forces none of them" {
  expect forced_counts([[1, 2, -1, 0], [0, 0, 1, 7]], marked: [0]) == [0, 0, 7]
}

test "a gap that no step can close leaves no plan" {
  expect forced_counts([[2, 3]], marked: []) is none
}

test "steps that force each other without end are left as they were" {
  loss = each(2, 1_000_000_000, Int.max_value())
  expect forced_counts([[1, -loss, 1], [-loss, 1, 0]], marked: [0, 1]) == [0, 0]
}
