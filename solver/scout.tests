fn scout_after(turns: Int, amounts: [Int], wanted: Int, max_size: Size? = none) -> Scout {
  var scout = Scout([Equation { amounts: copy amounts, wanted }], amounts.size, max_size)
  for _ in 0..turns { scout.advance() }
  scout
}

test "a scout finds each solution once, smallest first, with no cycle in it" {
  scout = scout_after(200, [3, 5, -2], wanted: 4)
  expect scout.solutions() == [[2, 0, 1], [1, 1, 2], [0, 2, 3]]
}

test "a scout for solutions goes no further than max_size" {
  for (max_size, solution_count) in [(0, 0), (2, 0), (3, 1), (4, 2)] {
    scout = scout_after(200, [3, 5, -2], wanted: 4, max_size: Size(max_size))
    expect scout.is_finished() and scout.solutions().size == solution_count
  }
}

test "a scout stops after a round in which no candidate was too large" {
  expect scout_after(0, [-1], wanted: 1).is_finished()
  expect scout_after(1, [1, -10_000_000], wanted: 1).is_finished()
  expect not scout_after(1 + 2 + 2, [1], wanted: 3).is_finished()
  expect scout_after(1 + 2 + 3, [1], wanted: 3).is_finished()
}
