import ../common/rows { equations_of }

fn solved(rows: [List<Int>]) -> Substitution {
  solve_by_substitution(equations_of(rows), rows[0].size - 1)
}

test "substitution works out each count of a line from the one after it" {
  expect solved([[2, -3, 0, 0], [0, 4, -8, 0], [0, 0, 1, 7]]) == :only_solution([21, 14, 7])
}

test "part of a run, a negative count or an item that's left over rules a solution out" {
  expect solved([[2, -3, 0], [0, 1, 7]]) is :no_solution
  expect solved([[1, 1, 5], [0, 1, 7]]) is :no_solution
  expect solved([[1, -1, 0], [0, 1, 7], [1, 0, 8]]) is :no_solution
}

test "substitution doesn't give running no step as a solution" {
  expect solved([[1, -1, 0], [0, 1, 0]]) is :no_solution
}

test "substitution leaves a choice or a loop to the search" {
  expect solved([[1, 1, -1, 0], [0, 0, 1, 7]]) is :needs_search
  expect solved([[1, -1, 0], [-1, 2, 7]]) is :needs_search
}

test "substitution leaves a solution that doesn't fit to the search, but can rule one out" {
  most = Int.max_value()
  expect solved([[1, -most, 0], [0, 1, 2]]) is :needs_search
  expect solved([[2, -most, 0, 0], [0, 1, -most, 0], [0, 0, 1, most]]) is :no_solution
}
