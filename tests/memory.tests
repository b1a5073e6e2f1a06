// Checks that a table with a small answer needs little memory, however long and thin it is.
import balance { Basis, Limits, System }
import tasks

// The test fails if the search takes more memory than this, or a few times as much for a moment.
fn solve_in_megabytes(megabytes: Size, system: System, limits: Limits) -> Basis {
  tasks.isolated(limits: tasks.Limits { memory: megabytes << 20 }, () => {
    system.solve_partial(limits)
  })
}

test "a few candidates of a table with many steps take little memory" {
  market = System([[-1]] + List.filled(5000, [1]))
  basis = solve_in_megabytes(8, market, Limits { max_candidates: 10 })
  expect basis.status == :reached_max_candidates
}

test "a few steps with many items take little memory" {
  made = List.filled_by(5000, item => item % 7 + 1)
  system = System([made, made.map(amount => -2 * amount)])
  expect solve_in_megabytes(8, system, Limits {}).solutions == [[2, 1]]
}
