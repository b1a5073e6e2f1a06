// Checks that a table with a small answer needs little memory, however long and thin it is.
import balance { Basis, Limits, PlanList, System }
import random
import tasks
import ./helpers/tables { positions }

// The test fails if the search takes more memory than this, or a few times as much for a moment.
fn solve_in_megabytes(megabytes: Size, system: System, limits: Limits) -> Basis {
  tasks.isolated(limits: tasks.Limits { memory: megabytes << 20 }, () => {
    system.solve_partial(limits)
  })
}

test "a few candidates of a table with many steps take little memory" {
  market = System([[-1]] + List.filled(5000, [1]))
  basis = solve_in_megabytes(8, market, Limits { max_candidates: 10 })
  expect basis.status == :reached_max_candidates
}

test "a few steps with many items take little memory" {
  made = List.filled_by(5000, item => item % 7 + 1)
  system = System([made, made.map(amount => -2 * amount)])
  expect solve_in_megabytes(8, system, Limits {}).solutions == [[2, 1]]
}

fn plan_in_megabytes(megabytes: Size, system: System, limits: Limits) -> PlanList {
  tasks.isolated(limits: tasks.Limits { memory: megabytes << 20 }, () => {
    system.plan_partial(positions(system.wanted.size), limits)
  })
}

test "plans for a table with many steps take little memory" {
  market = System([[1000]] + List.filled(5000, [1]), wanted: [1000])
  expect plan_in_megabytes(8, market, Limits { max_candidates: 10 }).status
    == :reached_max_candidates
}

test "plans with many marked items take little memory" {
  made = List.filled_by(5000, item => item % 7 + 1)
  system = System([made, made.map(amount => 2 * amount)], wanted: made.map(amount => 3 * amount))
  expect plan_in_megabytes(8, system, Limits {}).plans.map(plan => plan.counts)
    == [[0, 2], [1, 1], [3, 0]]
}

test "long searches for plans take little memory, though they use numbers of any size" {
  made = List.filled_by(2000, item => item % 7 + 1)
  tall = System([made, made.map(amount => 2 * amount)], wanted: made.map(amount => 99 * amount))
  expect plan_in_megabytes(8, tall, Limits {}).plans.size == 51

  wide = System([[1, -1]] + List.filled(2000, [2, -3]), wanted: [1, 0])
  expect tasks.isolated(limits: tasks.Limits { memory: 8 << 20 }, () => wide.plan([])).plans == []
}

const amount_count = 4096

// From 2 steps of 2,048 items to 4,096 steps of 1. The amounts are large enough that few balance.
fn draw_table(edit rng: random.Rng, step_count: Int) -> List<List<Int>> {
  List.filled_by(step_count, _ => {
    List.filled_by(amount_count / step_count, _ => rng.between(-1_000_000, 1_000_000))
  })
}

test "tables of one size need little memory, whatever their shape" (seed: u64) {
  set_time_limit(120s)
  var rng = random.new(seed)
  for step_count in [2, 16, 64, 512, amount_count] {
    steps = draw_table(edit rng, step_count)
    for system in [System(steps), System(steps, wanted: steps[0])] {
      _ = solve_in_megabytes(8, system, Limits { max_candidates: 10 })
    }
  }
}
