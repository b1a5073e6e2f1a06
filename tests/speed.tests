// Small tables with large orders, which have to be answered within 10 seconds.
import balance { Plan, System }
import tasks
import ./plans { plan }

// The test fails if the search takes longer.
fn plans_in_time(system: System, marked: [Int]) -> List<Plan> {
  list = tasks.isolated(limits: tasks.Limits { cpu: :total(10s) }, () => system.plan(marked))
  expect list.status == :complete
  list.plans
}

// The items are iron, copper, cable and circuit, and the last step recycles circuits.
const recycling: List<List<Int>> = [
  [1, 0, 0, 0],
  [0, 1, 0, 0],
  [0, -1, 2, 0],
  [-1, 0, -3, 1],
  [1, 0, 3, -4],
]

test "a recycling step that only loses doesn't slow a plan" {
  expect plans_in_time(System(recycling, [0, 0, 0, 2000]), [0, 1, 2, 3])
    == [plan([2000, 3000, 3000, 2000, 0], [0, 0, 0, 0])]
  expect plans_in_time(System(recycling, [0, 0, 0, 2001]), [2])
    == [plan([2001, 3002, 3002, 2001, 0], [0, 0, 1, 0])]
}

test "a stock may still be recycled" {
  expect plans_in_time(System(recycling, [1, 0, 3, -4]), [0, 1, 2, 3]).map(lean => lean.counts)
    == [[0, 0, 0, 0, 1], [1, 2, 2, 0, 0]]
}

// The items are money and parts.
const suppliers: List<List<Int>> = [[-2, 1], [-3, 1], [-4, 1], [-5, 1], [-6, 1]]

test "a tight budget only buys from the cheapest supplier" {
  expect plans_in_time(System(suppliers, [-1000, 500]), [0, 1]) == [plan([500, 0, 0, 0, 0], [0, 0])]
}

test "a little more buys a few parts from the others" {
  plans = plans_in_time(System(suppliers, [-1005, 500]), [0, 1])
  expect plans.size == 18
  expect plans[0] == plan([495, 5, 0, 0, 0], [0, 0])
    and plans[17] == plan([500, 0, 0, 0, 0], [5, 0])
}

test "a little less has no plan" {
  expect plans_in_time(System(suppliers, [-999, 500]), [0, 1]).is_empty()
}
