// Orders whose plans have counts that don't fit in an Int.
import balance { Limits, Plan, System, TooLarge }
import ./plans { plan }
import ./speed { last_item, line, plans_in_time, positions }

const steep: List<List<Int>> = [[1, 0, 0], [-100_000_000, 1, 0], [0, -100_000_000, 1]]

test "the largest order whose counts fit is planned" {
  expect plans_in_time(System(steep, [0, 0, 922]), [0, 1, 2])
    == [plan([9_220_000_000_000_000_000, 92_200_000_000, 922], [0, 0, 0])]
}

test "a larger one is refused, with or without marks" {
  var text = ""
  system = System(steep, [0, 0, each(923, 10_000)])
  _ = plans_in_time(system, each<List<Int>>([0, 1, 2], [])) catch TooLarge(error) {
    text = "{error}"
    []
  }

  expect text == "the numbers are too large to work with"
}

test "so is a line of 20 steps that each consume ten" {
  system = System(line(20, consumed: 10), last_item(20, 1))
  expect plans_in_time(system, positions(20)) fails TooLarge {}
}

test "an order with no plan still gets an empty list" {
  expect plans_in_time(System(steep[1..], [0, 0, 10_000]), [0, 1, 2]).is_empty()

  losing_loop = System([[-100_000_000, 1], [1, -100_000_000]], [10_000, 0])
  expect plans_in_time(losing_loop, [0, 1]).is_empty()
}

test "a search with a limit still gets its partial list" {
  small = System(steep, [0, 0, 10_000]).plan_partial([0, 1, 2], Limits { max_size: 1000 })
  expect small.plans.is_empty() and small.status == :reached_max_size

  brief = System(steep + [[0, 0, 10_000]], [0, 0, 10_000])
    .plan_partial([0, 1, 2], Limits { max_candidates: 1000 })
  expect brief.plans == [plan([0, 0, 0, 1], [0, 0, 0])] and brief.status == :reached_max_candidates
}
