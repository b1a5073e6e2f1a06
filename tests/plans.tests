// Plans for tables whose answers were worked out by hand.
import balance { Limits, NoSuchItem, Plan, System, TooLarge, TrimError, Trimmed }
import random
import ./helpers/answers { plan }
import ./helpers/tables { circuits, plastic, refinery }

fn all_plans(system: System, marked: [Int]) -> List<Plan> {
  list = system.plan(marked)
  expect list.status == :complete
  list.plans
}

fn circuit(cable_batch: Int = 2) -> System { System(circuits(cable_batch), [0, 0, 0, 1]) }

test "one circuit takes a spare cable or a spare circuit" {
  expect all_plans(circuit(), []).is_empty()
  expect all_plans(circuit(), [2]) == [plan([1, 2, 2, 1], [0, 0, 1, 0])]
  expect all_plans(circuit(), [3]) == [plan([2, 3, 3, 2], [0, 0, 0, 1])]
}

test "the order of the marks and their repeats don't matter" {
  expect all_plans(circuit(), [3, 2, 3]) == [plan([1, 2, 2, 1], [0, 0, 1, 0])]
}

test "the first mark that isn't an item is named" {
  expect circuit().plan([2, 7, 4]) fails NoSuchItem { position: 7 }
  expect circuit().plan([3, 4]) fails NoSuchItem { position: 4 }
  expect circuit().plan_partial([-1, 9], Limits { max_size: 0 }) fails NoSuchItem { position: -1 }
  expect "{NoSuchItem { position: 7 }}" == "item 7 is marked, but the table has no such item"
}

test "a large leftover takes no more candidates than a small one" {
  list = circuit(cable_batch: 1_000_000_000).plan_partial([2], Limits { max_candidates: 20 })
  expect list.plans == [plan([1, 1, 1, 1], [0, 0, 999_999_997, 0])] and list.status == :complete
}

test "the refinery has nine plans for 100 plastic" {
  plans = all_plans(System(refinery, plastic(100)), [1, 2, 3, 4])
  expect plans.size == 9
  expect plans[0] == plan([18, 19, 18, 0, 1, 50, 50], [0, 20, 450, 780, 10, 0, 0])
  expect plans[8] == plan([11, 26, 11, 4, 20, 50, 50], [0, 30, 115, 15, 5, 0, 0])
  expect all_plans(System(refinery, plastic(100)), [0, 1, 2, 3, 4, 5, 6]) == plans
}

test "the refinery has two plans for 100 plastic if no heavy oil may be left" {
  expect all_plans(System(refinery, plastic(100)), [1, 3, 4]) == [
    plan([16, 26, 16, 10, 6, 50, 50], [0, 20, 0, 840, 0, 0, 0]),
    plan([24, 33, 24, 15, 0, 50, 50], [0, 0, 0, 1530, 320, 0, 0]),
  ]
}

test "the refinery has 80 plans for 1,000 plastic" {
  plans = all_plans(System(refinery, plastic(1000)), [1, 2, 3, 4])
  expect plans.size == 80 and plans[0].counts == [182, 182, 182, 0, 0, 500, 500]
}

test "the refinery's 80 plans take few candidates, whatever the order of the steps" (seed: u64) {
  var rng = random.new(seed), steps = copy refinery
  rng.shuffle(edit steps)
  system = System(steps, plastic(1000))
  list = system.plan_partial([1, 2, 3, 4], Limits { max_candidates: 10_000 })
  expect list.status == :complete and list.plans.size == 80
}

test "an order that leaves no choice is planned at once, however large" {
  most = Int.max_value()
  expect all_plans(System([[1, 0], [-1, 1]], [0, most]), []) == [plan([most, most], [0, 0])]
}

// Each of these takes millions of candidates if the search always goes on from forced runs.
test "forced runs that open wide gaps don't slow the search" {
  limits = Limits { max_candidates: 50_000 }
  close_to_opposite =
    System([[18, -19, 8], [-1, 20, -12], [15, -16, 18], [20, -20, 20]], [37, 16, 30])
  list = close_to_opposite.plan_partial([0, 1, 2], limits)
  expect list.status == :complete and list.plans.size == 6

  steps: List<List<Int>> = [
    [0, 2, -2, 1, 3],
    [2, 3, 0, 0, -1],
    [0, 2, -3, 3, 0],
    [-1, -3, 0, -2, 3],
    [0, 0, 1, -1, 0],
    [3, 2, -3, 1, 1],
    [3, 0, 2, 0, 0],
  ]

  none_at_all = System(steps, [-8, -3, 4, 7, -5]).plan_partial([1, 3, 4], limits)
  expect none_at_all.status == :complete and none_at_all.plans.is_empty()
}

const trades: List<List<Int>> = [[-2, 3], [-1, 1]]

test "a negative wanted amount of a marked item is a stock" {
  expect all_plans(System(trades, [-6, 7]), [0, 1])
    == [plan([2, 1], [1, 0]), plan([3, 0], [0, 2]), plan([1, 4], [0, 0])]
  expect all_plans(System(trades, [-4, 7]), [0, 1]).is_empty()
}

test "if running no step is a plan, it's the whole list under any limits" {
  limits = Limits { max_size: each<Size?>(none, 0), max_candidates: each<Size?>(none, 0) }
  list = System(trades, [-5, 0]).plan_partial([0, 1], limits)
  expect list.plans == [plan([0, 0], [5, 0])] and list.status == :complete
}

test "a table with nothing wanted, no steps or no items has plans too" {
  expect all_plans(System([[1], [-1]]), []) == [plan([0, 0], [0])]
  expect all_plans(System([[], []]), []) == [plan([0, 0], [])]
  expect all_plans(System([], [-1]), [0]) == [plan([], [1])]
  expect all_plans(System([], [1]), [0]).is_empty()
}

test "an exact solution isn't listed if a plan with leftovers is inside it" {
  expect all_plans(System([[3], [5], [-2]], [4]), [0])
    == [plan([0, 1, 0], [1]), plan([2, 0, 0], [2])]
}

test "leftovers are in the caller's units" {
  expect all_plans(System([[3000], [5000], [-2000]], [3001]), [0])
    == [plan([0, 1, 0], [1999]), plan([2, 0, 0], [2999])]
}

test "a limit on size leaves out just the larger plans" {
  list = System([[1], [10_000_000]], [10_000_000]).plan_partial([0], Limits { max_size: 5 })
  expect list.plans == [plan([0, 1], [0])] and list.status == :reached_max_size
}

test "a plan of ten million runs doesn't hide a plan of one run" {
  limits = Limits { max_candidates: 12 }
  expect System([[1], [10_000_000]], [10_000_000]).plan_partial([0], limits).plans.first()
    == plan([0, 1], [0])
  expect System([[10_000_000], [1]], [10_000_000]).plan_partial([0], limits).plans.first()
    == plan([1, 0], [0])
}

test "millions of large plans don't hide a plan of one run" {
  list =
    System([[1], [1], [10_000_000]], [10_000_000]).plan_partial([0], Limits { max_candidates: 16 })
  expect list.plans.first() == plan([0, 0, 1], [0]) and list.status == :reached_max_candidates
}

test "a loop that piles up an item for ever doesn't keep the search from ending" {
  expect all_plans(System([[1, -1, 1], [-1, 1, 0]], [1, 0, 0]), [0, 1, 2]).is_empty()
}

test "a loop that gains nothing, or eats a large stock, doesn't keep the search from ending" {
  expect all_plans(System([[2], [-2]], [1]), []).is_empty()
  expect all_plans(System([[1, -1, -1], [-1, 1, 0]], [1, 0, -1 << 60]), [0, 1, 2]).is_empty()
}

test "a loop that piles up a billion of what's used one at a time doesn't slow the search" {
  system = System([[1, -1, 1_000_000_000, 0], [-1, 1, 0, 0], [0, 0, -1, 1]], [1, 0, 0, 0])
  list = system.plan_partial([0, 1, 2, 3], Limits { max_candidates: 200 })
  expect list.plans.is_empty() and list.status == :complete
}

test "a lean plan goes round a loop as often as it needs what that piles up" {
  system = System([[1, -1, 1], [-1, 1, 0], [1, 0, -100]], [1, 0, 0])
  expect all_plans(system, [0, 1, 2]) == [plan([100, 100, 1], [0, 0, 0])]
}

test "a loop that piles up two items may be needed for either" {
  system = System([[1, -1, 1, 1], [-1, 1, 0, 0], [1, 0, -7, 0], [1, 0, 0, -9]], [1, 0, 0, 0])
  expect all_plans(system, [0, 1, 2, 3])
    == [plan([7, 7, 1, 0], [0, 0, 0, 7]), plan([9, 9, 0, 1], [0, 0, 9, 0])]
}

const detour: List<List<Int>> = [[2, -1], [-1, 1], [1, 0]]

test "a plan isn't lean if some runs can only be dropped together" {
  system = System(detour, [2, 0])
  lean = [plan([0, 0, 2], [0, 0]), plan([1, 1, 1], [0, 0]), plan([2, 2, 0], [0, 0])]
  expect all_plans(system, [0]) == lean

  limits = Limits { max_size: each(0..8), max_candidates: each(0..30) }
  expect system.plan_partial([0], limits).plans.all(listed => lean.has(listed))
}

test "a leftover that doesn't fit in an Int is refused" {
  most = Int.max_value()
  expect all_plans(System([[1, most]], [1, 0]), [1]) == [plan([1], [0, most])]
  expect System([[1, most]], [2, 0]).plan([1]) fails TooLarge {}
  expect System([[1]], [Int.min_value()]).plan([0]) fails TooLarge {}
}

fn trimmed(plan: Plan, dropped: [Int]) -> Trimmed { Trimmed { plan, dropped: copy dropped } }

test "a plan is trimmed to the first listed one inside it" {
  list = System([[3], [5], [-2]], [4]).plan([0])
  expect list.trim([6, 0, 7]) == trimmed(plan([2, 0, 0], [2]), [4, 0, 7])
  expect list.trim([2, 1, 3]) == trimmed(plan([0, 1, 0], [1]), [2, 0, 3])
  expect list.trim([0, 1, 0]) == trimmed(plan([0, 1, 0], [1]), [0, 0, 0])
}

test "runs that can only be dropped together are trimmed" {
  expect System(detour, [2, 0]).plan([0]).trim([3, 3, 0])
    == trimmed(plan([2, 2, 0], [0, 0]), [1, 1, 0])
}

test "only a plan can be trimmed" {
  counts = each<List<Int>>([1, 0, 0], [0, 2, -1], [0, 1], [0, 1, 0, 0], [2, 0, 2])
  expect System([[3], [5], [-2]], [4]).plan([0]).trim(counts) fails TrimError.not_a_plan
  expect System(detour, [2, 0]).plan([0]).trim([0, 1, 3]) fails TrimError.not_a_plan
  expect "{TrimError.not_a_plan}".contains("meet the order")
}

test "trimming says so if a partial list has no plan inside the counts" {
  list = System([[1], [10_000_000]], [10_000_000]).plan_partial([0], Limits { max_size: 5 })
  expect list.trim([10_000_000, 0]) fails TrimError.no_plan_inside
  expect list.trim([9_999_999, 0]) fails TrimError.not_a_plan
  expect "{TrimError.no_plan_inside}".contains("partial list has no plan inside")
}

test "the largest counts are trimmed, unless what they leave needs more than 128 bits" {
  most = Int.max_value()
  list = System([[most], [most], [most]], [1]).plan([0])
  expect list.trim([most, 0, 0]) == trimmed(plan([1, 0, 0], [most - 1]), [most - 1, 0, 0])
  expect list.trim([most, most, most]) fails TooLarge {}
}
