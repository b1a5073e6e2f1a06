// The cheapest plans of tables whose answers were worked out by hand.
import balance { CostError, Limits, PlanList, System, TooLarge }
import ./helpers/answers { priced }
import ./helpers/tables { plastic, refinery }

const most = Int.max_value()

// For 7, the plans are [0, 2], [1, 1] and [3, 0], which leave 3, 1 and 2.
fn threes_and_fives(wanted: Int = 7, max_size: Size? = none) -> PlanList {
  System([[3], [5]], [wanted]).plan_partial([0], Limits { max_size })
}

test "one list gives the cheapest plan for each set of costs" {
  system = System([[2, 0], [1, 1], [0, 3]], [3, 4])
  list = system.plan([0, 1])
  expect list.cheapest([5, 1, 4]) == priced([0, 4, 0], [1, 0], 4)
  expect list.cheapest([1, 5, 1]) == priced([2, 0, 2], [1, 2], 4)
  expect system.plan([]).cheapest([5, 1, 4]) == priced([1, 1, 1], [0, 0], 10)
}

test "the refinery cracks its oil when crude is dear, and not when it's cheap" {
  list = System(refinery, plastic(100)).plan([0, 1, 2, 3, 4, 5, 6])
  expect list.cheapest([60, 1, 5, 2, 2, 3, 1])
    == priced([11, 26, 11, 4, 20, 50, 50], [0, 30, 115, 15, 5, 0, 0], 989)
  expect list.cheapest([10, 1, 5, 9, 9, 3, 1])
    == priced([18, 19, 18, 0, 1, 50, 50], [0, 20, 450, 780, 10, 0, 0], 498)
}

test "waste only decides between plans that cost the same" {
  expect threes_and_fives().cheapest([1, 1]) == priced([1, 1], [1], 2)
  expect threes_and_fives().cheapest([0, 0]) == priced([1, 1], [1], 0)
  expect threes_and_fives().cheapest([1, 10]) == priced([3, 0], [2], 3)
}

test "if cost and waste both tie, the first plan in the list is the cheapest" {
  expect System([[1], [1]], [2]).plan([0]).cheapest([4, 4]) == priced([0, 2], [0], 8)
}

test "a plan that isn't lean isn't picked, though it costs the same and wastes less" {
  system = System([[5], [-1]], [3])
  expect system.plan([0]).cheapest([2, 0]) == priced([1, 0], [2], 2)
  expect system.balances([1, 2])
}

test "counting an item in grams and not kilos gives the same cheapest plan" {
  expect System([[2, 1], [1, 3]], [1, 1]).plan([0, 1]).cheapest([1, 1]) == priced([1, 0], [1, 0], 1)
  expect System([[2000, 1], [1000, 3]], [1000, 1]).plan([0, 1]).cheapest([1, 1])
    == priced([1, 0], [1000, 0], 1)
}

test "waste is rounded down, and an item that no step touches adds none" {
  expect System([[2000, 1, 0], [1000, 3, 0]], [999, 1, -5]).plan([0, 1, 2]).cheapest([1, 1])
    == priced([1, 0], [1001, 0, 5], 1)
}

test "wasting a kilo of one item ties with wasting one of another, so the first plan wins" {
  expect System([[1000, 2], [2000, 1]], [1000, 1]).plan([0, 1]).cheapest([1, 1])
    == priced([0, 1], [1000, 0], 1)
}

test "a partial list gives the cheapest of the plans that it has" {
  expect threes_and_fives(max_size: 2).cheapest([1, 10]) == priced([1, 1], [1], 11)
}

test "a list with no plans has no cheapest plan" {
  expect threes_and_fives(max_size: 1).cheapest([1, 10]) is none
  expect System([[3], [5]], [7]).plan([]).cheapest([1, 10]) is none
  expect System([], [1]).plan([0]).cheapest([]) is none
}

test "running no step costs nothing" {
  expect threes_and_fives(wanted: 0).cheapest([1, 10]) == priced([0, 0], [0], 0)
  expect System([], [-1]).plan([0]).cheapest([]) == priced([], [1], 0)
}

test "there has to be one cost for each step, even if the list is empty" {
  list = threes_and_fives(max_size: each<Size?>(none, 1))
  expect list.cheapest(each<List<Int>>([1], [1, 2, 3], [-1], [])) fails CostError.not_one_per_step
  expect "{CostError.not_one_per_step}" == "there has to be exactly one cost for each step"
}

test "the first negative cost is named, even if the list is empty" {
  list = threes_and_fives(max_size: each<Size?>(none, 1))
  expect list.cheapest([1, -1]) fails CostError.negative_cost(1)
  expect list.cheapest([-2, -1]) fails CostError.negative_cost(0)
  expect list.cheapest([most, Int.min_value()]) fails CostError.negative_cost(1)
  expect "{CostError.negative_cost(1)}" == "the cost of step 1 is negative"
}

test "only the cheapest plan's cost has to fit in an Int" {
  expect threes_and_fives().cheapest([1, most]) == priced([3, 0], [2], 3)
  expect threes_and_fives(wanted: 5).cheapest([most, most]) == priced([0, 1], [0], most)
  expect threes_and_fives(wanted: 10).cheapest([most, 1 << 62]) fails TooLarge {}

  var text = ""
  _ = threes_and_fives().cheapest([most, most]) catch TooLarge(error) { text = "{error}" }
  expect text == "the numbers are too large to work with"
}

test "the cost of a plan that isn't the cheapest needn't even fit in 128 bits" {
  // The last step meets the order at once. The fourth does too, after the most runs of three more.
  steps: List<List<Int>> = [
    [1, 0, 0, 0],
    [-1, 1, 0, 0],
    [0, -1, 1, 0],
    [0, 0, -most, 1],
    [0, 0, 0, 1],
  ]
  list = System(steps, [0, 0, 0, 1]).plan([0, 1, 2, 3])
  expect list.plans.map(plan => plan.counts) == [[0, 0, 0, 0, 1], [most, most, most, 1, 0]]
  expect list.cheapest([most, most, most, 0, 7]) == priced([0, 0, 0, 0, 1], [0, 0, 0, 0], 7)
  expect list.cheapest([0, 0, 0, 6, 7]) == priced([most, most, most, 1, 0], [0, 0, 0, 0], 6)

  only_dear = System(steps[..4], [0, 0, 0, 1]).plan([0, 1, 2, 3])
  expect only_dear.cheapest([most, most, most, 0]) fails TooLarge {}
}

test "waste that adds up to more than an Int still settles a tie" {
  list = System([[1, most, most, most - 1], [1, most, most, most]], [1, 0, 0, 0]).plan([1, 2, 3])
  expect list.cheapest([1, 1]) == priced([1, 0], [0, most, most, most - 1], 1)
}

// The free plan is [2 * most, 2, 0].
test "a list isn't complete while a cheaper plan has a count that doesn't fit" {
  system = System([[1, 0], [-most, 1], [0, 2]], [0, 2])
  list = system.plan_partial([0, 1], Limits { max_candidates: 10_000 })
  expect list.status == :reached_max_candidates
  expect list.cheapest([0, 0, 5]) == priced([0, 0, 1], [0, 0], 5)
}
