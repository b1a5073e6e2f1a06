// Uses each call, field and error that README.md names. test/new_project.sh runs these from another
// project too, which can only reach what the package makes public.
import balance {
  Basis, BreakdownError, CostError, Limits, NoSuchItem, PlanList, ShapeError, Status, System,
  TooLarge, TrimError,
}

fn two_items() -> System { System([[2, 0], [1, 1], [0, 3]], wanted: [3, 4]) }

test "the README's rolls have one solution, and four lean plans" {
  basis: Basis = two_items().solve()
  expect basis.solutions == [[1, 1, 1]] and basis.cycles.is_empty() and basis.status == :complete
  expect two_items().balances([1, 1, 1]) and not two_items().balances([0, 3, 1])

  list: PlanList = two_items().plan(marked: [0, 1])
  expect list.status == :complete
  expect list.plans.map(plan => plan.counts) == [[1, 1, 1], [0, 3, 1], [0, 4, 0], [2, 0, 2]]
  expect list.plans.map(plan => plan.leftovers) == [[0, 0], [0, 2], [1, 0], [1, 2]]
  expect list == two_items().plan(marked: [0, 1]) and list != two_items().plan(marked: [0])
}

test "a caller can trim a larger plan, and tell when the counts are no plan" {
  list = two_items().plan(marked: [0, 1])
  trimmed = list.trim([2, 0, 5])
  expect trimmed.plan.counts == [2, 0, 2] and trimmed.dropped == [0, 0, 3]
  expect list.trim([1, 1, 0]) fails TrimError.not_a_plan
}

test "a caller can read the cheapest plan's counts, leftovers and cost" {
  best = two_items().plan(marked: [0, 1]).cheapest(costs: [1, 5, 1]) else panic("there are plans")
  expect best.plan.counts == [2, 0, 2] and best.plan.leftovers == [1, 2] and best.cost == 4
}

test "a caller can tell why costs are refused, and read the position of a negative one" {
  list = two_items().plan(marked: [0, 1])
  expect list.cheapest([1, 5]) fails CostError.not_one_per_step

  var position: Int? = none
  _ = list.cheapest([1, 0, -1]) catch :negative_cost(step) {
    position = step
    none
  }

  expect position == 2
}

test "a caller can read the position of a mark that isn't an item" {
  var position: Int? = none
  _ = two_items().plan(marked: [1, 2]) catch NoSuchItem(error) { position = error.position }
  expect position == 2
}

test "a caller can break a solution down, and tell when the counts are no solution" {
  basis = two_items().solve()
  expect basis.break_down([1, 1, 1]).map(piece => (piece.times, piece.counts)) == [(1, [1, 1, 1])]
  expect basis.break_down([0, 3, 1]) fails BreakdownError.not_a_solution
}

test "a partial list says which limit it reached, and what it lacks" {
  (limits, status) = each<(Limits, Status)>(
    (Limits { max_size: 2 }, :reached_max_size),
    (Limits { max_candidates: 0 }, :reached_max_candidates),
  )

  basis = two_items().solve_partial(limits)
  expect basis.status == status
  expect basis.break_down([1, 1, 1]) fails BreakdownError.missing_piece

  list = two_items().plan_partial(marked: [0, 1], limits)
  expect list.status == status
  expect list.trim([2, 0, 5]) fails TrimError.no_plan_inside
}

test "a caller can tell why a table's shape is refused" {
  expect System([[1, 2], [3]]) fails ShapeError.uneven_step(1)
  expect System([[1, 2]], wanted: [3]) fails ShapeError.uneven_wanted
}

const most = Int.max_value()

test "a leftover that needs more than 64 bits is too large" {
  list = System([[1, most]], wanted: [1, 0]).plan(marked: [0, 1])
  expect list.plans.map(plan => (plan.counts, plan.leftovers)) == [([1], [0, most])]

  var text = ""
  _ = System([[1, most]], wanted: [2, 0]).plan(marked: [0, 1]) catch TooLarge(error) {
    text = "{error}"
  }

  expect text == "the numbers are too large to work with"
}

test "a sum that needs more than 128 bits is too large" {
  var text = ""
  _ = System([[most], [most], [most]]).balances([most, most, most]) catch TooLarge(error) {
    text = "{error}"
  }

  expect text == "the numbers are too large to work with"
}
