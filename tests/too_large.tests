// Orders whose plans or solutions have numbers that don't fit in an Int.
import balance { Limits, Status, System, TooLarge }
import big { Integer }
import random
import ./helpers/answers { plan }
import ./helpers/drawing { draw_production, picked, shuffled_positions }
import ./helpers/in_time {
  plan_partial_in_time, plans_in_time, solutions_in_time, solve_partial_in_time,
}
import ./helpers/tables { last_item, positions, production_line }

const steep: List<List<Int>> = [[1, 0, 0], [-100_000_000, 1, 0], [0, -100_000_000, 1]]

test "the largest order whose counts fit is planned" {
  expect plans_in_time(System(steep, [0, 0, 922]), [0, 1, 2])
    == [plan([9_220_000_000_000_000_000, 92_200_000_000, 922], [0, 0, 0])]
}

test "an order whose counts don't fit is refused, with or without marks" {
  var text = ""
  system = System(steep, [0, 0, each(923, 10_000)])
  _ = plans_in_time(system, each<List<Int>>([0, 1, 2], [])) catch TooLarge(error) {
    text = "{error}"
    []
  }

  expect text == "the numbers are too large to work with"
}

test "a line of 20 steps that each consume ten is refused as too large" {
  system = System(production_line(20, consumed: 10), last_item(20, 1))
  expect plans_in_time(system, positions(20)) fails TooLarge {}
}

test "a line is refused if its counts only outgrow an Int since its batches have to come out even" {
  // The last step has to run a multiple of 3^(length - 1) times, and the first of 10^(length - 1).
  short = plans_in_time(System(production_line(19, made: 3, consumed: 10), last_item(19, 1)), [18])
  expect short.size == 1 and short[0].counts[0] == 10.pow(18) and short[0].counts[18] == 3.pow(18)

  long = System(production_line(20, made: 3, consumed: 10), last_item(20, 1))
  expect plans_in_time(long, [19]) fails TooLarge {}
}

test "counts are refused if they outgrow an Int since batches come out even for two steps at once" {
  steps: List<List<Int>> = [
    [1009, 0, 0, 0],
    [-871_001, 1013, 0, 0],
    [-70, -837_001, 1019, 0],
    [0, -577, -629_001, 1],
  ]

  // The last step has to run a multiple of all three batches, and the first step 440 million times
  // as often.
  expect plans_in_time(System(steps, [0, 0, 0, 1]), [3]).map(lean => lean.counts[3])
    == [1009 * 1013 * 1019]
  expect plans_in_time(System(steps, [0, 0, 0, 20_900_000_000]), [3]) fails TooLarge {}
}

test "a single step that has to run 2^63 times is refused as too large" {
  expect plans_in_time(System([[-1]], [Int.min_value()]), []) fails TooLarge {}
}

test "a plan that fits doesn't make a list complete without one that doesn't" {
  expect plans_in_time(System(steep + [[0, 0, 10_000]], [0, 0, 10_000]), [
    0, 1, 2,
  ]) fails TooLarge {}
}

test "items that can never come out even together have no plan, however large the counts" {
  steps: List<List<Int>> = [[0, 4, 0], [3, -51_092_393, 0], [-87_528_689, -21_859_269, 4]]
  expect plans_in_time(System(steps, [2, 0, each(5225, 1_000_000)]), [2]).is_empty()
}

test "an order with no plan gets an empty list, however large the counts on the way" {
  expect plans_in_time(System(steep[1..], [0, 0, 10_000]), [0, 1, 2]).is_empty()

  losing_loop = System([[-100_000_000, 1], [1, -100_000_000]], [10_000, 0])
  expect plans_in_time(losing_loop, [0, 1]).is_empty()
}

test "a search with a limit gets its partial list, though a lean plan's count doesn't fit" {
  small = System(steep, [0, 0, 10_000]).plan_partial([0, 1, 2], Limits { max_size: 1000 })
  expect small.plans.is_empty() and small.status == :reached_max_size

  brief = System(steep + [[0, 0, 10_000]], [0, 0, 10_000])
    .plan_partial([0, 1, 2], Limits { max_candidates: 1000 })
  expect brief.plans == [plan([0, 0, 0, 1], [0, 0, 0])] and brief.status == :reached_max_candidates
}

test "one plan whose leftover doesn't fit refuses the list, unless max_size leaves it out" {
  steps: List<List<Int>> = [[1, 0, 100_000_000], [-10_000, 1, 0], [0, 100_000_000, 0]]
  system = System(steps, [0, 100_000_000, 0])
  expect plans_in_time(system, [0, 1, 2]) fails TooLarge {}
  expect plan_partial_in_time(system, [0, 1, 2], Limits { max_candidates: 1000 }) fails TooLarge {}

  small = plan_partial_in_time(system, [0, 1, 2], Limits { max_size: 5 })
  expect small.plans == [plan([0, 0, 1], [0, 0, 0])] and small.status == :reached_max_size
}

test "the largest order whose counts fit is solved" {
  expect solutions_in_time(System(steep, [0, 0, 922]))
    == [[9_220_000_000_000_000_000, 92_200_000_000, 922]]
}

test "a solution whose counts don't fit isn't refused, and its search stops at a limit" {
  (limits, status) = each<(Limits, Status)>(
    (Limits { max_candidates: 1000 }, :reached_max_candidates),
    (Limits { max_size: 1000 }, :reached_max_size),
  )

  basis = solve_partial_in_time(System(steep, [0, 0, 923]), limits)
  expect basis.status == status and basis.solutions.is_empty() and basis.cycles.is_empty()
}

// The fewest runs that meet an order for the last item, worked out from the last step back, and
// whether they leave nothing over.
fn fewest_runs(steps: [List<Int>], order: Int) -> (List<Integer>, Bool) {
  var needed = last_item(steps.size, order).map(amount => Integer.from_int(amount))
  var counts = List<Integer>(), is_exact = true
  for step in reverse 0..steps.size {
    batch = Integer.from_int(steps[step][step])
    batches = needed[step].neg().div_rem_floor(batch) else panic("each step makes its item")
    runs = batches.quotient.neg()
    is_exact = is_exact and batches.remainder.is_zero()
    for item in 0..step {
      needed[item] = needed[item].sub(runs.mul_int(steps[step][item]))
    }

    counts.insert(0, runs)
  }

  (counts, is_exact)
}

// The counts come to anything from a few bits to several hundred.
test "production with no choice and no loop is planned, or refused just if a count is too large" (
  seed: u64,
) {
  var rng = random.new(seed)
  (length, order) = (rng.between(2, 20), rng.between(1, 10_000))
  var steps = draw_production(edit rng, length, most: 1 << rng.between(1, 27))
  (counts, is_exact) = fewest_runs(steps, order)

  // The first step may also use up a stock, which only lasts for a trillion runs.
  (is_marked, has_stock) = (rng.below(2) == 0, rng.below(3) == 0)
  for step, edit amounts in steps { amounts.push(-Int(has_stock and step == 0)) }
  stock = 1_000_000_000_000
  runs_out = has_stock and counts[0].compare(Integer.from_int(stock)) > 0

  step_order = shuffled_positions(edit rng, length)
  system = System(step_order.map(step => steps[step]), last_item(length, order) + [-stock])
  marked = if is_marked { positions(length + 1) } else { [length] }
  fitting = counts.filter_map(count => count.to_int())
  if runs_out or not (is_marked or is_exact) {
    expect plans_in_time(system, marked).is_empty()
  } else if fitting.size < length {
    expect plans_in_time(system, marked) fails TooLarge {}
  } else {
    expect plans_in_time(system, marked).map(lean => lean.counts) == [picked(fitting, step_order)]
  }
}
