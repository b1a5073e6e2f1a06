// Small tables with large orders, which have to be answered within 10 seconds.
import balance { Limits, Plan, System }
import random
import ./helpers/answers { plan }
import ./helpers/brute_force { Problem, combinations, is_part_of, left_by }
import ./helpers/drawing { draw_production, picked, shuffled_positions }
import ./helpers/in_time { plans_in_time, solutions_in_time, solve_partial_in_time }
import ./helpers/tables { last_item, positions, production_line, recycled_circuits, suppliers }

test "a recycling step that only loses doesn't slow a plan" {
  expect plans_in_time(System(recycled_circuits(), [0, 0, 0, 2000]), [0, 1, 2, 3])
    == [plan([2000, 3000, 3000, 2000, 0], [0, 0, 0, 0])]
  expect plans_in_time(System(recycled_circuits(), [0, 0, 0, 2001]), [2])
    == [plan([2001, 3002, 3002, 2001, 0], [0, 0, 1, 0])]
}

test "a stock of circuits may be recycled, though recycling only loses" {
  expect plans_in_time(System(recycled_circuits(), [1, 0, 3, -4]), [0, 1, 2, 3])
      .map(lean => lean.counts)
    == [[0, 0, 0, 0, 1], [1, 2, 2, 0, 0]]
}

test "a tight budget only buys from the cheapest supplier" {
  expect plans_in_time(System(suppliers, [-1000, 500]), [0, 1]) == [plan([500, 0, 0, 0, 0], [0, 0])]
}

test "a budget with a little to spare buys a few parts from the dearer suppliers" {
  plans = plans_in_time(System(suppliers, [-1005, 500]), [0, 1])
  expect plans.size == 18
  expect plans[0] == plan([495, 5, 0, 0, 0], [0, 0])
    and plans[17] == plan([500, 0, 0, 0, 0], [5, 0])
}

test "a budget that's 1 too small for the cheapest supplier has no plan" {
  expect plans_in_time(System(suppliers, [-999, 500]), [0, 1]).is_empty()
}

test "buyers who pay less than any seller asks don't slow a plan" {
  sellers: List<List<Int>> = List.filled_by(24, seller => [-5 - seller, 1])
  buyers: List<List<Int>> = List.filled_by(24, buyer => [1 + buyer % 4, -1])
  expect plans_in_time(System(sellers + buyers, [-15, 3]), [0, 1])
    == [plan([3] + List.filled(47, 0), [0, 0])]
}

test "a line that makes its own power is planned in time" {
  // The last item is power, and the last step burns one of the first item for ten of it.
  steps = production_line(20).map(step => step + [-1]) + [[-1] + last_item(20, 10)]
  expect plans_in_time(System(steps, last_item(20, 100_000) + [0]), positions(21))
    == [plan([322_223] + List.filled(19, 100_000) + [222_223], last_item(21, 7))]
}

test "a line whose batches can't come out even is complete with no candidates" {
  steps: List<List<Int>> = [[2, 0], [-3, 1]]
  basis = solve_partial_in_time(System(steps, [0, 7]), Limits { max_size: 0, max_candidates: 0 })
  expect basis.status == :complete and basis.solutions.is_empty() and basis.cycles.is_empty()
  expect solutions_in_time(System(steps, [0, 8])) == [[12, 8]]
}

test "a plain production line is solved in either order" {
  length = each(20, 30)
  steps = each(production_line(length), production_line(length).reversed())
  expect solutions_in_time(System(steps, last_item(length, 1000))) == [List.filled(length, 1000)]
}

// Searches with the steps in a drawn order, and most items marked. The guesses have to include
// every lean plan.
fn expect_lean_guesses(edit rng: random.Rng, system: System, guesses: [List<Int>]) {
  order = shuffled_positions(edit rng, system.steps.size)
  problem = Problem {
    steps: order.map(step => system.steps[step]),
    wanted: system.wanted,
    marked: positions(system.wanted.size).filter(_ => rng.below(3) > 0),
  }

  var lean = List<Plan>()
  for counts in guesses
      .map(guess => picked(guess, order))
      .sorted_by(each => (each.sum(), each[..])) {
    if problem.as_plan(counts) is some(found)
        and not lean.any(part => is_part_of(part.counts, counts)) {
      lean.push(found)
    }
  }

  expect plans_in_time(System(problem.steps, problem.wanted), problem.marked) == lean
}

test "any recycling that loses is planned in time" (seed: u64) {
  var rng = random.new(seed)
  (iron, cable, batch) = (rng.between(1, 3), rng.between(1, 5), rng.between(1, 4))
  (scrapped, order) = (rng.between(2, 5), rng.between(1000, 5000))
  (iron_back, cable_back) = (rng.below(scrapped * iron), rng.below(scrapped * cable))
  steps: List<List<Int>> = [
    [1, 0, 0, 0],
    [0, 1, 0, 0],
    [0, -1, batch, 0],
    [-iron, 0, -cable, 1],
    [iron_back, 0, cable_back, -scrapped],
  ]

  // Recycling, or making spare circuits, can only help to use up a batch of cable.
  var guesses = List<List<Int>>()
  for recycled in 0..=batch {
    for spare in 0..=batch {
      made = order + recycled * scrapped + spare
      batches = (made * cable - recycled * cable_back).ceil_div(batch)
      guesses.push([made * iron - recycled * iron_back, batches, batches, made, recycled])
    }
  }

  expect_lean_guesses(edit rng, System(steps, [0, 0, 0, order]), guesses)
}

test "any tight budget is planned in time" (seed: u64) {
  var rng = random.new(seed)
  prices = rng.sample(positions(12), 5).map(at => at + 2).sorted()
  (order, spare) = (rng.between(200, 2000), rng.between(-2, 6))

  // Each dearer part, and each part beyond the order, takes at least 1 of the spare money.
  var guesses = List<List<Int>>()
  for dearer in 0..=spare {
    for counts in combinations(4, dearer) {
      for beyond in 0..=spare - dearer { guesses.push([order + beyond - dearer] + counts) }
    }
  }

  system = System(prices.map(price => [-price, 1]), [-prices[0] * order - spare, order])
  expect_lean_guesses(edit rng, system, guesses)
}

test "any production with no choice and no loop is solved in time" (seed: u64) {
  var rng = random.new(seed)
  length = rng.between(16, 30)
  steps = draw_production(edit rng, length, most: 3)
  counts = List.filled_by(length, _ => rng.below(2000))
  var wanted = left_by(steps, counts, length).map(amount => Int(amount))

  (step_order, item_order) =
    (shuffled_positions(edit rng, length), shuffled_positions(edit rng, length))
  shuffled = step_order.map(step => picked(steps[step], item_order))
  expect solutions_in_time(System(shuffled, picked(wanted, item_order)))
    == [picked(counts, step_order)]
  expect solutions_in_time(System(shuffled)).is_empty()

  // The later steps would run as before, so one more of an item takes part of a batch.
  item = rng.below(length)
  if steps[item][item] == 1 { return }
  wanted[item] += 1
  expect solutions_in_time(System(shuffled, picked(wanted, item_order))).is_empty()
}
