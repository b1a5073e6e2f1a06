// The measures that the search steers by, and why steering by them misses no solution. Nothing here
// is compiled.
import ../common/equations { Equation, have_steps }
import ../common/vectors { contains, dot_after_runs }
import ./solutions { all_hold }

// The sum of the squares of each item's surplus.
pub spec fn imbalance_of(equations: [Equation], counts: [Int]) -> Int {
  equations.sum(equation => equation.surplus(counts) * equation.surplus(counts))
}

// The dot product of what a step makes with the surpluses. It's negative if the step works against
// them.
pub spec fn slope_of(equations: [Equation], counts: [Int], step: Int) -> Int {
  equations.sum(equation => equation.surplus(counts) * equation.amount(step))
}

// The dot product of what two steps make.
pub spec fn overlap_of(equations: [Equation], step: Int, other: Int) -> Int {
  equations.sum(equation => equation.amount(step) * equation.amount(other))
}

pub proof fn slope_after_adding(
  equations: [Equation],
  before: [Int],
  after: [Int],
  step: Int,
  other: Int,
) {
  require have_steps(equations, before.size), 0 <= step < before.size
  require after == before.with_item_at(step, before[step] + 1)
  claim slope_of(equations, after, other)
    == slope_of(equations, before, other) + overlap_of(equations, step, other)

  if equations.last() is some(last) {
    slope_after_adding(equations[..equations.size - 1], before, after, step, other)
    dot_after_runs(last.amounts, before, after, step, 1)
  }
}

pub proof fn imbalance_after_adding(equations: [Equation], before: [Int], after: [Int], step: Int) {
  require have_steps(equations, before.size), 0 <= step < before.size
  require after == before.with_item_at(step, before[step] + 1)
  claim imbalance_of(equations, after)
    == imbalance_of(equations, before)
      + slope_of(equations, before, step)
      + slope_of(equations, after, step)

  if equations.last() is some(last) {
    imbalance_after_adding(equations[..equations.size - 1], before, after, step)
    dot_after_runs(last.amounts, before, after, step, 1)
  }
}

pub proof fn no_imbalance_means_balanced(equations: [Equation], counts: [Int]) {
  claim imbalance_of(equations, counts) >= 0
  claim (imbalance_of(equations, counts) == 0) == all_hold(equations, counts)

  if equations.last() is some(last) {
    no_imbalance_means_balanced(equations[..equations.size - 1], counts)
  }
}

spec fn distance(counts: [Int], goal: [Int], step: Int) -> Int {
  (goal.get(step) else 0) - (counts.get(step) else 0)
}

// The sum of the slopes along the way from counts to a goal, over the first few steps.
spec fn slope_toward(equations: [Equation], counts: [Int], goal: [Int], steps: Int) -> Int {
  if steps <= 0 { return 0 }
  slope_toward(equations, counts, goal, steps - 1)
    + distance(counts, goal, steps - 1) * slope_of(equations, counts, steps - 1)
}

// Going all the way to a solution undoes each surplus, so the slopes add up to minus the imbalance.
proof fn slope_toward_solution(equations: [Equation], counts: [Int], solution: [Int]) {
  require have_steps(equations, counts.size),
    solution.size == counts.size,
    all_hold(equations, solution)
  claim slope_toward(equations, counts, solution, counts.size) == -imbalance_of(equations, counts)

  if equations.last() is some(last) {
    slope_toward_solution(equations[..equations.size - 1], counts, solution)
    slope_toward_by_last(equations, counts, solution, counts.size)
    change_is_difference(last, counts, solution, counts.size)
  }
}

// How much the amount of an item changes on the way from counts to a goal, over the first few
// steps.
spec fn change_toward(equation: Equation, counts: [Int], goal: [Int], steps: Int) -> Int {
  if steps <= 0 { return 0 }
  change_toward(equation, counts, goal, steps - 1)
    + distance(counts, goal, steps - 1) * equation.amount(steps - 1)
}

proof fn change_is_difference(equation: Equation, counts: [Int], goal: [Int], steps: Int) {
  require steps >= 0

  spec amounts = equation.amounts
  claim change_toward(equation, counts, goal, steps)
    == range_list(0, steps).sum(i => (amounts.get(i) else 0) * (goal.get(i) else 0))
      - range_list(0, steps).sum(i => (amounts.get(i) else 0) * (counts.get(i) else 0))

  if steps > 0 { change_is_difference(equation, counts, goal, steps - 1) }
}

proof fn slope_toward_by_last(equations: [Equation], counts: [Int], goal: [Int], steps: Int) {
  require equations.size > 0, steps >= 0

  spec last = equations[equations.size - 1]
  spec others = equations[..equations.size - 1]
  claim slope_toward(equations, counts, goal, steps)
    == slope_toward(others, counts, goal, steps)
      + last.surplus(counts) * change_toward(last, counts, goal, steps)

  if steps > 0 { slope_toward_by_last(equations, counts, goal, steps - 1) }
}

// If unbalanced counts are part of a solution, one of the steps that they lack has a negative
// slope.
pub proof fn some_missing_step_helps(equations: [Equation], counts: [Int], solution: [Int]) {
  require have_steps(equations, counts.size), contains(solution, counts)
  require all_hold(equations, solution), not all_hold(equations, counts)
  claim any step in 0..counts.size {
    counts[step] < solution[step] and slope_of(equations, counts, step) < 0
  }

  no_imbalance_means_balanced(equations, counts)
  slope_toward_solution(equations, counts, solution)
}
