// Solves equations that leave no choice, without a search.
//
// If an equation has just one step whose count isn't known, it gives that count. In production with
// no choice and no loop, that settles every step in turn, from the last one back. A search would
// try every order in which their runs could be added.
import big { Integer }
import ../common/equations { Equation, have_steps }
import ../common/huge { as_ints, divide, exact_division, is_negative, shortfall, values }
import ../common/vectors { magnitude }
import ./solutions { is_solution }

pub type Substitution =
  | only_solution(List<Int>)
  | no_solution
  // Some step can't be settled this way, or the solution has a count that doesn't fit in an Int.
  | needs_search

pub fn solve_by_substitution(equations: [Equation], step_count: Size) -> Substitution {
  proved require have_steps(equations, step_count)
  claim result.is_true_of(equations, step_count)

  // The counts may have any size, since they can outgrow an Int before one shows that there's no
  // solution. Those that aren't known yet are 0.
  var counts = List.filled(step_count, Integer.from_int(0))
  var is_known = List.filled(step_count, false)
  while is_known.has(false) {
    invariant are_settled(values(counts), is_known, equations)

    (item, step) = next_to_settle(equations, is_known) else return :needs_search
    proof only_unknown_makes_up_shortfall(values(counts), is_known, equations, item, step)
    equation = equations[item]
    amount = equation.amounts[step]
    total = still_wanted(equation, counts)
    runs = divide(if amount > 0 { total } else { total.neg() }, Integer.from_int(amount).abs())
    prove every solution: List<Int> {
      if is_solution(equations, step_count, solution) {
        runs.quotient.value() == solution[step] and runs.remainder.value() == 0
      }
    } by {
      exact_division(
        solution[step],
        magnitude(amount),
        runs.quotient.value(),
        runs.remainder.value(),
      )
    }

    if is_negative(runs.quotient) or not runs.remainder.is_zero() { return :no_solution }
    counts[step] = runs.quotient
    is_known[step] = true
  }

  if equations.any(equation => not still_wanted(equation, counts).is_zero()) { return :no_solution }

  solution = as_ints(counts) else return :needs_search
  if solution.all(count => count == 0) { :no_solution } else { :only_solution(solution) }
}

// How much more of the item is wanted than these counts leave.
fn still_wanted(equation: Equation, counts: [Integer]) -> Integer {
  proved require equation.amounts.size == counts.size
  claim result.value() == -equation.surplus(values(counts))

  shortfall(Integer.from_int(equation.wanted), equation.amounts, counts)
}

// The first equation that has just one step whose count isn't known, and that step.
fn next_to_settle(equations: [Equation], is_known: [Bool]) -> (Size, Size)? {
  proved require have_steps(equations, is_known.size)
  claim if result is some((item, step)) {
    item < equations.size and is_only_unknown(step, equations[item], is_known)
  }

  for item, equation in equations {
    if only_unknown(equation, is_known) is some(step) { return (item, step) }
  }

  none
}

fn only_unknown(equation: Equation, is_known: [Bool]) -> Size? {
  proved require equation.amounts.size == is_known.size
  claim if result is some(step) { is_only_unknown(step, equation, is_known) }

  var found: Size? = none
  for step, amount in equation.amounts {
    invariant (found else -1) < step and every other in 0..step {
      (equation.amount(other) != 0 and not is_known[other]) == (found == other)
    }

    if amount == 0 or is_known[step] { continue }
    if found is not none { return none }
    found = step
  }

  found
}

pub spec fn Substitution.is_true_of(self, equations: [Equation], step_count: Int) -> Bool {
  self is :needs_search or every counts: List<Int> {
    is_solution(equations, step_count, counts) == (self is :only_solution(only) and only == counts)
  }
}

spec fn is_only_unknown(step: Int, equation: Equation, is_known: [Bool]) -> Bool {
  is_known.get(step) == false and every other in 0..is_known.size {
    (equation.amount(other) != 0 and not is_known[other]) == (other == step)
  }
}

// Whether every solution has the counts that are known, and the others are still 0.
spec fn are_settled(counts: [Int], is_known: [Bool], equations: [Equation]) -> Bool {
  counts.size == is_known.size
    and (every step, count in counts { count >= 0 and (is_known[step] or count == 0) })
    and every solution: List<Int> {
      if is_solution(equations, counts.size, solution) {
        every step, count in counts { not is_known[step] or solution[step] == count }
      }
    }
}

proof fn only_unknown_makes_up_shortfall(
  counts: [Int],
  is_known: [Bool],
  equations: [Equation],
  item: Int,
  step: Int,
) {
  require have_steps(equations, counts.size), are_settled(counts, is_known, equations)
  require 0 <= item < equations.size, is_only_unknown(step, equations[item], is_known)

  spec equation = equations[item]
  claim every solution: List<Int> {
    if is_solution(equations, counts.size, solution) {
      solution[step] * equation.amounts[step] == -equation.surplus(counts)
    }
  } by {
    sum_differs_at(
      range_list(0, counts.size),
      step,
      at => (equation.amounts.get(at) else 0) * (solution.get(at) else 0),
      at => (equation.amounts.get(at) else 0) * (counts.get(at) else 0),
    )
  }
}
