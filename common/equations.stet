// The balance equations, of which there is one for each item.
import ./vectors { checked_dot, contains, dot, gross_dot, runs_a_step }

// How much of one item each step makes, and how much of it should be left in the end.
pub data Equation { amounts: List<Int>, wanted: Int }

pub spec fn Equation.amount(self, step: Int) -> Int { @amounts.get(step) else 0 }

// How much more of the item these counts make than is wanted.
pub spec fn Equation.surplus(self, counts: [Int]) -> Int { dot(@amounts, counts) - @wanted }

pub spec fn all_hold(equations: [Equation], counts: [Int]) -> Bool {
  every equation in equations { equation.surplus(counts) == 0 }
}

pub fn check_all(equations: [Equation], counts: [Int]) -> Bool {
  proved require have_steps(equations, counts.size)
  claim if succeeds { result == all_hold(equations, counts) }
  claim if fails {
    any equation in equations { gross_dot(equation.amounts, counts) >= 1 << 127 }
  }

  for equation in equations {
    if checked_dot(equation.amounts, counts) != equation.wanted { return false }
  }

  true
}

pub spec fn have_steps(equations: [Equation], step_count: Int) -> Bool {
  every equation in equations { equation.amounts.size == step_count }
}

// Whether the counts run some step, run none a negative number of times, and balance.
pub spec fn is_solution(equations: [Equation], step_count: Int, counts: [Int]) -> Bool {
  counts.size == step_count and runs_a_step(counts) and all_hold(equations, counts)
}

// Whether the counts are a solution that contains no other.
pub spec fn is_indivisible(equations: [Equation], step_count: Int, counts: [Int]) -> Bool {
  is_solution(equations, step_count, counts) and every part: List<Int> {
    if is_solution(equations, step_count, part) and contains(counts, part) { part == counts }
  }
}

pub spec fn are_equivalent(a: [Equation], b: [Equation], step_count: Int) -> Bool {
  every counts: List<Int> {
    counts.size != step_count or all_hold(a, counts) == all_hold(b, counts)
  }
}
