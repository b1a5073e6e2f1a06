// What it means for counts to solve the equations exactly.
import ../common/equations { Equation, have_steps }
import ../common/vectors { checked_dot, contains, gross_dot, runs_a_step }

pub spec fn all_hold(equations: [Equation], counts: [Int]) -> Bool {
  every equation in equations { equation.surplus(counts) == 0 }
}

pub fn check_all(equations: [Equation], counts: [Int]) -> Bool {
  proved require have_steps(equations, counts.size)
  claim if succeeds { result == all_hold(equations, counts) }
  claim if fails {
    any equation in equations { gross_dot(equation.amounts, counts) >= 1 << 127 }
  }

  for equation in equations {
    if checked_dot(equation.amounts, counts) != equation.wanted { return false }
  }

  true
}

// Whether the counts run some step, run none a negative number of times, and balance.
pub spec fn is_solution(equations: [Equation], step_count: Int, counts: [Int]) -> Bool {
  counts.size == step_count and runs_a_step(counts) and all_hold(equations, counts)
}

// Whether the counts are a solution that contains no other.
pub spec fn is_indivisible(equations: [Equation], step_count: Int, counts: [Int]) -> Bool {
  is_solution(equations, step_count, counts) and every part: List<Int> {
    if is_solution(equations, step_count, part) and contains(counts, part) { part == counts }
  }
}

pub spec fn are_equivalent(a: [Equation], b: [Equation], step_count: Int) -> Bool {
  every counts: List<Int> {
    counts.size != step_count or all_hold(a, counts) == all_hold(b, counts)
  }
}
