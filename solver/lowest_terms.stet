// Takes the units out of all the equations of a search for solutions, and shows that this costs it
// no headroom.
import ../common/equations { Equation, have_steps }
import ../common/units { is_reduced_from, reduce }
import ./headroom { are_modest }
import ./solutions { are_equivalent }
import ./steering { overlap_of }

pub fn in_lowest_terms(equations: [Equation], step_count: ProofOnly<Size>) -> List<Equation> {
  proved require have_steps(equations, step_count)
  claim have_steps(result, step_count) and are_equivalent(result, equations, step_count)
  claim if are_modest(equations, step_count) { are_modest(result, step_count) }

  reduced = equations.map(equation => reduce(equation))
  proof smaller_equations_are_modest(reduced, equations, step_count)
  reduced
}

proof fn smaller_equations_are_modest(reduced: [Equation], equations: [Equation], step_count: Int) {
  require reduced.size == equations.size
  require every at, equation in equations { is_reduced_from(reduced[at], equation) }
  claim reduced.sum(equation => equation.wanted * equation.wanted)
    <= equations.sum(equation => equation.wanted * equation.wanted)
  claim every step in 0..step_count {
    overlap_of(reduced, step, step) <= overlap_of(equations, step, step)
  }

  if equations.size > 0 {
    smaller_equations_are_modest(
      reduced[..reduced.size - 1],
      equations[..equations.size - 1],
      step_count,
    )
  }
}
