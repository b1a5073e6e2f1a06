// Why a search of modest numbers never overflows. Nothing here is compiled.
//
// A step is only added if it works against the surpluses, so it adds at most its own square to the
// imbalance. That leaves room in 128 bits for as many steps as a count can hold, and no slope is
// larger than the mean of the imbalance and the step's square.
import ../common/equations { Equation, have_steps }
import ../common/vectors { magnitude }
import ./steering { imbalance_after_adding, imbalance_of, overlap_of, slope_after_adding, slope_of }

// Whether the squares of what's wanted, and of each step's amounts, add up to little enough.
pub spec fn are_modest(equations: [Equation], step_count: Int) -> Bool {
  equations.sum(equation => equation.wanted * equation.wanted) <= 1 << 124
    and every step in 0..step_count { overlap_of(equations, step, step) <= 1 << 63 }
}

// The most imbalance that a candidate of this size can have, if the equations are modest.
pub spec fn most_imbalance(size: Int) -> Int { (1 << 124) + size * (1 << 63) }

pub proof fn slope_is_within_squares(equations: [Equation], counts: [Int], step: Int) {
  claim 2 * magnitude(slope_of(equations, counts, step))
    <= imbalance_of(equations, counts) + overlap_of(equations, step, step)

  if equations.last() is some(last) {
    slope_is_within_squares(equations[..equations.size - 1], counts, step)
  }
}

pub proof fn first_few_are_modest(equations: [Equation], step_count: Int, count: Int) {
  require 0 <= count <= equations.size
  claim if are_modest(equations, step_count) { are_modest(equations[..count], step_count) }
  decreases equations.size

  if count < equations.size {
    spec others = equations[..equations.size - 1]
    first_few_are_modest(others, step_count, count)
  }
}

// Each running total fits while the candidate that runs no step is worked out.
pub proof fn start_has_room(equations: [Equation], zeros: [Int], count: Int) {
  require 0 <= count <= equations.size, every n in zeros { n == 0 }

  spec first = equations[..count]
  claim if are_modest(equations, zeros.size) {
    imbalance_of(first, zeros) <= most_imbalance(0)
      and every step in 0..zeros.size { magnitude(slope_of(first, zeros, step)) <= 1 << 124 }
  }

  first_few_are_modest(equations, zeros.size, count)
  sum_same(
    first,
    equation => equation.surplus(zeros) * equation.surplus(zeros),
    equation => equation.wanted * equation.wanted,
  )

  prove every step in 0..zeros.size {
    2 * magnitude(slope_of(first, zeros, step))
      <= imbalance_of(first, zeros) + overlap_of(first, step, step)
  } by {
    slope_is_within_squares(first, zeros, step)
  }
}

// Each number fits while a helpful step is added.
pub proof fn step_has_room(equations: [Equation], counts: [Int], size: Int, step: Int) {
  require have_steps(equations, counts.size), 0 <= step < counts.size, size <= Int.max_value()
  require are_modest(equations, counts.size),
    imbalance_of(equations, counts) <= most_imbalance(size)
  require slope_of(equations, counts, step) < 0 or imbalance_of(equations, counts) == 0

  spec growth = 2 * slope_of(equations, counts, step) + overlap_of(equations, step, step)
  claim 0 <= imbalance_of(equations, counts) + growth <= most_imbalance(size + 1)
  claim every other in 0..counts.size {
    magnitude(slope_of(equations, counts, other) + overlap_of(equations, step, other)) <= 1 << 126
  }

  spec after = counts.with_item_at(step, counts[step] + 1)
  imbalance_after_adding(equations, counts, after, step)
  slope_after_adding(equations, counts, after, step, step)
  slope_is_within_squares(equations, counts, step)
  prove every other in 0..counts.size {
    magnitude(slope_of(equations, counts, other) + overlap_of(equations, step, other)) <= 1 << 126
  } by {
    slope_after_adding(equations, counts, after, step, other)
    slope_is_within_squares(equations, after, other)
  }
}
