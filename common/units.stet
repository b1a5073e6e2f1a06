// Divides an equation by its common factor, so that the units in which an item is counted don't
// change a search. Very small units would otherwise make its numbers too large to even out.
import ./equations { Equation }
import ./factors { greatest_factor }
import ./vectors { dot_of_sum }

pub fn reduce(equation: Equation) -> Equation {
  claim is_reduced_from(result, equation)

  factor = coarsest_unit(equation.amounts + [equation.wanted])
  reduced = Equation {
    amounts: equation.amounts.map(amount => amount / factor),
    wanted: equation.wanted / factor,
  }

  proof after_dividing(reduced, factor, equation)
  reduced
}

// Reduces an equation that may have a surplus. The steps only leave multiples of their own common
// factor, so what's wanted can be rounded up to one.
pub fn reduce_at_least(equation: Equation) -> Equation {
  claim result.amounts.size == equation.amounts.size
  claim every counts: List<Int> {
    (result.surplus(counts) >= 0) == (equation.surplus(counts) >= 0)
  }

  factor = coarsest_unit(equation.amounts)
  reduced = Equation {
    amounts: equation.amounts.map(amount => amount / factor),
    wanted: equation.wanted.ceil_div(factor),
  }

  proof after_rounding_up(reduced, factor, equation)
  reduced
}

// What to divide the numbers by. That's their greatest common factor, but 1 if they're all zero,
// and half of it if it doesn't fit in an Int.
fn coarsest_unit(numbers: [Int]) -> Int {
  claim result > 0 and every number in numbers { number % result == 0 }

  Int.of(max(greatest_factor(numbers), 1)) else (1 << 62)
}

// Whether an equation says the same as another, in numbers that are no larger.
pub spec fn is_reduced_from(reduced: Equation, equation: Equation) -> Bool {
  reduced.amounts.size == equation.amounts.size
    and reduced.wanted * reduced.wanted <= equation.wanted * equation.wanted
    and (every step, amount in reduced.amounts {
      amount * amount <= equation.amounts[step] * equation.amounts[step]
    })
    and every counts: List<Int> {
      (reduced.surplus(counts) == 0) == (equation.surplus(counts) == 0)
    }
}

proof fn after_dividing(reduced: Equation, factor: Int, equation: Equation) {
  require factor > 0, reduced.amounts.size == equation.amounts.size
  require equation.wanted == factor * reduced.wanted
  require every step, amount in equation.amounts { amount == factor * reduced.amounts[step] }
  claim is_reduced_from(reduced, equation)

  prove every counts: List<Int> {
    equation.surplus(counts) == factor * reduced.surplus(counts)
  } by {
    dot_of_sum(equation.amounts, reduced.amounts, factor - 1, reduced.amounts, counts)
  }
}

proof fn after_rounding_up(reduced: Equation, factor: Int, equation: Equation) {
  require factor > 0, reduced.amounts.size == equation.amounts.size
  require factor * (reduced.wanted - 1) < equation.wanted <= factor * reduced.wanted
  require every step, amount in equation.amounts { amount == factor * reduced.amounts[step] }
  claim every counts: List<Int> {
    (reduced.surplus(counts) >= 0) == (equation.surplus(counts) >= 0)
  } by {
    dot_of_sum(equation.amounts, reduced.amounts, factor - 1, reduced.amounts, counts)
  }
}
