// Divides an equation by its common factor, so that the units in which an item is counted don't
// change a search. Very small units would otherwise make its numbers too large to even out.
import ./equations { Equation }
import ./vectors { dot_of_sum }

pub fn reduce(equation: Equation) -> Equation {
  claim is_reduced_from(result, equation)

  factor = common_factor(equation.amounts + [equation.wanted])
  reduced = Equation {
    amounts: equation.amounts.map(amount => amount / factor),
    wanted: equation.wanted / factor,
  }

  proof after_dividing(reduced, factor, equation)
  reduced
}

// Reduces an equation that may have a surplus. The steps only leave multiples of their own common
// factor, so what's wanted can be rounded up to one.
pub fn reduce_at_least(equation: Equation) -> Equation {
  claim result.amounts.size == equation.amounts.size
  claim every counts: List<Int> {
    (result.surplus(counts) >= 0) == (equation.surplus(counts) >= 0)
  }

  factor = common_factor(equation.amounts)
  reduced = Equation {
    amounts: equation.amounts.map(amount => amount / factor),
    wanted: equation.wanted.ceil_div(factor),
  }

  proof after_rounding_up(reduced, factor, equation)
  reduced
}

// The greatest common factor that fits in an Int, or 1 if the numbers are all zero.
fn common_factor(numbers: [Int]) -> Int {
  claim result > 0 and every number in numbers { number % result == 0 }

  Int.of(max(greatest_factor(numbers), 1)) else (1 << 62)
}

// It's 0 if the numbers are all zero, and 2^63 if the only other one is the least Int.
pub fn greatest_factor(numbers: [Int]) -> i128 {
  claim is_greatest_factor(result, numbers)
  claim result <= 1 << 63

  var factor = 0, has_least = false
  for at, number in numbers {
    invariant factor >= 0 and has_least == numbers[..at].has(Int.min_value())
    invariant every done in numbers[..at] { done == Int.min_value() or divides(factor, done) }
    invariant every other: Int {
      if other > 0 and every done in numbers[..at] { divides(other, done) } {
        divides(other, factor)
      }
    }

    if number == Int.min_value() { has_least = true } else { factor = factor.gcd(number) }
  }

  // gcd refuses the least Int, but its remainder has the same factors in common.
  if not has_least { return factor }
  if factor == 0 { 1 << 63 } else { factor.gcd(Int.min_value() % factor) }
}

// Whether the factor divides each number and no larger one does, or it and they are all zero.
pub spec fn is_greatest_factor(factor: Int, numbers: [Int]) -> Bool {
  if every number in numbers { number == 0 } { return factor == 0 }
  factor > 0 and (every number in numbers { divides(factor, number) }) and every other: Int {
    other <= factor or any number in numbers { not divides(other, number) }
  }
}

pub spec fn divides(factor: Int, number: Int) -> Bool {
  if factor == 0 { number == 0 } else { number % factor == 0 }
}

// Whether an equation says the same as another, in numbers that are no larger.
pub spec fn is_reduced_from(reduced: Equation, equation: Equation) -> Bool {
  reduced.amounts.size == equation.amounts.size
    and reduced.wanted * reduced.wanted <= equation.wanted * equation.wanted
    and (every step, amount in reduced.amounts {
      amount * amount <= equation.amounts[step] * equation.amounts[step]
    })
    and every counts: List<Int> {
      (reduced.surplus(counts) == 0) == (equation.surplus(counts) == 0)
    }
}

proof fn after_dividing(reduced: Equation, factor: Int, equation: Equation) {
  require factor > 0, reduced.amounts.size == equation.amounts.size
  require equation.wanted == factor * reduced.wanted
  require every step, amount in equation.amounts { amount == factor * reduced.amounts[step] }
  claim is_reduced_from(reduced, equation)

  prove every counts: List<Int> {
    equation.surplus(counts) == factor * reduced.surplus(counts)
  } by {
    dot_of_sum(equation.amounts, reduced.amounts, factor - 1, reduced.amounts, counts)
  }
}

proof fn after_rounding_up(reduced: Equation, factor: Int, equation: Equation) {
  require factor > 0, reduced.amounts.size == equation.amounts.size
  require factor * (reduced.wanted - 1) < equation.wanted <= factor * reduced.wanted
  require every step, amount in equation.amounts { amount == factor * reduced.amounts[step] }
  claim every counts: List<Int> {
    (reduced.surplus(counts) >= 0) == (equation.surplus(counts) >= 0)
  } by {
    dot_of_sum(equation.amounts, reduced.amounts, factor - 1, reduced.amounts, counts)
  }
}
