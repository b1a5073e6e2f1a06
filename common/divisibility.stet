// What it means for one number to divide another, and what follows from that. Nothing here is
// compiled.
import ./vectors { dot_of_first, magnitude }

pub spec fn divides(factor: Int, number: Int) -> Bool {
  if factor == 0 { number == 0 } else { number % factor == 0 }
}

// How many times a factor is in one of its multiples.
pub spec fn times_in(multiple: Int, factor: Int) -> Int {
  claim if divides(factor, multiple) { multiple == result * factor }

  if factor == 0 { 0 } else { multiple / factor }
}

pub proof fn is_times_in(number: Int, factor: Int, quotient: Int) {
  require factor > 0, 0 <= number - quotient * factor < factor
  claim if divides(factor, number) {
    quotient == times_in(number, factor) and number == quotient * factor
  }
}

pub proof fn divides_multiple(factor: Int, times: Int) { claim divides(factor, times * factor) }

pub proof fn negating_keeps_factor(factor: Int, number: Int) {
  claim if divides(factor, number) { divides(factor, -number) }
}

pub proof fn divides_in_turn(a: Int, b: Int, c: Int) {
  claim if divides(a, b) and divides(b, c) { divides(a, c) }
}

proof fn divides_sum(factor: Int, a: Int, b: Int) {
  require divides(factor, a), divides(factor, b)
  claim divides(factor, a + b)
}

pub proof fn strides_move_in_multiples(modulus: Int, amount: Int, stride: Int, runs: Int) {
  require divides(modulus, magnitude(stride * amount)), divides(stride, runs)
  claim divides(modulus, amount * runs)
}

pub proof fn sum_moves_in_multiples(
  modulus: Int,
  amounts: [Int],
  from: [Int],
  to: [Int],
  steps: Int,
) {
  require 0 <= steps <= amounts.size, from.size == amounts.size, to.size == amounts.size
  require every at, amount in amounts { divides(modulus, amount * (to[at] - from[at])) }
  claim divides(modulus, dot_of_first(amounts, to, steps) - dot_of_first(amounts, from, steps))

  if steps > 0 {
    sum_moves_in_multiples(modulus, amounts, from, to, steps - 1)
    divides_sum(
      modulus,
      dot_of_first(amounts, to, steps - 1) - dot_of_first(amounts, from, steps - 1),
      amounts[steps - 1] * (to[steps - 1] - from[steps - 1]),
    )
  }
}
