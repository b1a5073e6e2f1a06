// Finds the numbers of runs that let an equation come out even.
import big { Integer }
import ../../common/huge { Bezout, divide, divides_multiple, gcd, is_negative, product }
import ../../common/units { divides }

// The first number, and every stride after it. If the stride is 0, that's just the first.
pub data Progression { first: Integer, stride: Integer }

pub spec fn is_in_progression(number: Int, first: Int, stride: Int) -> Bool {
  number >= first and divides(stride, number - first)
}

pub spec fn comes_out_even(times: Int, amount: Int, gap: Int, modulus: Int) -> Bool {
  opaque
  times >= 0 and divides(modulus, times * amount - gap)
}

// The numbers of times, from 0, for which times × amount - gap is a multiple of the modulus.
pub fn solve_congruence(amount: Integer, gap: Integer, modulus: Integer) -> Progression? {
  proved require amount.value() > 0 and modulus.value() >= 0
  claim if result is some(found) { found.first.value() >= 0 and found.stride.value() >= 0 }
  claim every times: Int {
    if comes_out_even(times, amount.value(), gap.value(), modulus.value()) {
      result is some(found) and is_in_progression(times, found.first.value(), found.stride.value())
    }
  }

  Bezout { factor, multiplier } = gcd(amount, modulus)
  share = divide(gap, factor)
  stride = divide(modulus, factor).quotient
  var first = product(multiplier, share.quotient)
  proof dividing_by_factor(
    amount.value(),
    gap.value(),
    modulus.value(),
    factor.value(),
    multiplier.value(),
  )
  proof is_times_in(modulus.value(), factor.value(), stride.value())
  proof is_times_in(gap.value(), factor.value(), share.quotient.value())
  if not share.remainder.is_zero() { return none }

  spec any_one = first.value()
  if not stride.is_zero() { first = divide(first, stride).remainder }

  proof remainder_is_first(any_one, first.value(), stride.value())
  if is_negative(first) { none } else { Progression { first, stride } }
}

// The greatest common factor, which is 0 if the numbers all are.
pub fn factor_of_all(numbers: [Integer]) -> Integer {
  claim divides_all(result.value(), numbers, 0, numbers.size)

  var factor = Integer.from_int(0)
  for number in numbers {
    factor = common_factor(factor, number.abs(), proof_only(numbers))
  }

  factor
}

// For each number, the greatest common factor of all the others.
pub fn factors_of_others(numbers: [Integer]) -> List<Integer> {
  proved require every number in numbers { number.value() >= 0 }
  claim result.size == numbers.size and every at, factor in result {
    factor.value() >= 0
      and every other, number in numbers { other == at or divides(factor.value(), number.value()) }
  }

  var factors = List<Integer>(), before = Integer.from_int(0), after = Integer.from_int(0)
  for at, number in numbers {
    invariant factors.size == at and divides_all(before.value(), numbers, 0, at)
    invariant every done, factor in factors { divides_all(factor.value(), numbers, 0, done) }

    factors.push(before)
    before = common_factor(before, number, proof_only(numbers))
  }

  for at, number in reverse numbers {
    invariant factors.size == numbers.size and divides_all(after.value(), numbers, at, numbers.size)
    invariant every each, factor in factors {
      divides_all(factor.value(), numbers, 0, each)
        and (each < at or divides_all(factor.value(), numbers, each + 1, numbers.size))
    }

    factors[at] = common_factor(factors[at], after, proof_only(numbers))
    after = common_factor(after, number, proof_only(numbers))
  }

  factors
}

fn common_factor(a: Integer, b: Integer, numbers: ProofOnly<List<Integer>>) -> Integer {
  proved require a.value() >= 0 and b.value() >= 0
  claim result.value() >= 0
  claim every number in numbers {
    if divides(a.value(), number.value()) or divides(b.value(), number.value()) {
      divides(result.value(), number.value())
    }
  }

  if b.is_zero() { copy a } else { gcd(a, b).factor }
}

pub spec fn divides_all(factor: Int, numbers: [Integer], from: Int, to: Int) -> Bool {
  factor >= 0
    and every at, number in numbers { not from <= at < to or divides(factor, number.value()) }
}

// How many times a factor is in one of its multiples.
pub spec fn times_in(multiple: Int, factor: Int) -> Int {
  claim if divides(factor, multiple) { multiple == result * factor }

  if factor == 0 { 0 } else { multiple / factor }
}

pub proof fn divides_in_turn(a: Int, b: Int, c: Int) {
  claim if divides(a, b) and divides(b, c) { divides(a, c) }
}

pub proof fn divides_sum(factor: Int, a: Int, b: Int) {
  require divides(factor, a), divides(factor, b)
  claim divides(factor, a + b)
}

proof fn is_times_in(number: Int, factor: Int, quotient: Int) {
  require factor > 0, 0 <= number - quotient * factor < factor
  claim if divides(factor, number) {
    quotient == times_in(number, factor) and number == quotient * factor
  }
}

proof fn dividing_by_factor(amount: Int, gap: Int, modulus: Int, factor: Int, multiplier: Int) {
  require factor > 0, divides(factor, amount), divides(factor, modulus)
  require divides(modulus, multiplier * amount - factor)

  spec (part, stride) = (times_in(amount, factor), times_in(modulus, factor))
  spec extra = times_in(multiplier * amount - factor, modulus)
  claim every times: Int {
    if comes_out_even(times, amount, gap, modulus) {
      times >= 0
        and divides(factor, gap)
        and divides(stride, times - multiplier * times_in(gap, factor))
    }
  } by {
    spec over = times_in(times * amount - gap, modulus)
    spec share = times * part - over * stride
    prove gap == share * factor
    divides_multiple(factor, share)
    prove times_in(gap, factor) == share
    prove multiplier * part == 1 + extra * stride
  }
}

proof fn remainder_is_first(other: Int, first: Int, stride: Int) {
  require divides(stride, other - first), stride == 0 or 0 <= first < stride
  claim every number: Int {
    if number >= 0 and divides(stride, number - other) {
      first >= 0 and is_in_progression(number, first, stride)
    }
  }
}
