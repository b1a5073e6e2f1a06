// Finds the numbers of runs that let an equation come out even.
import big { Integer }
import ../../common/divisibility { divides, divides_multiple, is_times_in, times_in }
import ../../common/factors { Bezout, extended_gcd }
import ../../common/huge { divide, is_negative, product }

// The first number, and every stride after it. If the stride is 0, that's just the first.
pub data Progression { first: Integer, stride: Integer }

pub spec fn is_in_progression(number: Int, first: Int, stride: Int) -> Bool {
  number >= first and divides(stride, number - first)
}

pub spec fn comes_out_even(times: Int, amount: Int, gap: Int, modulus: Int) -> Bool {
  opaque
  times >= 0 and divides(modulus, times * amount - gap)
}

// The numbers of times, from 0, for which times × amount - gap is a multiple of the modulus.
pub fn solve_congruence(amount: Integer, gap: Integer, modulus: Integer) -> Progression? {
  proved require amount.value() > 0 and modulus.value() >= 0
  claim if result is some(found) { found.first.value() >= 0 and found.stride.value() >= 0 }
  claim every times: Int {
    if comes_out_even(times, amount.value(), gap.value(), modulus.value()) {
      result is some(found) and is_in_progression(times, found.first.value(), found.stride.value())
    }
  }

  Bezout { factor, multiplier } = extended_gcd(amount, modulus)
  share = divide(gap, factor)
  stride = divide(modulus, factor).quotient
  var first = product(multiplier, share.quotient)
  proof dividing_by_factor(
    amount.value(),
    gap.value(),
    modulus.value(),
    factor.value(),
    multiplier.value(),
  )
  proof is_times_in(modulus.value(), factor.value(), stride.value())
  if not share.remainder.is_zero() { return none }

  spec any_one = first.value()
  if not stride.is_zero() { first = divide(first, stride).remainder }

  proof remainder_is_first(any_one, first.value(), stride.value())
  if is_negative(first) { none } else { Progression { first, stride } }
}

proof fn dividing_by_factor(amount: Int, gap: Int, modulus: Int, factor: Int, multiplier: Int) {
  require factor > 0, divides(factor, amount), divides(factor, modulus)
  require divides(modulus, multiplier * amount - factor)

  spec (part, stride) = (times_in(amount, factor), times_in(modulus, factor))
  spec extra = times_in(multiplier * amount - factor, modulus)
  claim every times: Int {
    if comes_out_even(times, amount, gap, modulus) {
      times >= 0
        and divides(factor, gap)
        and divides(stride, times - multiplier * times_in(gap, factor))
    }
  } by {
    spec over = times_in(times * amount - gap, modulus)
    spec share = times * part - over * stride
    prove gap == share * factor
    divides_multiple(factor, share)
    prove times_in(gap, factor) == share
    prove multiplier * part == 1 + extra * stride
  }
}

proof fn remainder_is_first(other: Int, first: Int, stride: Int) {
  require divides(stride, other - first), stride == 0 or 0 <= first < stride
  claim every number: Int {
    if number >= 0 and divides(stride, number - other) {
      first >= 0 and is_in_progression(number, first, stride)
    }
  }
}
