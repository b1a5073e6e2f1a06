// Greatest common factors.
//
// There's one for each width of number, since the narrower ones are quicker. A table's amounts
// are Ints, and use the library's gcd. The simplex method needs 128 bits, for which the library has
// none. The survey needs any size, and the multiplier that solves a congruence too.
import big { Division, Integer }
import ./divisibility { divides }
import ./huge { divide, product }

// It's 0 if the numbers are all zero, and 2^63 if the only other one is the least Int.
pub fn greatest_factor(numbers: [Int]) -> i128 {
  claim is_greatest_factor(result, numbers)
  claim result <= 1 << 63

  var factor = 0, has_least = false
  for at, number in numbers {
    invariant factor >= 0 and has_least == numbers[..at].has(Int.min_value())
    invariant every done in numbers[..at] { done == Int.min_value() or divides(factor, done) }
    invariant every other: Int {
      if other > 0 and every done in numbers[..at] { divides(other, done) } {
        divides(other, factor)
      }
    }

    if number == Int.min_value() { has_least = true } else { factor = factor.gcd(number) }
  }

  // gcd refuses the least Int, but its remainder has the same factors in common.
  if not has_least { return factor }
  if factor == 0 { 1 << 63 } else { factor.gcd(Int.min_value() % factor) }
}

// Whether the factor divides each number and no larger one does, or it and they are all zero.
pub spec fn is_greatest_factor(factor: Int, numbers: [Int]) -> Bool {
  if every number in numbers { number == 0 } { return factor == 0 }
  factor > 0 and (every number in numbers { divides(factor, number) }) and every other: Int {
    other <= factor or any number in numbers { not divides(other, number) }
  }
}

pub fn gcd_128(positive: i128, other: i128) -> i128 {
  proved require positive > 0
  claim result > 0

  var factor = positive, rest = other.floor_mod(positive)
  while rest > 0 { (factor, rest) = (rest, factor % rest) }
  factor
}

// A common factor of two numbers, and a multiple of the first that differs from it by a multiple of
// the second. Only the greatest has one.
pub data Bezout { factor: Integer, multiplier: Integer }

// This is the extended Euclidean algorithm.
pub fn extended_gcd(a: Integer, b: Integer) -> Bezout {
  proved require a.value() >= 0 and b.value() >= 0
  claim result.factor.value() >= 0
  claim divides(result.factor.value(), a.value()) and divides(result.factor.value(), b.value())
  claim divides(b.value(), result.multiplier.value() * a.value() - result.factor.value())

  var this = Bezout { factor: a, multiplier: Integer.from_int(1) }
  var next = Bezout { factor: b, multiplier: Integer.from_int(0) }

  // How many times b is in this factor and the next, and how often those are in a, and in b.
  spec var of_b = (0, 1), in_a = (1, 0), in_b = (0, 1)
  while not next.factor.is_zero() {
    invariant this.factor.value() == this.multiplier.value() * a.value() + of_b.0 * b.value()
    invariant next.factor.value() == next.multiplier.value() * a.value() + of_b.1 * b.value()
    invariant a.value() == in_a.0 * this.factor.value() + in_a.1 * next.factor.value()
    invariant b.value() == in_b.0 * this.factor.value() + in_b.1 * next.factor.value()

    Division { quotient, remainder } = divide(this.factor, next.factor)
    multiplier = this.multiplier.sub(product(next.multiplier, quotient))
    this = replace(edit next, Bezout { factor: remainder, multiplier })

    spec of_b = (of_b.1, of_b.0 - quotient.value() * of_b.1)
    spec in_a = (in_a.0 * quotient.value() + in_a.1, in_a.0)
    spec in_b = (in_b.0 * quotient.value() + in_b.1, in_b.0)
  }

  this
}

// The greatest common factor, which is 0 if the numbers all are.
pub fn factor_of_all(numbers: [Integer]) -> Integer {
  claim divides_all(result.value(), numbers, 0, numbers.size)

  var factor = Integer.from_int(0)
  for number in numbers {
    factor = common_factor(factor, number.abs(), proof_only(numbers))
  }

  factor
}

// For each number, the greatest common factor of all the others.
pub fn factors_of_others(numbers: [Integer]) -> List<Integer> {
  proved require every number in numbers { number.value() >= 0 }
  claim result.size == numbers.size and every at, factor in result {
    factor.value() >= 0
      and every other, number in numbers { other == at or divides(factor.value(), number.value()) }
  }

  var factors = List<Integer>(), before = Integer.from_int(0), after = Integer.from_int(0)
  for at, number in numbers {
    invariant factors.size == at and divides_all(before.value(), numbers, 0, at)
    invariant every done, factor in factors { divides_all(factor.value(), numbers, 0, done) }

    factors.push(before)
    before = common_factor(before, number, proof_only(numbers))
  }

  for at, number in reverse numbers {
    invariant factors.size == numbers.size and divides_all(after.value(), numbers, at, numbers.size)
    invariant every each, factor in factors {
      divides_all(factor.value(), numbers, 0, each)
        and (each < at or divides_all(factor.value(), numbers, each + 1, numbers.size))
    }

    factors[at] = common_factor(factors[at], after, proof_only(numbers))
    after = common_factor(after, number, proof_only(numbers))
  }

  factors
}

// The greatest common factor, with the claim that the loops above need about their numbers.
fn common_factor(a: Integer, b: Integer, numbers: ProofOnly<List<Integer>>) -> Integer {
  proved require a.value() >= 0 and b.value() >= 0
  claim result.value() >= 0
  claim every number in numbers {
    if divides(a.value(), number.value()) or divides(b.value(), number.value()) {
      divides(result.value(), number.value())
    }
  }

  if b.is_zero() { copy a } else { extended_gcd(a, b).factor }
}

pub spec fn divides_all(factor: Int, numbers: [Integer], from: Int, to: Int) -> Bool {
  factor >= 0
    and every at, number in numbers { not from <= at < to or divides(factor, number.value()) }
}
