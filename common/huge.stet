// Arithmetic on whole numbers of any size.
//
// The library's mul, div_rem and gcd are recursive, so a call that used them couldn't be proved not
// to panic. These, and extended_gcd in factors.stet, take time in proportion to the square of the
// numbers' length instead.
import big { Division, Integer }
import ./vectors { dot }

pub spec fn values(numbers: [Integer]) -> List<Int> { numbers.map(number => number.value()) }

pub fn is_negative(number: Integer) -> Bool {
  claim result == (number.value() < 0)

  number.compare(Integer.from_int(0)) < 0
}

// How many words of 64 bits it takes.
pub fn length(number: Integer) -> F64 { F64(number.magnitude.limbs.size) }

// Returns none if any of them doesn't fit.
pub fn as_ints(numbers: [Integer]) -> List<Int>? {
  claim if result is some(ints) {
    ints == values(numbers)
  } else {
    any number in numbers { not Int.min_value() <= number.value() <= Int.max_value() }
  }

  var ints = List<Int>()
  for number in numbers { ints.push(try number.to_int()) }
  ints
}

// A table's amounts are Ints, and a rule's may have any size. Converting the Ints would allocate
// each of them, at every call, so the loop below takes either kind.
pub trait Amount {
  spec exact(self) -> Int
  is_nothing(self) -> Bool
  made_in(self, runs: Integer) -> Integer
}

pub Int is Amount {
  spec fn exact(self) -> Int { self }
  fn is_nothing(self) -> Bool { self == 0 }
  fn made_in(self, runs: Integer) -> Integer { runs.mul_int(self) }
}

pub Integer is Amount {
  spec fn exact(self) -> Int { @value() }
  fn is_nothing(self) -> Bool { @is_zero() }
  fn made_in(self, runs: Integer) -> Integer { product(runs, self) }
}

// How much more is wanted than these counts leave. It's negative if they leave too much.
pub fn shortfall<T: Amount>(take wanted: Integer, amounts: [T], counts: [Integer]) -> Integer {
  spec exact = amounts.map(amount => amount.exact())

  proved require amounts.size == counts.size
  claim result.value() == (old wanted).value() - dot(exact, values(counts))

  for step, amount in amounts {
    invariant wanted.value()
      == (old wanted).value() - range_list(0, step)
        .sum(at => { (exact.get(at) else 0) * (values(counts).get(at) else 0) })

    if not amount.is_nothing() { wanted = wanted.sub(amount.made_in(counts[step])) }
  }

  wanted
}

// Rounds down, so the remainder is never negative.
pub fn divide(number: Integer, divisor: Integer) -> Division {
  proved require divisor.value() > 0
  claim number.value() == result.quotient.value() * divisor.value() + result.remainder.value()
  claim 0 <= result.remainder.value() < divisor.value()

  division = number.magnitude.long_div_rem(divisor.magnitude) else never
  (quotient, remainder) = (division.quotient.to_integer(), division.remainder.to_integer())
  if not number.negative { return Division { quotient, remainder } }
  if remainder.is_zero() { return Division { quotient: quotient.neg(), remainder } }
  Division { quotient: quotient.neg().sub_int(1), remainder: divisor.sub(remainder) }
}

pub fn product(a: Integer, b: Integer) -> Integer {
  claim result.value() == a.value() * b.value()

  base = 1 << 62
  var total = Integer.from_int(0), scaled = copy a, rest = copy b
  loop {
    // It works through b a digit at a time, until what's left fits in an Int.
    invariant total.value() + scaled.value() * rest.value() == a.value() * b.value()

    if rest.to_int() is some(last) { return total.add(scaled.mul_int(last)) }
    digits = divide(rest, Integer.from_int(base))
    total = total.add(scaled.mul_int(digits.remainder.to_int() else never))
    scaled = scaled.mul_int(base)
    rest = digits.quotient
  }
}

pub proof fn exact_division(times: Int, divisor: Int, quotient: Int, remainder: Int) {
  require 0 <= remainder < divisor, times * divisor == quotient * divisor + remainder
  claim quotient == times and remainder == 0
}
