// What counts have to leave, in numbers of any size, and how to take a step out of such rules.

part rules_proof

import big { Integer }
import ../../common/divisibility { divides, divides_in_turn, negating_keeps_factor, times_in }
import ../../common/equations { Equation }
import ../../common/factors { extended_gcd, factor_of_all }
import ../../common/huge { divide, is_negative, product, shortfall, values }
import ../../common/vectors { dot, dot_of_sum, is_sum }

// Unless the counts may leave more than is wanted, they have to differ from it by a multiple of the
// modulus. If that's 0, they have to leave it exactly.
//
// It isn't an Equation, since taking a step out multiplies the amounts past any fixed width, and
// leaves a modulus. Arithmetic on such numbers allocates, which is too slow for the planners.
pub type Rule {
  pub readonly amounts: List<Integer>,
  pub readonly wanted: Integer,
  pub readonly modulus: Integer = Integer.from_int(0),
  pub readonly allows_more: Bool = false,
}
  claim @modulus.value() >= 0 and (not @allows_more or @modulus.value() == 0)

pub fn Rule.of(equation: Equation, allows_more: Bool) -> Rule {
  claim result.amounts.size == equation.amounts.size and result.allows_more == allows_more
  claim every counts: List<Int> {
    result.holds(counts)
      == (equation.surplus(counts) == 0 or (allows_more and equation.surplus(counts) > 0))
  }

  amounts = equation.amounts.map(amount => Integer.from_int(amount))
  Rule { amounts, wanted: Integer.from_int(equation.wanted), allows_more }
}

// How much more the counts have to leave, which is 0 if they meet the rule.
pub fn Rule.gap(self, counts: [Integer]) -> Integer {
  proved require counts.size == @amounts.size
  claim (result.value() == 0) == @holds(values(counts))
  claim if @allows_more {
    result.value() == max(-@surplus(values(counts)), 0)
  } else {
    divides(@modulus.value(), result.value() + @surplus(values(counts)))
  }

  rest = shortfall(@wanted, @amounts, counts)
  if @allows_more and is_negative(rest) { return Integer.from_int(0) }

  gap = remainder(rest, @modulus)
  proof negating_keeps_factor(@modulus.value(), @surplus(values(counts)))
  gap
}

fn remainder(number: Integer, modulus: Integer) -> Integer {
  proved require modulus.value() >= 0
  claim divides(modulus.value(), number.value() - result.value())
  claim (result.value() == 0) == divides(modulus.value(), number.value())

  if modulus.is_zero() or number.is_zero() {
    copy number
  } else {
    divide(number, modulus).remainder
  }
}

// Replaces the rules with ones that leave a step out, and hold just where some whole number of its
// runs would meet them all. Returns a rule that says which numbers those are, unless any will do.
pub fn eliminate(edit rules: List<Rule>, step: Size, step_count: Size) -> Rule? {
  proved require step < step_count and every rule in rules { rule.can_mix(step_count) }
  claim every rule in rules { rule.can_mix(step_count) }
  claim if result is some(kept) { kept.can_mix(step_count) }
  claim every counts: List<Int> {
    if all_are_met(old rules, counts) {
      all_are_met(rules, counts) and (result is none or result is some(kept) and kept.holds(counts))
    }
  }

  if rules.all(rule => rule.amounts[step].is_zero()) { return none }

  // To begin with, the step only has to run a whole number of times.
  var kept = Rule {
    amounts: List.filled_by(step_count, at => Integer.from_int(Int(at == step))),
    wanted: Integer.from_int(0),
    modulus: Integer.from_int(1),
  }

  for at in 0..rules.size {
    invariant kept.can_mix(step_count) and every rule in rules { rule.can_mix(step_count) }

    rule = rules[at]
    if rule.amounts[step].is_zero() { continue }

    rest = mix(rule.amounts[step], kept, kept.amounts[step].neg(), rule)
    kept = merge(kept, rule, step)
    rules[at] = rest
  }

  kept
}

// One rule that restricts a step as much as two do, wherever they can both be met.
fn merge(a: Rule, b: Rule, step: Size) -> Rule {
  proved require step < a.amounts.size and a.can_mix(a.amounts.size) and b.can_mix(a.amounts.size)
  claim result.follows_from(a, b)

  // Each is scaled by the other's modulus, so that they have the same one.
  (of_a, of_b) = (product(a.amounts[step], b.modulus), product(b.amounts[step], a.modulus))
  if of_b.is_zero() { return copy a }
  if of_a.is_zero() { return copy b }

  bezout = extended_gcd(of_a.abs(), of_b.abs())
  other = divide(bezout.factor.sub(product(bezout.multiplier, of_a)), of_b.abs()).quotient
  mix(product(bezout.multiplier, b.modulus), a, product(other, a.modulus), b)
}

// Adds up a multiple of each rule. The amounts of a rule that has a modulus are never negative.
fn mix(times_a: Integer, a: Rule, times_b: Integer, b: Rule) -> Rule {
  proved require a.can_mix(a.amounts.size) and b.can_mix(a.amounts.size)
  claim result.follows_from(a, b)

  sum = a.times(times_a).plus(b.times(times_b))
  sum.with_remainders().in_lowest_terms()
}

fn Rule.times(self, times: Integer) -> Rule {
  proved require not @allows_more
  claim result.follows_from(self, self)

  scaled = Rule {
    amounts: @amounts.map(amount => product(times, amount)),
    wanted: product(times, @wanted),
    modulus: product(times, @modulus).abs(),
  }

  proof scaling_keeps_rule(scaled, times.value(), self)
  scaled
}

fn Rule.plus(self, other: Rule) -> Rule {
  proved require not @allows_more and other.can_mix(@amounts.size)
  claim result.follows_from(self, other)

  sum = Rule {
    amounts: List.filled_by(@amounts.size, step => @amounts[step].add(other.amounts[step])),
    wanted: @wanted.add(other.wanted),
    modulus: extended_gcd(@modulus, other.modulus).factor,
  }

  proof adding_keeps_rules(sum, self, other)
  sum
}

fn Rule.with_remainders(self) -> Rule {
  proved require not @allows_more
  claim result.follows_from(self, self)

  reduced = Rule {
    amounts: @amounts.map(amount => remainder(amount, @modulus)),
    wanted: remainder(@wanted, @modulus),
    modulus: @modulus,
  }

  proof remainders_keep_rule(reduced, self)
  reduced
}

fn Rule.in_lowest_terms(self) -> Rule {
  proved require not @allows_more
  claim result.follows_from(self, self)

  numbers = @amounts + [@wanted, @modulus]
  factor = factor_of_all(numbers)
  if factor.is_zero() { return copy self }

  reduced = Rule {
    amounts: @amounts.map(amount => share(amount, factor)),
    wanted: share(@wanted, factor),
    modulus: share(@modulus, factor),
  }

  proof scaling_keeps_rule(self, factor.value(), reduced)
  reduced
}

fn share(multiple: Integer, factor: Integer) -> Integer {
  proved require factor.value() > 0 and divides(factor.value(), multiple.value())
  claim multiple.value() == factor.value() * result.value()

  divide(multiple, factor).quotient
}
