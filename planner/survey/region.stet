// The counts that a plan may still have, in numbers of any size, and how a rule narrows them.

part region_proof

import big { Integer }
import ../../common/divisibility {
  divides, divides_in_turn, divides_multiple, strides_move_in_multiples, sum_moves_in_multiples,
  times_in,
}
import ../../common/factors { factors_of_others }
import ../../common/huge { divide, is_negative, product, values }
import ../../common/vectors { dot, dot_after_growing, dot_after_runs, magnitude }
import ./congruences { Progression, comes_out_even, is_in_progression, solve_congruence }
import ./rules { Rule }

// Each step runs its least count, plus any number of its strides. A stride of 0 freezes it.
pub type Region { pub readonly least: List<Integer>, pub readonly strides: List<Integer> }
  claim @least.size == @strides.size
  claim every count in @least { count.value() >= 0 }
  claim every stride in @strides { stride.value() >= 0 }

pub fn Region.all(step_count: Size) -> Region {
  claim result.least.size == step_count
  claim every counts: List<Int> {
    if counts.size == step_count and every count in counts { count >= 0 } { result.has(counts) }
  }

  Region {
    least: List.filled(step_count, Integer.from_int(0)),
    strides: List.filled(step_count, Integer.from_int(1)),
  }
}

// The counts in which the step runs more than its least, and the others run just theirs.
pub fn Region.raising(self, step: Size, others: [Size]) -> Region {
  proved require step < @least.size and every other in others { other < @least.size }
  claim result.keeps_frozen(self)
  claim every other in others {
    other == step or result.is_frozen_at(other, @least[other].value())
  }

  claim every counts: List<Int> {
    if @has(counts)
        and counts[step] > @least[step].value()
        and every other in others { counts[other] == @least[other].value() } {
      result.has(counts)
    }
  }

  var region = copy self
  for at, other in others {
    invariant region.least == @least and region.keeps_frozen(self)
    invariant every done in others[..at] { region.strides[done].value() == 0 }
    invariant every each, stride in region.strides {
      stride == @strides[each] or (stride.value() == 0 and any done in others { done == each })
    }

    region.strides[other] = Integer.from_int(0)
  }

  region.restrict(step, Progression { first: Integer.from_int(1), stride: Integer.from_int(1) })
  region
}

// Keeps just the counts in which the step takes one of these numbers of strides.
fn Region.restrict(edit self, step: Size, taken: Progression) {
  proved require step < @least.size and taken.first.value() >= 0 and taken.stride.value() >= 0
  claim @keeps_frozen(old self)
  claim every counts: List<Int> {
    if (old self).has(counts)
        and is_in_progression(
          (old self).strides_taken(counts, step),
          taken.first.value(),
          taken.stride.value(),
        ) {
      @has(counts)
    }
  } by {
    progressions_compose(
      counts[step],
      old @least[step].value(),
      old @strides[step].value(),
      taken.first.value(),
      taken.stride.value(),
    )
  }

  @least[step] = @least[step].add(product(@strides[step], taken.first))
  @strides[step] = product(@strides[step], taken.stride)
}

// The steps that could close the rule's gap, or none if the least counts meet it.
pub fn Region.closers(self, rule: Rule) -> List<Size>? {
  proved require rule.amounts.size == @least.size
  claim (result is none) == rule.holds(values(@least))
  claim if result is some(steps) { @are_closers(steps, rule) }

  gap = rule.gap(@least)
  if gap.is_zero() { return none }

  var steps = List<Size>()
  for step, amount in rule.amounts {
    invariant every done in 0..step {
      not @can_close(done, rule) or any each in steps { each == done }
    }

    if amount.is_zero() or @strides[step].is_zero() { continue }
    if is_negative(amount) == is_negative(gap) or not rule.modulus.is_zero() { steps.push(step) }
  }

  steps
}

pub type Narrowing = no_plan | unchanged | narrowed(Size)

// Drops counts that can't meet the rule, for one step at most.
pub fn Region.narrow(edit self, rule: Rule) -> Narrowing {
  proved require rule.amounts.size == @least.size
  claim @is_narrowed_from(old self, rule, result)

  // A shortage that one step has to make up often comes out even as it is, with no need for
  // strides.
  gap = rule.gap(@least)
  closers = @closers(rule)
  is_forced = closers?.size == 1 and rule.modulus.is_zero()
  if not rule.allows_more and (is_negative(gap) or not is_forced) {
    evened = @even_out(rule)
    if evened is not :unchanged { return evened }
  }

  steps = closers else return :unchanged
  proof some_closer_is_raised(self, rule, steps)
  step = steps.first() else return :no_plan
  if not is_forced { return :unchanged }

  closing = product(@strides[step], rule.amounts[step].abs())
  needed = divide(gap.abs().sub_int(1), closing).quotient.add_int(1)
  proof only_closer_is_forced(self, rule, step, needed.value())
  @restrict(step, Progression { first: needed, stride: Integer.from_int(1) })
  :narrowed(step)
}

// If the other steps only close a gap in multiples of some number, a step has to close the rest.
fn Region.even_out(edit self, rule: Rule) -> Narrowing {
  proved require rule.can_mix(@least.size)
  claim @is_narrowed_from(old self, rule, result)
  claim if result is :unchanged { identical(self, old self) }

  gap = rule.gap(@least)
  moves = List.filled_by(@least.size, step => product(@strides[step], rule.amounts[step]).abs())
  moduli = factors_of_others(moves + [rule.modulus])
  for step, move in moves {
    // With no gap, two rules could lengthen each other's strides without end, and to no purpose.
    if move.is_zero() or (gap.is_zero() and not moduli[step].is_zero()) { continue }

    toward = if is_negative(rule.amounts[step]) { gap.neg() } else { copy gap }
    proof others_move_in_multiples(self, rule, step, gap.value(), moduli[step].value())
    taken = solve_congruence(move, toward, moduli[step]) else return :no_plan
    if taken.stride.to_int() != 1 {
      @restrict(step, taken)
      return :narrowed(step)
    }
  }

  :unchanged
}
