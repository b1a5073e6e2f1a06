// What a region's numbers mean, and why narrowing it loses no plan. Nothing here is compiled.
part of region

pub spec fn Region.has(self, counts: [Int]) -> Bool {
  counts.size == @least.size == @strides.size and every step, count in counts {
    is_in_progression(count, @least[step].value(), @strides[step].value())
  }
}

spec fn Region.least_at(self, step: Int) -> Int { values(@least).get(step) else 0 }

spec fn Region.stride_at(self, step: Int) -> Int { values(@strides).get(step) else 0 }

// How many strides the counts run a step past its least.
spec fn Region.strides_taken(self, counts: [Int], step: Int) -> Int {
  times_in((counts.get(step) else 0) - @least_at(step), @stride_at(step))
}

pub spec fn Region.is_frozen_at(self, step: Int, count: Int) -> Bool {
  @stride_at(step) == 0 and @least_at(step) == count
}

pub spec fn Region.keeps_frozen(self, before: Region) -> Bool {
  @least.size == before.least.size and every step in 0..@least.size {
    before.stride_at(step) != 0 or @is_frozen_at(step, before.least_at(step))
  }
}

// Whether it still has all the counts that meet the rule, and the outcome is true.
pub spec fn Region.is_narrowed_from(self, before: Region, rule: Rule, outcome: Narrowing) -> Bool {
  @keeps_frozen(before)
    and (if outcome is :narrowed(step) { step < @least.size } else { true })
    and every counts: List<Int> {
      if before.has(counts) and rule.holds(counts) { outcome is not :no_plan and @has(counts) }
    }
}

spec fn Region.can_close(self, step: Int, rule: Rule) -> Bool {
  amount = values(rule.amounts).get(step) else 0
  amount != 0
    and @stride_at(step) != 0
    and (rule.modulus.value() != 0 or (amount < 0) == (rule.surplus(values(@least)) > 0))
}

pub spec fn Region.are_closers(self, steps: [Size], rule: Rule) -> Bool {
  (every step in steps { step < @least.size and @can_close(step, rule) })
    and every step in 0..@least.size {
      not @can_close(step, rule) or any each in steps { each == step }
    }
}

proof fn progressions_compose(count: Int, least: Int, stride: Int, first: Int, inner: Int) {
  require stride >= 0, is_in_progression(count, least, stride)
  require is_in_progression(times_in(count - least, stride), first, inner)
  claim is_in_progression(count, least + stride * first, stride * inner)
}

pub proof fn some_closer_is_raised(region: Region, rule: Rule, steps: [Size]) {
  require rule.amounts.size == region.least.size, region.are_closers(steps, rule)
  require not rule.holds(values(region.least))
  claim every counts: List<Int> {
    if region.has(counts) and rule.holds(counts) {
      any step in steps { counts[step] > region.least[step].value() }
    }
  } by {
    dot_after_growing(values(rule.amounts), values(region.least), counts)
  }
}

proof fn only_closer_is_forced(region: Region, rule: Rule, only: Int, needed: Int) {
  spec (amounts, least) = (values(rule.amounts), values(region.least))

  require amounts.size == least.size, rule.modulus.value() == 0, not rule.holds(least)
  require 0 <= only < least.size
  require every step in 0..least.size { region.can_close(step, rule) == (step == only) }
  require (needed - 1) * (region.stride_at(only) * magnitude(amounts[only]))
    < magnitude(rule.surplus(least))

  claim every counts: List<Int> {
    if region.has(counts) and rule.holds(counts) { region.strides_taken(counts, only) >= needed }
  } by {
    spec halfway = least.with_item_at(only, counts[only])
    dot_after_runs(amounts, least, halfway, only, counts[only] - least[only])
    dot_after_growing(amounts, halfway, counts)
    prove region.strides_taken(counts, only) * (region.stride_at(only) * magnitude(amounts[only]))
      >= magnitude(rule.surplus(least))
  }
}

proof fn others_move_in_multiples(region: Region, rule: Rule, step: Int, gap: Int, modulus: Int) {
  spec (amounts, least) = (values(rule.amounts), values(region.least))

  require rule.can_mix(least.size), 0 <= step < least.size
  require divides(rule.modulus.value(), gap + rule.surplus(least)),
    divides(modulus, rule.modulus.value())
  require every other, amount in amounts {
    other == step or divides(modulus, magnitude(region.stride_at(other) * amount))
  }

  spec move = magnitude(region.stride_at(step) * amounts[step])
  claim every counts: List<Int> {
    if region.has(counts) and rule.holds(counts) {
      comes_out_even(
        region.strides_taken(counts, step),
        move,
        if amounts[step] < 0 { -gap } else { gap },
        modulus,
      )
    }
  } by {
    spec halfway = least.with_item_at(step, counts[step])
    dot_after_runs(amounts, least, halfway, step, counts[step] - least[step])
    prove every at, amount in amounts { divides(modulus, amount * (counts[at] - halfway[at])) } by {
      if at != step {
        strides_move_in_multiples(modulus, amount, region.stride_at(at), counts[at] - least[at])
      }
    }

    sum_moves_in_multiples(modulus, amounts, halfway, counts, amounts.size)
    divides_in_turn(modulus, rule.modulus.value(), rule.surplus(counts))
    divides_in_turn(modulus, rule.modulus.value(), gap + rule.surplus(least))
    spec multiple = times_in(rule.surplus(counts), modulus)
      - times_in(gap + rule.surplus(least), modulus)
      - times_in(dot(amounts, counts) - dot(amounts, halfway), modulus)
    spec taken = region.strides_taken(counts, step)
    prove taken >= 0 and taken * move == (counts[step] - least[step]) * magnitude(amounts[step])
    divides_multiple(modulus, multiple)
    divides_multiple(modulus, -multiple)
  }
}
