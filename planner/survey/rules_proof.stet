// What a rule means, and why mixing rules loses no counts that meet them. Nothing here is compiled.
part of rules

pub spec fn Rule.surplus(self, counts: [Int]) -> Int {
  dot(values(@amounts), counts) - @wanted.value()
}

pub spec fn Rule.holds(self, counts: [Int]) -> Bool {
  if @allows_more { @surplus(counts) >= 0 } else { divides(@modulus.value(), @surplus(counts)) }
}

pub spec fn all_are_met(rules: [Rule], counts: [Int]) -> Bool {
  every rule in rules { rule.holds(counts) }
}

pub spec fn Rule.can_mix(self, step_count: Int) -> Bool {
  @amounts.size == step_count and not @allows_more
}

spec fn Rule.follows_from(self, a: Rule, b: Rule) -> Bool {
  @can_mix(a.amounts.size) and every counts: List<Int> {
    if a.holds(counts) and b.holds(counts) { @holds(counts) }
  }
}

proof fn scaling_keeps_rule(scaled: Rule, times: Int, rule: Rule) {
  require not rule.allows_more, scaled.can_mix(rule.amounts.size)
  require every step, amount in rule.amounts {
    scaled.amounts[step].value() == times * amount.value()
  }

  require scaled.wanted.value() == times * rule.wanted.value()

  spec sign = if times < 0 { -1 } else { 1 }

  require scaled.modulus.value() == sign * times * rule.modulus.value()

  claim every counts: List<Int> {
    if rule.holds(counts) { scaled.holds(counts) }
  } by {
    dot_of_sum(
      values(scaled.amounts),
      values(rule.amounts),
      times - 1,
      values(rule.amounts),
      counts,
    )
  }

  claim every counts: List<Int> {
    if times > 0 and scaled.holds(counts) { rule.holds(counts) }
  } by {
    dot_of_sum(
      values(scaled.amounts),
      values(rule.amounts),
      times - 1,
      values(rule.amounts),
      counts,
    )
    spec multiple = times_in(scaled.surplus(counts), scaled.modulus.value())
    prove rule.surplus(counts) == multiple * rule.modulus.value()
  }
}

proof fn adding_keeps_rules(sum: Rule, a: Rule, b: Rule) {
  require not sum.allows_more, not a.allows_more, not b.allows_more
  require is_sum(values(sum.amounts), values(a.amounts), 1, values(b.amounts))
  require sum.wanted.value() == a.wanted.value() + b.wanted.value()

  spec modulus = sum.modulus.value()

  require divides(modulus, a.modulus.value()), divides(modulus, b.modulus.value())

  claim every counts: List<Int> {
    if a.holds(counts) and b.holds(counts) { sum.holds(counts) }
  } by {
    dot_of_sum(values(sum.amounts), values(a.amounts), 1, values(b.amounts), counts)
    divides_in_turn(modulus, a.modulus.value(), a.surplus(counts))
  }
}

proof fn remainders_keep_rule(reduced: Rule, rule: Rule) {
  spec modulus = rule.modulus.value()
  spec (before, after) = (values(rule.amounts), values(reduced.amounts))

  require not rule.allows_more, reduced.can_mix(before.size), reduced.modulus.value() == modulus
  require every step, amount in before { divides(modulus, amount - after[step]) }
  require divides(modulus, rule.wanted.value() - reduced.wanted.value())

  claim every counts: List<Int> {
    if rule.holds(counts) { reduced.holds(counts) }
  } by {
    spec dropped = range_list(0, before.size).map(step => {
      times_in((before.get(step) else 0) - (after.get(step) else 0), modulus)
    })

    dot_of_sum(before, after, modulus, dropped, counts)
  }
}
