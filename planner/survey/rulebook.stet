// An order as rules, with more that follow from the items that have to come out even.
//
// The steps are taken out of those one at a time, suppliers first. Each leaves a rule about itself
// and the later steps. So if their counts meet their rules, it has a count that meets its own, and
// counts can be chosen from the last step back without a dead end.
import ../order { Order }
import ./rules { Rule, all_are_met, eliminate }

pub type Rulebook {
  // Those of the steps that were taken out last come first, and the items' own come last.
  pub readonly rules: List<Rule>,
  // Each step's place in the order that they're taken out.
  pub readonly turns: List<Size>,
  // Whether no item has two steps that make it, and no steps form a loop.
  pub readonly is_plain: Bool,
  // The steps that are still to be taken out, next one last, and the rules that are left for them.
  pub readonly steps: List<Size>,
  pub readonly remaining: List<Rule>,
}

// Whether the plans are just the counts that meet the rules.
pub spec fn Rulebook.is_for(self, order: Order) -> Bool {
  @turns.size == order.step_count
    and (every step in @steps { step < order.step_count })
    and (every rule in @rules { rule.amounts.size == order.step_count })
    and (every rule in @remaining { rule.can_mix(order.step_count) })
    and (every plan: List<Int> { not order.is_plan(plan) or all_are_met(@remaining, plan) })
    and every counts: List<Int> {
      if counts.size == order.step_count and every count in counts { count >= 0 } {
        order.is_plan(counts) == all_are_met(@rules, counts)
      }
    }
}

pub fn Rulebook.new(order: Order) -> Rulebook {
  claim result.is_for(order)

  rules = List.filled_by(order.equations.size, item => {
    Rule.of(order.equations[item], allows_more: order.is_marked[item])
  })

  steps = suppliers_first(order)
  var turns = List.filled(order.step_count, Size(0))
  for turn, step in steps { turns[step] = turn }

  remaining = rules.filter(rule => not rule.allows_more)
  is_plain = order.equations.all(equation => is_made_plainly(equation.amounts, turns))
  Rulebook { rules, turns, is_plain, steps: steps.reversed(), remaining }
}

// Whether one step at most makes an item, and comes before all those that consume it.
fn is_made_plainly(amounts: [Int], turns: [Size]) -> Bool {
  proved require amounts.size == turns.size

  maker = amounts.find_where(amount => amount > 0) else return true
  for step, amount in amounts {
    if step != maker and (amount > 0 or (amount < 0 and turns[step] < turns[maker])) {
      return false
    }
  }

  true
}

pub fn Rulebook.is_finished(self) -> Bool { @remaining.is_empty() }

// Takes the next step out. With none left, a rule that still wants something can never be met.
pub fn Rulebook.advance(edit self, order: Order) {
  proved require @is_for(order)
  claim @is_for(order)

  step = @steps.pop() else {
    unmet = @remaining.filter(rule => not rule.wanted.is_zero())
    @rules = unmet + @rules
    @remaining.clear()
    return
  }

  if eliminate(edit @remaining, step, order.step_count) is some(rule) { @rules.insert(0, rule) }
}

// Puts each step after those that make what it consumes, except where they form a loop.
fn suppliers_first(order: Order) -> List<Size> {
  claim every step in result { step < order.step_count }

  var is_seen = List.filled(order.step_count, false), sorted = List<Size>()
  for start in 0..order.step_count {
    if is_seen[start] { continue }

    var path: List<Size> = [start]
    while path.last() is some(step) {
      is_seen[step] = true
      if unseen_supplier(step, is_seen, order) is some(supplier) {
        path.push(supplier)
      } else {
        sorted.push(step)
        _ = path.pop()
      }
    }
  }

  sorted
}

fn unseen_supplier(step: Size, is_seen: [Bool], order: Order) -> Size? {
  proved require step < is_seen.size == order.step_count
  claim if result is some(supplier) { supplier < order.step_count }

  for equation in order.equations {
    if equation.amounts[step] >= 0 { continue }

    for supplier, amount in equation.amounts {
      if amount > 0 and not is_seen[supplier] { return supplier }
    }
  }

  none
}
