// Picks the plan to run from a list, given what one run of each step costs.
part of balance

// A plan, and each of its counts times that step's cost, added up.
pub data Priced { plan: Plan, cost: Int }

pub type CostError = not_one_per_step | negative_cost(Size)

CostError is Shown {
  fn text(self) -> Text {
    match self {
      :not_one_per_step => "there has to be exactly one cost for each step"
      :negative_cost(step) => "the cost of step {step} is negative"
    }
  }
}

// Returns the listed plan that costs least, or none if the list is empty. A tie goes to the plan
// that wastes least, and then to the first. This doesn't search, so if the list
// is partial, a cheaper plan may exist.
pub fn PlanList.cheapest(self, costs: [Int]) -> Priced? fails CostError | TooLarge {
  spec are_valid = costs.size == @system.steps.size and every cost in costs { cost >= 0 }

  claim never panics
  claim if succeeds { (result is none) == @plans.is_empty() }
  claim if succeeds and result is some(chosen) {
    chosen.cost == dot(costs, chosen.plan.counts) and any at, plan in @plans {
      plan == chosen.plan and is_first_best(@plans, at, costs, @factors)
    }
  }

  // With a complete list, no plan at all is cheaper, even one that isn't lean.
  claim every counts: List<Int> {
    if succeeds and @system.is_plan(counts, @marked) and @status.reaches(counts, @limits) {
      result is some(chosen) and chosen.cost <= dot(costs, counts)
    }
  }

  // It refuses just for these reasons, in this order.
  claim (fails CostError.not_one_per_step) == (costs.size != @system.steps.size)
  claim if costs.size == @system.steps.size and costs.find_where(cost => cost < 0) is some(first) {
    fails CostError.negative_cost(step) and step == first
  }

  claim if are_valid {
    if not @plans.is_empty()
        and every plan in @plans { dot(costs, plan.counts) > Int.max_value() } {
      fails TooLarge
    } else {
      succeeds
    }
  }

  if costs.size != @system.steps.size { fail CostError.not_one_per_step }
  if costs.find_where(cost => cost < 0) is some(step) { fail CostError.negative_cost(step) }

  prove every counts: List<Int> {
    if @system.is_plan(counts, @marked) and @status.reaches(counts, @limits) {
      any plan in @plans { dot(costs, plan.counts) <= dot(costs, counts) }
    }
  } by {
    no_plan_beats_the_list(self, costs, counts)
  }

  if @plans.is_empty() { return none }

  var best: Priced? = none
  spec var best_at = 0
  for at, plan in @plans {
    invariant if best is some(chosen) {
      0 <= best_at < at
        and chosen.plan == @plans[best_at]
        and chosen.cost == dot(costs, chosen.plan.counts)
        and is_first_best(@plans[..at], best_at, costs, @factors)
    } else {
      every done in @plans[..at] { dot(costs, done.counts) > Int.max_value() }
    }

    // A plan whose cost doesn't fit is dearer than any whose cost does.
    cost = plan.checked_cost(costs) else continue
    if best is some(rival) {
      if rival.cost < cost { continue }
      if rival.cost == cost and rival.plan.waste(@factors) <= plan.waste(@factors) { continue }
    }

    best = Priced { plan, cost }
    spec best_at = at
  }

  if best is none { fail TooLarge {} }
  best
}

// The plan's cost, or none if that doesn't fit in an Int.
fn Plan.checked_cost(self, costs: [Int]) -> Int? {
  proved require costs.size == @counts.size
  proved require (every cost in costs { cost >= 0 }) and every count in @counts { count >= 0 }
  claim if result is some(cost) {
    cost == dot(costs, @counts)
  } else {
    dot(costs, @counts) > Int.max_value()
  }

  total = checked_dot(costs, @counts) catch TooLarge(_) { return none }
  Int.of(total)
}

fn Plan.waste(self, factors: [i128]) -> i128 {
  proved require factors.size == @leftovers.size
  claim result == @exact_waste(factors)

  var total: i128 = 0
  for item, factor in factors {
    invariant total == @exact_waste(factors[..item])

    if factor > 0 { total += i128(@leftovers[item]).floor_div(factor) }
  }

  total
}

// Each leftover divided by its item's factor and rounded down, added up. An item that no step makes
// or consumes has a factor of 0, and counts for nothing.
pub spec fn Plan.exact_waste(self, factors: [i128]) -> Int {
  range_list(0, factors.size).sum(item => {
    factor = factors.get(item) else 0
    if factor > 0 { (@leftovers.get(item) else 0).floor_div(factor) } else { 0 }
  })
}

// Whether no other plan costs less than this one, or as much with less waste, and none before it is
// as good.
pub spec fn is_first_best(plans: [Plan], at: Int, costs: [Int], factors: [i128]) -> Bool {
  0 <= at < plans.size and every other_at, other in plans {
    (cost, other_cost) = (dot(costs, plans[at].counts), dot(costs, other.counts))
    (waste, other_waste) = (plans[at].exact_waste(factors), other.exact_waste(factors))
    cost < other_cost
      or (cost == other_cost and (waste < other_waste or (waste == other_waste and at <= other_at)))
  }
}

// Every plan has a lean one inside it, and dropping runs never adds to the cost.
proof fn no_plan_beats_the_list(list: PlanList, costs: [Int], counts: [Int]) {
  require costs.size == list.system.steps.size, every cost in costs { cost >= 0 }
  require fits(counts), list.system.is_plan(counts, list.marked)
  require list.status.reaches(counts, list.limits)
  claim any plan in list.plans { dot(costs, plan.counts) <= dot(costs, counts) }

  has_lean_plan_inside(list.system, list.marked, counts)
  prove every part: List<Int> {
    if contains(counts, part) {
      list.status.reaches(part, list.limits) and dot(costs, part) <= dot(costs, counts)
    }
  }
}

// Order has the same lemma, but a proof can't assume that building an Order succeeds.
proof fn has_lean_plan_inside(system: System, marked: [Int], counts: [Int]) {
  require fits(counts), system.is_plan(counts, marked)
  claim any part: List<Int> { system.is_lean(part, marked) and contains(counts, part) }
  decreases counts.sum()

  prove every part: List<Int> {
    if system.is_plan(part, marked) and contains(counts, part) and part != counts {
      any lean: List<Int> { system.is_lean(lean, marked) and contains(counts, lean) }
    }
  } by {
    has_lean_plan_inside(system, marked, part)
  }
}
