// Picks the plan to run from a list, given what one run of each step costs.
part of balance

// A plan, and each of its counts times that step's cost, added up.
pub data Priced { plan: Plan, cost: Int }

pub type CostError = not_one_per_step | negative_cost(Size)

CostError is Shown {
  fn text(self) -> Text {
    match self {
      :not_one_per_step => "there has to be exactly one cost for each step"
      :negative_cost(step) => "the cost of step {step} is negative"
    }
  }
}

// Returns the listed plan that costs least, or none if the list is empty. A tie goes to the plan
// whose leftovers add up to the least, and then to the first. This doesn't search, so if the list
// is partial, a cheaper plan may exist.
pub fn PlanList.cheapest(self, costs: [Int]) -> Priced? fails CostError | TooLarge {
  if costs.size != @system.steps.size { fail CostError.not_one_per_step }
  if costs.find_where(cost => cost < 0) is some(step) { fail CostError.negative_cost(step) }
  if @plans.is_empty() { return none }

  var best: Priced? = none
  for plan in @plans {
    // A plan whose cost doesn't fit is dearer than any whose cost does.
    cost = plan.checked_cost(costs) else continue
    if best is some(rival) and (rival.cost, rival.plan.waste()) <= (cost, plan.waste()) { continue }
    best = Priced { plan, cost }
  }

  if best is none { fail TooLarge {} }
  best
}

// The plan's cost, or none if that doesn't fit in an Int.
fn Plan.checked_cost(self, costs: [Int]) -> Int? {
  require costs.size == @counts.size

  total = checked_dot(costs, @counts) catch TooLarge(_) { return none }
  Int.of(total)
}

fn Plan.waste(self) -> i128 { @leftovers.sum(leftover => i128(leftover)) }
