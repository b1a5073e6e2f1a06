// Plans, which may leave more than is wanted of the items that the caller marks.
part of balance

// A position was marked that isn't one of the table's items.
pub data NoSuchItem { position: Int }

NoSuchItem is Shown {
  fn text(self) -> Text { "item {@position} is marked, but the table has no such item" }
}

// How often to run each step, and for each item, what that leaves minus what's wanted.
pub data Plan { counts: List<Int>, leftovers: List<Int> }

// The lean plans of a system, which are those with no other plan inside them.
pub type PlanList {
  pub readonly system: System,
  // The positions of the items that may be left over, as they were given.
  pub readonly marked: List<Int>,
  // The smallest is first.
  pub readonly plans: List<Plan>,
  pub readonly limits: Limits,
  pub readonly status: Status,
}

// Lists every lean plan. A plan leaves at least the wanted amount of each marked item, and exactly
// that of every other. The search always ends, but can take a very long time for a large table.
pub fn System.plan(self, marked: [Int]) -> PlanList fails NoSuchItem | TooLarge {
  @plan_partial(marked, Limits {})
}

// Searches until no candidates remain within the limits. Every plan that it returns is lean, but
// some may be missing unless the status is :complete.
pub fn System.plan_partial(self, marked: [Int], limits: Limits) -> PlanList
    fails NoSuchItem | TooLarge {
  if marked.first_where(item => not 0 <= item < @wanted.size) is some(position) {
    fail NoSuchItem { position }
  }

  order = @order(marked)
  found = find_lean_plans(order.in_lowest_terms(), limits)
  plans = smallest_first(found.plans)
    .map(counts => { Plan { counts, leftovers: order.leftovers(counts) } })

  PlanList { system: self, marked: copy marked, plans, limits, status: found.status }
}

// A lean plan, and the runs that were dropped to get it.
pub data Trimmed { plan: Plan, dropped: List<Int> }

pub type TrimError = not_a_plan | no_plan_inside

TrimError is Shown {
  fn text(self) -> Text {
    match self {
      :not_a_plan => "the counts have to be one for each step, not negative, and meet the order"
      :no_plan_inside =>
        "this partial list has no plan inside the counts, but a complete list would"
    }
  }
}

// Returns the first listed plan that's inside the caller's own, and the rest of the caller's runs.
pub fn PlanList.trim(self, counts: [Int]) -> Trimmed fails TrimError | TooLarge {
  if not @system.order(@marked).is_met_by(counts) { fail TrimError.not_a_plan }

  plan = @plans.first_where(listed => check_contains(counts, listed.counts))
    else fail TrimError.no_plan_inside
  Trimmed { plan, dropped: List.filled_by(counts.size, step => counts[step] - plan.counts[step]) }
}

fn System.order(self, marked: [Int]) -> Order {
  items = Set.of(marked)
  Order(@equations(@wanted), List.filled_by(@wanted.size, item => items.has(item)), @steps.size)
}
