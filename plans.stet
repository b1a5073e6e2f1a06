// Plans, which may leave more than is wanted of the items that the caller marks.
part of balance

// A position was marked that isn't one of the table's items.
pub data NoSuchItem { position: Int }

NoSuchItem is Shown {
  fn text(self) -> Text { "item {@position} is marked, but the table has no such item" }
}

// How often to run each step, and for each item, what that leaves minus what's wanted.
pub data Plan { counts: List<Int>, leftovers: List<Int> }

// The lean plans of a system, which are those with no other plan inside them.
pub type PlanList {
  pub readonly system: System,
  // The positions of the items that may be left over, as they were given.
  pub readonly marked: List<Int>,
  // The smallest is first.
  pub readonly plans: List<Plan>,
  pub readonly limits: Limits,
  pub readonly status: Status,
  // The greatest common factor of each item's amounts, which is the unit that its waste is counted
  // in.
  factors: List<i128>,
}
  claim @system.has_factors(@factors)

  // All that's listed meets the order, is lean, has its exact leftovers and is listed once.
  claim every plan in @plans { @system.is_lean(plan.counts, @marked) }
  claim every plan in @plans { @system.has_leftovers(plan.counts, plan.leftovers) }
  claim has_no_repeats(counts_of(@plans)) and is_smallest_first(counts_of(@plans))
  claim every plan in @plans { is_within(plan.counts, @limits.max_size) }

  // Every lean plan is listed as far as the status says, and so is each that's small enough for
  // max_candidates.
  claim every counts: List<Int> {
    if @system.is_lean(counts, @marked)
        and (@status.reaches(counts, @limits) or @limits.promise(counts)) {
      counts_of(@plans).has(counts)
    }
  }

PlanList is Equal

// Lists every lean plan. A plan leaves at least the wanted amount of each marked item, and exactly
// that of every other. The search always ends, but can take a very long time for a large table.
// It fails with TooLarge if it finds a lean plan whose counts or leftovers don't fit in an Int.
pub fn System.plan(self, marked: [Int]) -> PlanList fails NoSuchItem | TooLarge {
  claim never panics except [count_one]
  claim if succeeds {
    result.system == self and result.marked == marked and result.status == :complete
  }

  @plan_partial(marked, Limits {})
}

// Searches until no candidates remain within the limits. Every plan that it returns is lean, but
// some may be missing unless the status is :complete.
pub fn System.plan_partial(self, marked: [Int], limits: Limits) -> PlanList
    fails NoSuchItem | TooLarge {
  claim never panics except [count_one]
  claim if succeeds {
    result.system == self and result.marked == marked and result.limits == limits
  }

  claim if succeeds and result.status == :reached_max_size { limits.max_size is not none }

  // If running no step is a plan, no limit keeps the list from being complete.
  claim every counts: List<Int> {
    if succeeds and @is_plan(counts, marked) and counts.sum() == 0 { result.status == :complete }
  }

  // It refuses just the marks that aren't items, and names the first.
  claim if marked.first_where(item => item < 0 or item >= @wanted.size) is some(first) {
    fails NoSuchItem(error) and error.position == first
  } else {
    succeeds or fails TooLarge
  }

  // It tries no more candidates than it's allowed, and doesn't give up any sooner.
  claim if limits.max_candidates is some(most) { drafts_tried() <= most }
  claim if succeeds and result.status == :reached_max_candidates {
    limits.max_candidates is some(most) and drafts_tried() == most
  }

  if marked.first_where(item => not 0 <= item < @wanted.size) is some(position) {
    fail NoSuchItem { position }
  }

  order = @order(marked)
  found = find_lean_plans(order.in_lowest_terms(), limits)
  plans = with_leftovers(smallest_first(found.plans), order)
  factors = order.equations.map(equation => greatest_factor(equation.amounts))
  PlanList { system: self, marked: copy marked, plans, limits, status: found.status, factors }
}

fn with_leftovers(all_counts: [List<Int>], order: Order) -> List<Plan> fails TooLarge {
  proved require every counts in all_counts { counts.size == order.step_count }
  claim if succeeds { counts_of(result) == all_counts }
  claim if succeeds {
    every plan in result { order.has_leftovers(plan.counts, plan.leftovers) }
  }

  all_counts.map(counts => Plan { counts, leftovers: order.leftovers(counts) })
}

// A lean plan, and the runs that were dropped to get it.
pub data Trimmed { plan: Plan, dropped: List<Int> }

pub type TrimError = not_a_plan | no_plan_inside

TrimError is Shown {
  fn text(self) -> Text {
    match self {
      :not_a_plan => "the counts have to be one for each step, not negative, and meet the order"
      :no_plan_inside =>
        "this partial list has no plan inside the counts, but a complete list would"
    }
  }
}

// Returns the first listed plan that's inside the caller's own, and the rest of the caller's runs.
pub fn PlanList.trim(self, counts: [Int]) -> Trimmed fails TrimError | TooLarge {
  spec is_a_plan = @system.is_plan(counts, @marked)

  claim never panics
  claim if succeeds {
    is_a_plan and @plans.first_where(listed => contains(counts, listed.counts)) == result.plan
  }

  claim if succeeds {
    vectors.is_sum(counts, result.plan.counts, 1, result.dropped)
      and every count in result.dropped { count >= 0 }
  }

  // A complete list has a plan inside every plan.
  claim if is_a_plan and @status.reaches(counts, @limits) { succeeds or fails TooLarge }

  // Each refusal gives its true reason.
  claim if fails TooLarge { @system.is_too_large(counts) }
  claim if fails TrimError.not_a_plan { not is_a_plan }
  claim if fails TrimError.no_plan_inside {
    is_a_plan and every listed in @plans { not contains(counts, listed.counts) }
  }

  order = @system.order(@marked)
  if not order.is_met_by(counts) { fail TrimError.not_a_plan }

  proof order.has_lean_plan_inside(counts)
  prove every part: List<Int> {
    if contains(counts, part) and @status.reaches(counts, @limits) {
      @status.reaches(part, @limits)
    }
  }

  plan = @plans.first_where(listed => check_contains(counts, listed.counts))
    else fail TrimError.no_plan_inside
  Trimmed { plan, dropped: List.filled_by(counts.size, step => counts[step] - plan.counts[step]) }
}

fn System.order(self, marked: [Int]) -> Order {
  claim result.step_count == @steps.size and result.equations.size == @wanted.size
  claim every item, equation in result.equations {
    equation.amounts == @steps.map(step => step.get(item) else 0)
      and equation.wanted == @wanted[item]
  }

  claim every counts: List<Int> { result.is_plan(counts) == @is_plan(counts, marked) }
  claim every counts: List<Int> { result.is_lean(counts) == @is_lean(counts, marked) }

  items = Set.of(marked)
  Order(@equations(@wanted), List.filled_by(@wanted.size, item => items.has(item)), @steps.size)
}

// The claims above are written in terms of these definitions, which are never compiled.

pub spec fn System.is_plan(self, counts: [Int], marked: [Int]) -> Bool {
  counts.size == @steps.size
    and (every count in counts { count >= 0 })
    and every item, amount in @wanted {
      left = @net_amount(counts, item)
      if marked.has(item) { left >= amount } else { left == amount }
    }
}

pub spec fn System.is_lean(self, counts: [Int], marked: [Int]) -> Bool {
  @is_plan(counts, marked) and every part: List<Int> {
    if @is_plan(part, marked) and contains(counts, part) { part == counts }
  }
}

pub spec fn System.has_leftovers(self, counts: [Int], leftovers: [Int]) -> Bool {
  leftovers.size == @wanted.size
    and every item, amount in @wanted { leftovers[item] == @net_amount(counts, item) - amount }
}

spec fn System.has_factors(self, factors: [i128]) -> Bool {
  factors.size == @wanted.size and every item, factor in factors {
    is_greatest_factor(factor, @steps.map(step => step.get(item) else 0))
  }
}

pub spec fn counts_of(plans: [Plan]) -> List<List<Int>> { plans.map(plan => plan.counts) }
