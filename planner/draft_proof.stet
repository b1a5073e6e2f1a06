// What a draft's numbers mean, and why steering by them misses no plan. Nothing here is compiled.
part of draft

pub spec fn Range.has(self, surplus: Int) -> Bool { @exact_gap(surplus) == 0 }

pub spec fn Range.exact_gap(self, surplus: Int) -> Int {
  if surplus < @least { return @least - surplus }
  if @most is some(most) and surplus > most { most - surplus } else { 0 }
}

// Whether the numbers that a draft keeps are those of its counts, and its ranges only allow plans.
pub spec fn Draft.is_accurate(self, order: Order) -> Bool {
  @counts.size == order.step_count
    and @is_frozen.size == order.step_count
    and @surpluses.size == order.equations.size
    and @ranges.size == order.equations.size
    and (every count in @counts { count >= 0 })
    and @size == @counts.sum()
    and (every item, equation in order.equations { @surpluses[item] == equation.surplus(@counts) })
    and every item, range in @ranges {
      range.least >= 0 and (order.is_marked.get(item) == true or range.most == 0)
    }
}

pub spec fn Draft.has_in_range(self, counts: [Int], order: Order) -> Bool {
  every item, equation in order.equations {
    @ranges.get(item) is some(range) and range.has(equation.surplus(counts))
  }
}

// Whether these counts are a plan that the draft could grow into.
pub spec fn Draft.leads_to(self, counts: [Int], order: Order) -> Bool {
  contains(counts, @counts)
    and (every step, count in counts { @is_frozen.get(step) != true or count == @counts[step] })
    and @has_in_range(counts, order)
}

// Whether this is the other draft, with nothing changed but some more runs.
pub spec fn Draft.is_grown_from(self, other: Draft) -> Bool {
  contains(@counts, other.counts)
    and @size >= other.size
    and @is_frozen == other.is_frozen
    and @ranges == other.ranges
}

pub spec fn Draft.free_count(self) -> Int { @is_frozen.count(is_frozen => not is_frozen) }

// Whether this is the other draft, with these steps newly frozen.
pub spec fn Draft.is_frozen_from(self, other: Draft, steps: [Size]) -> Bool {
  identical(self, Draft { ..other, is_frozen: @is_frozen })
    and @is_frozen.size == other.is_frozen.size
    and @free_count() + steps.size == other.free_count()
    and (every step in steps { step < @is_frozen.size })
    and every step, is_frozen in @is_frozen {
      not is_frozen or other.is_frozen[step] or any each in steps { each == step }
    }
}

pub spec fn Draft.gap_at(self, item: Int) -> Int {
  if @ranges.get(item) is some(range) { range.exact_gap(@surpluses.get(item) else 0) } else { 0 }
}

// The dot product of what a step makes with the gaps, over the first few items.
spec fn Draft.pull_on(self, step: Int, order: Order, items: Int) -> Int {
  if items <= 0 { return 0 }
  equation = order.equations.get(items - 1) else return 0
  @pull_on(step, order, items - 1) + @gap_at(items - 1) * equation.amount(step)
}

spec fn Draft.all_pulls(self, order: Order, items: Int) -> List<Int> {
  claim result.size == order.step_count
  claim every step, pull in result { pull == @pull_on(step, order, items) }

  range_list(0, order.step_count).map(step => @pull_on(step, order, items))
}

// On the way to a plan each gap is closed, so each adds to the total pull along that way.
proof fn way_to_plan_pulls(draft: Draft, order: Order, plan: [Int], items: Int) {
  require draft.is_accurate(order), draft.leads_to(plan, order), 0 <= items <= order.equations.size

  spec pulls = draft.all_pulls(order, items)
  claim dot(pulls, plan) >= dot(pulls, draft.counts)
  claim dot(pulls, plan) > dot(pulls, draft.counts)
    or every item in 0..items { draft.gap_at(item) == 0 }

  if items > 0 {
    way_to_plan_pulls(draft, order, plan, items - 1)
    spec before = draft.all_pulls(order, items - 1)
    spec gap = draft.gap_at(items - 1)
    spec amounts = order.equations[items - 1].amounts
    dot_of_sum(pulls, before, gap, amounts, plan)
    dot_of_sum(pulls, before, gap, amounts, draft.counts)
    prove gap == 0 or gap * dot(amounts, plan) > gap * dot(amounts, draft.counts)
  }
}

proof fn some_missing_step_pulls(draft: Draft, order: Order, plan: [Int]) {
  require draft.is_accurate(order), not order.is_plan(draft.counts), draft.leads_to(plan, order)
  claim any step in 0..order.step_count {
    plan[step] > draft.counts[step] and draft.pull_on(step, order, order.equations.size) > 0
  }

  // Some gap is open, so the pulls along the way add up to more than 0.
  way_to_plan_pulls(draft, order, plan, order.equations.size)

  // So one of them must be positive.
  dot_after_growing(draft.all_pulls(order, order.equations.size), draft.counts, plan)
}
