// Why the planner finds every lean plan, and lists no other. Nothing here is compiled.
//
// Each lean plan has either been found or lies ahead of a branch. A plan that isn't lean has a lean
// one inside it, so it's given away by another that has been found, or by a branch that's left.
part of planner

spec fn Branch.is_valid(self, order: Order) -> Bool {
  @draft.is_accurate(order)
    and (every step in @steps { step < order.step_count })
    and @trail.is_inside(@draft.counts, order)
    and (not @steps.is_empty() or @trail.is_behind(@draft.counts, order))
}

spec fn Branch.leads_to(self, plan: [Int], order: Order) -> Bool {
  counts = @draft.counts
  contains(plan, counts)
    and @draft.has_in_range(plan, order)
    and (@steps.is_empty() or any step in @steps { step < plan.size and plan[step] > counts[step] })
    and every step, count in plan {
      count == counts[step]
        or @draft.is_frozen.get(step) != true
        or any each in @steps { each == step }
    }
}

spec fn Branch.leads_to_nothing_inside(self, plan: [Int], order: Order) -> Bool {
  every part: List<Int> { not (@leads_to(part, order) and contains(plan, part)) }
}

spec fn are_plans_in_turn(found: [List<Int>], order: Order, max_size: Int?) -> Bool {
  every at, plan in found {
    order.is_plan(plan)
      and is_within(plan, max_size)
      and every earlier in 0..at { not contains(plan, found[earlier]) }
  }
}

spec fn Planner.is_valid(self, order: Order) -> Bool {
  are_plans_in_turn(@found.combinations, order, @max_size)
    and (every branch in @branches { branch.is_valid(order) })
    and (every known in @loops { known.is_accurate(order) })
    and (@max_size is not none or not @was_cut)
}

spec fn Planner.accounts_for(self, plan: [Int], order: Order) -> Bool {
  (@was_cut and not is_within(plan, @max_size))
    or @found.combinations.has(plan)
    or any branch in @branches { branch.leads_to(plan, order) }
}

pub spec fn Planner.is_sound(self, order: Order) -> Bool {
  opaque
  @is_valid(order)
    and every plan: List<Int> { not order.is_lean(plan) or @accounts_for(plan, order) }
}

pub spec fn Planner.has_settings_of(self, other: Planner) -> Bool {
  @max_size == other.max_size and @style == other.style
}

// Whether it accounts for all the lean plans that it did before, and those ahead of the draft.
spec fn Planner.has_taken_over(self, draft: Draft, before: Planner, order: Order) -> Bool {
  @is_valid(order) and @has_settings_of(before) and every plan: List<Int> {
    if order.is_lean(plan) and (before.accounts_for(plan, order) or draft.leads_to(plan, order)) {
      @accounts_for(plan, order)
    }
  }
}

pub proof fn Planner.only_a_limit_cuts(self, order: Order) {
  require @is_sound(order)
  claim if @was_cut { @max_size is not none }
}

proof fn last_plan_left_is_lean(planner: Planner, order: Order, plan: [Int]) {
  require planner.is_sound(order), fits(plan), planner.found.combinations.has(plan)
  require every other in planner.found.combinations { other == plan or not contains(plan, other) }
  require every branch in planner.branches { branch.leads_to_nothing_inside(plan, order) }
  claim order.is_lean(plan)

  order.has_lean_plan_inside(plan)
}

proof fn after_pruning(planner: Planner, order: Order, draft: Draft, at: Int) {
  require planner.is_valid(order), 0 <= at < planner.found.combinations.size
  require contains(draft.counts, planner.found.combinations[at])
  claim planner.has_taken_over(draft, planner, order)
}

proof fn lean_plans_need_an_item(held: Loop, draft: Draft, items: [Size], order: Order) {
  require held.is_accurate(order), draft.is_accurate(order), contains(draft.counts, held.counts)
  require every item in items { item < held.gains.size }
  require every item, gain in held.gains {
    gain <= draft.ranges[item].least or any each in items { each == item }
  }

  claim every plan: List<Int> {
    if order.is_lean(plan) and draft.leads_to(plan, order) {
      any item in items { order.equations[item].surplus(plan) < held.gains[item] }
    }
  } by {
    held.is_needed_by(plan, order)
  }
}
