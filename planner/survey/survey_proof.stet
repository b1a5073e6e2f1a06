// Why the survey finds every lean plan, and no other. Nothing here is compiled.
//
// Each lean plan has been found, or lies in the region or ahead of a branch. What's ahead of a
// branch runs a step more often than the regions above it can, so it's inside none of their plans.
part of survey

spec fn Branch.leads_to(self, plan: [Int]) -> Bool {
  @region.has(plan) and any step in @steps {
    step < plan.size and plan[step] > @region.least[step].value()
  }
}

spec fn Branch.is_below(self, region: Region) -> Bool {
  every step in @steps {
    step < @region.least.size and region.is_frozen_at(step, @region.least[step].value())
  }
}

spec fn Survey.is_valid(self, order: Order) -> Bool {
  @book.is_for(order)
    and (every at in @waiting { at < @book.rules.size })
    and has_no_repeats(@found.combinations)
    and (every plan in @found.combinations { order.is_lean(plan) })
    and every at, branch in @branches {
      branch.region.least.size == order.step_count
        and (every step in branch.steps { step < order.step_count })
        and every below in 0..at { @branches[below].is_below(branch.region) }
    }
}

spec fn Survey.accounts_for(self, plan: [Int]) -> Bool {
  @found.combinations.has(plan) or any branch in @branches { branch.leads_to(plan) }
}

spec fn Survey.is_sound_with(self, region: Region, order: Order) -> Bool {
  @is_valid(order)
    and region.least.size == order.step_count
    and (every branch in @branches { branch.is_below(region) })
    and every plan: List<Int> {
      not order.is_lean(plan) or @accounts_for(plan) or region.has(plan)
    }
}

pub spec fn Survey.is_sound(self, order: Order) -> Bool {
  opaque
  if @region is some(region) { return @is_sound_with(region, order) }
  @is_valid(order) and every plan: List<Int> { not order.is_lean(plan) or @accounts_for(plan) }
}

proof fn least_plan_is_lean(survey: Survey, region: Region, plan: [Int], order: Order) {
  require survey.is_sound_with(region, order),
    fits(plan),
    plan == values(region.least),
    order.is_plan(plan)
  require every other in survey.found.combinations { not contains(plan, other) }
  claim order.is_lean(plan)

  order.has_lean_plan_inside(plan)
}
