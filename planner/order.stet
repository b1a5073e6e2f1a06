// What a plan has to leave: at least the wanted amount of each marked item, and exactly that of
// every other.
import ../common/equations { Equation, have_steps }
import ../common/overflow { TooLarge, checked_difference }
import ../common/units { reduce, reduce_at_least }
import ../common/vectors { checked_dot, contains, fits, gross_dot }

pub type Order {
  pub readonly equations: List<Equation>,
  pub readonly is_marked: List<Bool>,
  pub readonly step_count: Size,
}
  claim @is_marked.size == @equations.size and have_steps(@equations, @step_count)

pub fn Order.new(take equations: List<Equation>, is_marked: [Bool], step_count: Size) -> Order {
  proved require is_marked.size == equations.size and have_steps(equations, step_count)
  claim result.equations == old equations
  claim result.is_marked == is_marked and result.step_count == step_count

  Order { equations, is_marked: copy is_marked, step_count }
}

pub spec fn Order.is_plan(self, counts: [Int]) -> Bool {
  counts.size == @step_count
    and (every count in counts { count >= 0 })
    and every item, equation in @equations {
      equation.surplus(counts) == 0 or (@is_marked[item] and equation.surplus(counts) > 0)
    }
}

// Whether the counts are a plan that contains no other.
pub spec fn Order.is_lean(self, counts: [Int]) -> Bool {
  @is_plan(counts) and every part: List<Int> {
    if @is_plan(part) and contains(counts, part) { part == counts }
  }
}

// Whether running no step is a plan.
pub spec fn Order.is_met_already(self) -> Bool {
  any counts: List<Int> { @is_plan(counts) and counts.sum() <= 0 }
}

// Dropping runs from a plan for as long as that leaves a plan ends with a lean one.
pub proof fn Order.has_lean_plan_inside(self, plan: [Int]) {
  require fits(plan), @is_plan(plan)
  claim any part: List<Int> { @is_lean(part) and contains(plan, part) }
  decreases plan.sum()

  prove every part: List<Int> {
    if @is_plan(part) and contains(plan, part) and part != plan {
      any lean: List<Int> { @is_lean(lean) and contains(plan, lean) }
    }
  } by {
    @has_lean_plan_inside(part)
  }
}

pub fn Order.is_met_by(self, counts: [Int]) -> Bool fails TooLarge {
  claim if succeeds { result == @is_plan(counts) }
  claim if fails {
    any equation in @equations { gross_dot(equation.amounts, counts) >= 1 << 127 }
  }

  if counts.size != @step_count or counts.any(count => count < 0) { return false }
  for item, equation in @equations {
    left = checked_dot(equation.amounts, counts)
    if left < equation.wanted or (left > equation.wanted and not @is_marked[item]) { return false }
  }

  true
}

pub spec fn Order.has_leftovers(self, counts: [Int], leftovers: [Int]) -> Bool {
  leftovers.size == @equations.size
    and every item, equation in @equations { leftovers[item] == equation.surplus(counts) }
}

// For each item, what the counts leave minus what's wanted.
pub fn Order.leftovers(self, counts: [Int]) -> List<Int> fails TooLarge {
  proved require counts.size == @step_count
  claim if succeeds { @has_leftovers(counts, result) }

  @equations.map(equation => {
    surplus = checked_difference(checked_dot(equation.amounts, counts), equation.wanted)
    Int.of(surplus) else fail TooLarge {}
  })
}

// The same order in each item's coarsest unit, so that the caller's units don't change the search.
pub fn Order.in_lowest_terms(self) -> Order {
  claim result.step_count == @step_count and result.is_met_already() == @is_met_already()
  claim every counts: List<Int> { result.is_plan(counts) == @is_plan(counts) }
  claim every counts: List<Int> { result.is_lean(counts) == @is_lean(counts) }

  equations = List.filled_by(@equations.size, item => {
    if @is_marked[item] { reduce_at_least(@equations[item]) } else { reduce(@equations[item]) }
  })

  Order(equations, @is_marked, @step_count)
}
