// Why a scout soon finds each small plan. Nothing here is compiled.
//
// It has all that are smaller than this round's size, and each round takes no more candidates than
// there are combinations of its size or less.
part of scout

pub spec fn Scout.is_sound(self, order: Order) -> Bool {
  @planner.is_sound(order)
    and @planner.style == :scouting
    and @planner.max_size == @depth
    and @depth <= @max_depth
    and not (@planner.is_finished() and @planner.was_cut and @depth < @max_depth)
    and (every plan in @smaller { order.is_lean(plan) and plan.sum() <= @depth })
    and every plan: List<Int> {
      not (order.is_lean(plan) and plan.sum() < @depth) or @smaller.has(plan)
    }
}

// Whether it has been through all the counts of this size.
pub spec fn Scout.has_passed(self, counts: [Int]) -> Bool {
  counts.sum() < @depth or (@is_finished() and counts.sum() <= @max_depth)
}

// At most how many candidates the rounds up to this size take between them.
pub spec fn turns_for(step_count: Int, size: Int) -> Int {
  (size + 1) * combination_count(step_count, size)
}

proof fn more_rounds_take_more(step_count: Int, smaller: Int, larger: Int) {
  require 0 <= smaller <= larger
  claim turns_for(step_count, smaller) + (larger - smaller) * combination_count(step_count, larger)
    <= turns_for(step_count, larger)
}

// At most how many candidates the scout has tried, going by how far it has got.
pub spec fn Scout.most_tried(self, order: Order) -> Int {
  turns_for(order.step_count, @depth) - @planner.work_left()
}

pub spec fn Scout.has_had(self, turns: Int, order: Order) -> Bool {
  @is_finished() or turns <= @most_tried(order)
}

// Half of the candidates that are promised for a size are enough to get past it.
pub proof fn Scout.passes_small_counts(self, order: Order, limit: Int, counts: [Int]) {
  spec size = counts.sum()

  require @has_had(limit / 2, order), 0 < size <= @max_depth
  require limit >= 4 * size * combination_count(order.step_count, size)

  claim @has_passed(counts)

  if not @is_finished() and @depth <= size { more_rounds_take_more(order.step_count, @depth, size) }
}
