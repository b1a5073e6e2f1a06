// Looks for the smallest lean plans, so that a limit on candidates can't hide them.
//
// It searches up to size 0, then up to size 1, and so on. A limit on size keeps it from going round
// a loop forever, so it needn't split on loops, and no round tries the same counts twice.

part scout_proof

import ../common/combinations { combination_count }
import ../common/overflow { TooLarge }
import ./order { Order }
import ./planner { Planner }

pub type Scout {
  planner: Planner,
  // The size that this round goes up to, and the caller's limit on that.
  depth: Size,
  pub readonly max_depth: Size,
  // The lean plans that are smaller than that size.
  smaller: List<List<Int>>,
}

pub fn Scout.new(order: Order, max_size: Size?) -> Scout {
  claim result.is_sound(order) and result.max_depth == (max_size else Size.largest())
  claim result.most_tried(order) >= 0

  Scout {
    planner: Planner(order, max_size: 0, style: :scouting),
    depth: 0,
    max_depth: max_size else Size.largest(),
    smaller: [],
  }
}

// Whether it has found every lean plan that's within max_size.
pub fn Scout.is_finished(self) -> Bool { @planner.is_finished() }

// A plan may be in this list twice.
pub fn Scout.lean_plans(self, order: ProofOnly<Order>) -> List<List<Int>> {
  proved require @is_sound(order)
  claim every plan in result { order.is_lean(plan) and plan.sum() <= @max_depth }
  claim every plan: List<Int> {
    not (order.is_lean(plan) and @has_passed(plan)) or result.has(plan)
  }

  @smaller + @planner.lean_plans(order)
}

// Tries the next candidate, and begins the next round if a larger plan is possible and allowed.
pub fn Scout.advance(edit self, order: Order) fails TooLarge {
  proved require @is_sound(order) and not @is_finished()
  claim if succeeds { @is_sound(order) and @max_depth == old @max_depth }
  claim if succeeds { @most_tried(order) > (old self).most_tried(order) }
  claim Planner.advance.calls.size == 1

  @planner.advance(order)
  if @planner.is_finished() and @planner.was_cut and @depth < @max_depth {
    @smaller = @planner.lean_plans(proof_only(order))
    @depth += 1
    @planner = Planner(order, max_size: @depth, style: :scouting)
  }
}
