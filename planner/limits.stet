// Runs a planner within the caller's limits.
import /solver/progress { Limits, Status }
import /solver/search { is_within }
import /solver/vectors { TooLarge, has_no_repeats }
import ./order { Order }
import ./planner { Planner }
import ./scout { Scout }

pub data Findings { plans: List<List<Int>>, status: Status }

// How many candidates have been tried so far in the call that a claim is about, counting the
// scout's.
pub spec fn drafts_tried() -> Int { Planner.advance.calls.size }

// If there's a limit on candidates, every second one goes to a scout. The planner tries what it
// would have without that, so it finishes within twice as many.
pub fn find_lean_plans(order: Order, limits: Limits) -> Findings fails TooLarge {
  claim if succeeds { has_no_repeats(result.plans) }
  claim if succeeds {
    every plan in result.plans { order.is_lean(plan) and is_within(plan, limits.max_size) }
  }

  claim if succeeds {
    every plan: List<Int> {
      if order.is_lean(plan) and (result.status.reaches(plan, limits) or limits.promise(plan)) {
        result.plans.has(plan)
      }
    }
  }

  claim if succeeds and result.status == :reached_max_size { limits.max_size is not none }
  claim if limits.max_candidates is some(most) { drafts_tried() <= most }
  claim if succeeds and result.status == :reached_max_candidates {
    limits.max_candidates is some(most) and drafts_tried() == most
  }

  var planner = Planner(order, limits.max_size)
  spec start = planner
  if limits.max_candidates is some(most) {
    var scout = Scout(order, limits.max_size)
    for turn in 0..most {
      invariant planner.is_sound(order) and planner.max_size == limits.max_size
      invariant scout.is_sound(order) and scout.max_depth == (limits.max_size else Size.largest())
      invariant drafts_tried() == turn and scout.has_had(turn / 2, order)
      invariant planner.is_finished() or not start.is_finished()

      if planner.is_finished() { break }
      if turn % 2 == 1 and not scout.is_finished() {
        scout.advance(order)
      } else {
        planner.advance(order)
      }
    }

    if not planner.is_finished() {
      prove every plan: List<Int> {
        if order.is_lean(plan) and limits.promise(plan) { scout.has_passed(plan) }
      } by {
        scout.passes_small_counts(order, most, plan)
      }

      plans =
        Set.of(scout.lean_plans(proof_only(order)) + planner.lean_plans(proof_only(order))).keys()
      return Findings { plans, status: :reached_max_candidates }
    }
  }

  while not planner.is_finished() {
    invariant planner.is_sound(order) and planner.max_size == limits.max_size
    invariant if limits.max_candidates is some(most) {
      planner.is_finished() and drafts_tried() <= most
    }

    planner.advance(order)
  }

  proof planner.only_a_limit_cuts(order)
  status: Status = if planner.was_cut { :reached_max_size } else { :complete }
  Findings { plans: planner.lean_plans(proof_only(order)), status }
}
