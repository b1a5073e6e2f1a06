// Runs the planners within the caller's limits.
import ../common/limits { Limits, Status, is_within }
import ../common/overflow { TooLarge, count_one }
import ../common/vectors { has_no_repeats }
import ./order { Order }
import ./planner { Planner }
import ./scout { Scout }
import ./survey/survey { Survey }

pub data Findings { plans: List<List<Int>>, status: Status }

// How many candidates have been tried so far in the call that a claim is about, counting the
// scout's.
pub spec fn drafts_tried() -> Int { Planner.advance.calls.size }

// Leaping speeds a chain of production up enormously. But in a dense table it can open other items'
// gaps so wide that the search spreads out for hours. So both styles take turns, until one of them
// finishes. A bounding planner has a turn now and then, and may finish first too. If there's a
// limit on candidates, every second one goes to a scout. With no limits, a survey runs beside them
// all. It may finish first, or find a lean plan that's too large, which they would never reach.
pub fn find_lean_plans(order: Order, limits: Limits) -> Findings fails TooLarge {
  claim if succeeds { has_no_repeats(result.plans) }
  claim if succeeds {
    every plan in result.plans { order.is_lean(plan) and is_within(plan, limits.max_size) }
  }

  claim if succeeds {
    every plan: List<Int> {
      if order.is_lean(plan) and (result.status.reaches(plan, limits) or limits.promise(plan)) {
        result.plans.has(plan)
      }
    }
  }

  claim if order.is_met_already() { succeeds and result.status == :complete }
  claim if succeeds and result.status == :reached_max_size { limits.max_size is not none }
  claim if limits.max_candidates is some(most) { drafts_tried() <= most }
  claim if succeeds and result.status == :reached_max_candidates {
    limits.max_candidates is some(most) and drafts_tried() == most
  }

  var planners: List<Planner> = [Planner(order, limits.max_size, :leaping)]
  var bounder: Planner? = none
  if order.equations.size > 1 {
    planners.push(Planner(order, limits.max_size, :stepping))
    bounder = Planner(order, limits.max_size, :bounding)
  }

  period = bounding_period(order)

  // Setting up a survey takes a while, most of all for many steps, so a short search goes without.
  survey_start = 32 + order.step_count / (order.equations.size + 1)
  var survey: Survey? = none
  var scout = Scout(order, limits.max_size), tried = 0, turn = 0
  loop {
    invariant turn < planners.size and tried == drafts_tried()
    invariant tried == 0 or not order.is_met_already()
    invariant tried > 0
      or (planners[0].is_finished() == order.is_met_already() and not planners[0].was_cut)
    invariant every planner in planners {
      planner.is_sound(order) and planner.max_size == limits.max_size
    }

    invariant if bounder is some(planner) {
      planner.is_sound(order) and planner.max_size == limits.max_size
    }

    invariant if survey is some(running) { running.is_sound(order) and limits == Limits {} }
    invariant scout.is_sound(order) and scout.max_depth == (limits.max_size else Size.largest())
    invariant if limits.max_candidates is some(most) {
      tried <= most and scout.has_had(tried / 2, order)
    }

    if first_finished(planners, bounder) is some(winner) {
      proof winner.only_a_limit_cuts(order)
      status: Status = if winner.was_cut { :reached_max_size } else { :complete }
      return Findings { plans: winner.lean_plans(proof_only(order)), status }
    }

    if limits.max_candidates is some(most) and tried >= most {
      prove every plan: List<Int> {
        if order.is_lean(plan) and limits.promise(plan) { scout.has_passed(plan) }
      } by {
        scout.passes_small_counts(order, most, plan)
      }

      plans = all_found(scout, planners, proof_only(order))
      return Findings { plans, status: :reached_max_candidates }
    }

    if tried == survey_start and limits == Limits {} { survey = Survey(order) }
    if edit survey is some(running) {
      running.take_turn(order)
      if running.is_finished() {
        return Findings { plans: running.lean_plans(proof_only(order)), status: :complete }
      }
    }

    count_one(edit tried)
    if tried % 2 == 0 and limits.max_candidates is not none and not scout.is_finished() {
      scout.advance(order)
    } else if tried % period == period - 1 and edit bounder is some(planner) {
      // Its leaps may overflow where the others' don't. A partial list takes no plans from it, so
      // dropping it loses none.
      planner.advance(order) catch TooLarge(_) { bounder = none }
    } else {
      planners[turn].advance(order)
      turn = if turn + 1 < planners.size { turn + 1 } else { 0 }
    }
  }
}

// The bounding planner gets one candidate in this many, so that it takes little of the time on a
// table where it's no help. The number is even, which keeps its turns apart from the scout's.
fn bounding_period(order: Order) -> i128 {
  claim result >= 2 and result % 2 == 0

  2 * (16 + i128(order.step_count) * order.equations.size)
}

fn first_finished(planners: [Planner], bounder: Planner?) -> read Planner? {
  if planners.first_where(planner => planner.is_finished()) is some(winner) { return winner }
  if bounder is some(planner) and planner.is_finished() { planner } else { none }
}

// The lean plans that the scout and the planners know of between them.
fn all_found(scout: Scout, planners: [Planner], order: ProofOnly<Order>) -> List<List<Int>> {
  proved require scout.is_sound(order) and every planner in planners { planner.is_sound(order) }
  claim has_no_repeats(result)
  claim every plan in result { is_fit_to_list(plan, scout, planners, order) }
  claim every plan: List<Int> {
    not (order.is_lean(plan) and scout.has_passed(plan)) or result.has(plan)
  }

  var found = Set.of(scout.lean_plans(order))
  for planner in planners {
    invariant every plan: List<Int> {
      not found.has(plan) or is_fit_to_list(plan, scout, planners, order)
    }

    invariant every plan: List<Int> {
      not (order.is_lean(plan) and scout.has_passed(plan)) or found.has(plan)
    }

    found.extend(planner.lean_plans(order))
  }

  found.keys()
}

spec fn is_fit_to_list(plan: [Int], scout: Scout, planners: [Planner], order: Order) -> Bool {
  order.is_lean(plan)
    and (plan.sum() <= scout.max_depth or any each in planners { is_within(plan, each.max_size) })
}
