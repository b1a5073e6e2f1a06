// Runs the searches for plans within the caller's limits. team.stet holds them, and schedule.stet
// says whose turn it is.
import ../common/limits { Limits, is_within }
import ../common/overflow { TooLarge }
import ../common/vectors { has_no_repeats }
import ./order { Order }
import ./schedule { Schedule, styles_for }
import ./team { Findings, Team, drafts_tried }

pub fn find_lean_plans(order: Order, limits: Limits) -> Findings fails TooLarge {
  claim if succeeds { has_no_repeats(result.plans) }
  claim if succeeds {
    every plan in result.plans { order.is_lean(plan) and is_within(plan, limits.max_size) }
  }

  claim if succeeds {
    every plan: List<Int> {
      if order.is_lean(plan) and (result.status.reaches(plan, limits) or limits.promise(plan)) {
        result.plans.has(plan)
      }
    }
  }

  claim if order.is_met_already() { succeeds and result.status == :complete }
  claim if succeeds and result.status == :reached_max_size { limits.max_size is not none }
  claim if limits.max_candidates is some(most) { drafts_tried() <= most }
  claim if succeeds and result.status == :reached_max_candidates {
    limits.max_candidates is some(most) and drafts_tried() == most
  }

  var team = Team(order, limits, styles_for(order)), schedule = Schedule(order, limits)
  loop {
    invariant schedule.tried == drafts_tried()
      and (team.is_complete() or not order.is_met_already())
    invariant if limits.max_candidates is some(most) {
      schedule.tried <= most and team.scout.has_had(schedule.tried / 2, order)
    }

    if team.winning_list(proof_only(order), proof_only(limits)) is some(findings) {
      return findings
    }

    if limits.max_candidates is some(most) and schedule.tried >= most {
      return team.partial_list(proof_only(order), proof_only(limits))
    }

    turn = schedule.next_turn(team, order)
    team.take(turn, order, proof_only(limits))
  }
}
