// The searches for one order's lean plans, which take turns until one of them finishes.
import ../common/limits { Limits, Status, is_within }
import ../common/overflow { TooLarge }
import ../common/vectors { has_no_repeats }
import ./order { Order }
import ./planner { Planner, Style }
import ./scout { Scout }
import ./survey/survey { Survey }

pub data Findings { plans: List<List<Int>>, status: Status }

pub type Team {
  // There's at most one of each style, and the first is leaping.
  planners: List<Planner>,
  pub readonly scout: Scout,
  // It's set up in its first turn.
  pub readonly survey: Survey?,
}

// A planner or the scout tries one candidate in a turn. The survey's turns don't count as
// candidates.
pub type Turn = planner(Style) | scout | survey

// How many candidates have been tried so far in the call that a claim is about, counting the
// scout's.
pub spec fn drafts_tried() -> Int { Planner.advance.calls.size }

pub spec fn Team.is_sound(self, order: Order, limits: Limits) -> Bool {
  @planners.first()?.style == :leaping
    and (every planner in @planners {
      planner.is_sound(order) and planner.max_size == limits.max_size
    })
    and @scout.is_sound(order)
    and @scout.max_depth == (limits.max_size else Size.largest())
    and if @survey is some(survey) { survey.is_sound(order) and limits == Limits {} } else { true }
}

// Whether no search that could finish the list has done so.
pub spec fn Team.is_running(self) -> Bool {
  (every planner in @planners { not planner.is_finished() })
    and not (@survey is some(survey) and survey.is_finished())
}

// Whether the first planner has shown that there's nothing more to find, at any size.
pub spec fn Team.is_complete(self) -> Bool {
  @planners.first() is some(first) and first.is_finished() and not first.was_cut
}

pub spec fn Team.can_take(self, turn: Turn, limits: Limits) -> Bool {
  match turn {
    :planner(style) => @has(style)
    :scout => not @scout.is_finished()
    :survey => limits == Limits {}
  }
}

pub fn Team.new(order: Order, limits: Limits, styles: [Style]) -> Team {
  proved require styles.first() == :leaping
  claim result.is_sound(order, limits) and result.scout.has_had(0, order)
  claim if order.is_met_already() { result.is_complete() }

  planners = styles.map(style => Planner(order, limits.max_size, style))
  Team { planners, scout: Scout(order, limits.max_size), survey: none }
}

pub fn Team.has(self, style: Style) -> Bool { @planners.any(planner => planner.style == style) }

// A bounding planner's leaps may overflow where the others' don't, and that's no reason to refuse
// the order. So it may be dropped, and a partial list takes no plans from it, or a higher limit
// could lose them.
fn may_be_dropped(planner: Planner) -> Bool { planner.style == :bounding }

pub fn Team.take(edit self, turn: Turn, order: Order, limits: ProofOnly<Limits>) fails TooLarge {
  proved require @is_sound(order, limits) and @is_running() and @can_take(turn, limits)
  claim drafts_tried() == Int(turn is not :survey)
  claim if succeeds { @is_sound(order, limits) }
  claim if succeeds and turn is :scout { @scout.most_tried(order) > (old @scout).most_tried(order) }
  claim if succeeds and turn is not :scout { identical(@scout, old @scout) }

  match turn {
    :planner(style) => {
      at = @planners.find_where(planner => planner.style == style) else never
      can_drop = may_be_dropped(@planners[at])
      @planners[at].advance(order) catch TooLarge(error) {
        if not can_drop { fail error }
        @planners.remove(at)
      }
    }
    :scout => @scout.advance(order)
    :survey => if edit @survey is some(survey) {
      survey.advance(order)
    } else {
      @survey = Survey(order)
    }
  }
}

// The list of the first search that has finished, if one has. The scout never finishes a list.
pub fn Team.winning_list(self, order: ProofOnly<Order>, limits: ProofOnly<Limits>) -> Findings? {
  proved require @is_sound(order, limits)
  claim (result is none) == @is_running()
  claim if @is_complete() { result?.status == :complete }
  claim if result is some(findings) {
    findings.are_true_of(order, limits)
      and (findings.status == :complete
        or (findings.status == :reached_max_size and limits.max_size is not none))
  }

  if @planners.first_where(planner => planner.is_finished()) is some(winner) {
    // So the status only names max_size if the caller set it.
    proof winner.only_a_limit_cuts(order)
    status: Status = if winner.was_cut { :reached_max_size } else { :complete }
    return Findings { plans: winner.lean_plans(order), status }
  }

  if @survey is some(survey) and survey.is_finished() {
    return Findings { plans: survey.lean_plans(order), status: :complete }
  }

  none
}

// The lean plans that the scout and the planners know of between them, at max_candidates.
pub fn Team.partial_list(self, order: ProofOnly<Order>, limits: ProofOnly<Limits>) -> Findings {
  proved require @is_sound(order, limits)
  proved require limits.max_candidates is some(most) and @scout.has_had(most / 2, order)
  proved require not order.is_met_already()
  claim result.are_true_of(order, limits) and result.status == :reached_max_candidates

  prove every plan: List<Int> {
    if order.is_lean(plan) and limits.promise(plan) { @scout.has_passed(plan) }
  } by {
    @scout.passes_small_counts(order, limits.max_candidates else 0, plan)
  }

  var found = Set.of(@scout.lean_plans(order))
  for planner in @planners {
    invariant every plan: List<Int> {
      not found.has(plan) or (order.is_lean(plan) and is_within(plan, limits.max_size))
    }

    invariant every plan: List<Int> {
      not (order.is_lean(plan) and @scout.has_passed(plan)) or found.has(plan)
    }

    if not may_be_dropped(planner) { found.extend(planner.lean_plans(order)) }
  }

  Findings { plans: found.keys(), status: :reached_max_candidates }
}

// Whether they list only lean plans, once each, and all that the status or the limits promise.
pub spec fn Findings.are_true_of(self, order: Order, limits: Limits) -> Bool {
  has_no_repeats(@plans)
    and (every plan in @plans { order.is_lean(plan) and is_within(plan, limits.max_size) })
    and every plan: List<Int> {
      if order.is_lean(plan) and (@status.reaches(plan, limits) or limits.promise(plan)) {
        @plans.has(plan)
      }
    }
}
