// A depth-first search for the lean plans. Like the search for solutions, it adds one step at a
// time, and only one that works against what's still wrong. It may also add the runs that are
// forced.
//
// It steers only by what's lacking or isn't allowed to be left, so the size of a leftover seldom
// matters, unless a loop piles it up. But exact items with large amounts may still take about as
// many candidates as their plans and loops have runs. It has no cache, and holds only the plans and
// the loops that it has met, and the drafts on its way. loops.stet says why it ends.

part planner_proof, planner_work_proof

import ../common/combinations { combination_count, more_room_makes_more, more_steps_make_more }
import ../common/known { Known }
import ../common/limits { is_within }
import ../common/overflow { TooLarge }
import ../common/vectors { check_contains, contains, fits, has_no_repeats }
import ./bounds { with_bounding_runs }
import ./draft { Draft }
import ./forcing { with_forced_runs }
import ./loops { Loop, Trail }
import ./order { Order }

// A draft that's waiting to be grown by each of these steps, last first. Each is frozen until its
// turn, so no counts are tried twice. With no steps, the draft is waiting to be tried as it is.
type Branch { draft: Draft, steps: List<Size> = [], trail: Trail = Trail() }

// Every planner looks ahead through a draft's forced runs, to see whether it's worth growing.
pub type Style =
  // It goes on from after those runs.
  | leaping
  // It goes on from before them, so it only ever adds a step that works against the gaps.
  | stepping
  // It leaps, and also looks at several items together, which makes each candidate far slower.
  | bounding
  // It leaps, and pays no heed to loops, so it only ends because of max_size.
  | scouting

pub type Planner {
  // The plans that have been found. One may turn out to contain a later one.
  found: Known,
  branches: List<Branch>,
  pub readonly style: Style,
  loops: List<Loop>,
  pub readonly max_size: Size?,
  // Whether a draft was dropped only because it would have grown past max_size.
  pub readonly was_cut: Bool,
}

pub fn Planner.new(order: Order, max_size: Size?, style: Style) -> Planner {
  claim result.is_sound(order) and result.max_size == max_size and result.style == style
  claim not result.was_cut
  claim result.is_finished() == order.is_met_already()
  claim result.work_left() <= combination_count(order.step_count, max_size else 0)

  var planner = Planner { found: Known(), branches: [], style, loops: [], max_size, was_cut: false }

  start = Draft.empty(order)
  if start.is_plan(order) {
    planner.found.add(start.counts)
  } else {
    planner.branches.push(Branch { draft: start })
  }

  planner
}

pub fn Planner.is_finished(self) -> Bool { @branches.is_empty() }

// The plans that are known to be lean. Until the search ends, that may not be all that are.
pub fn Planner.lean_plans(self, order: ProofOnly<Order>) -> List<List<Int>> {
  proved require @is_sound(order)
  claim every plan in result { order.is_lean(plan) and is_within(plan, @max_size) }
  claim has_no_repeats(result)
  claim if @is_finished() {
    every plan: List<Int> {
      if order.is_lean(plan) and (not @was_cut or is_within(plan, @max_size)) { result.has(plan) }
    }
  }

  var lean = List<List<Int>>()
  for at, plan in @found.combinations {
    invariant every each in lean { order.is_lean(each) and @found.combinations[..at].has(each) }
    invariant if @is_finished() {
      every each in @found.combinations[..at] { not order.is_lean(each) or lean.has(each) }
    }

    if @is_known_to_be_lean(at, order) { lean.push(plan) }
  }

  lean
}

// Whether no other plan that has been found, or may yet be, is inside the one at this position.
fn Planner.is_known_to_be_lean(self, at: Size, order: ProofOnly<Order>) -> Bool {
  proved require @is_sound(order) and at < @found.combinations.size
  claim if result { order.is_lean(@found.combinations[at]) }
  claim if @is_finished() and order.is_lean(@found.combinations[at]) { result }

  plan = @found.combinations[at]
  if @found.find_last_part_of(plan) != at { return false }
  for branch in @branches {
    if branch.may_lead_inside(plan, order) { return false }
  }

  proof last_plan_left_is_lean(self, order, plan)
  true
}

fn Branch.may_lead_inside(self, plan: [Int], order: ProofOnly<Order>) -> Bool {
  proved require @is_valid(order) and plan.size == order.step_count
  claim result or @leads_to_nothing_inside(plan, order)

  check_contains(plan, @draft.counts)
    and (@steps.is_empty() or @steps.any(step => plan[step] > @draft.counts[step]))
}

// Tries the next candidate.
pub fn Planner.advance(edit self, order: Order) fails TooLarge {
  proved require @is_sound(order) and not @is_finished()
  claim if succeeds { @is_sound(order) and @has_settings_of(old self) }
  claim if succeeds and @is_bounded() { @work_left() < (old self).work_left() }

  Branch { draft, trail, .. } = @take_branch(order)
  ahead = if @style == :bounding {
    with_bounding_runs(draft, order)
  } else {
    with_forced_runs(draft, order)
  }

  forced = ahead else return
  proof growing_shortens_reach(draft, forced, @max_size)
  if @found.find_last_part_of(forced.counts) is some(at) {
    proof after_pruning(self, order, forced, at)
  } else if @max_size is some(most) and forced.size > most {
    @was_cut = true
  } else if forced.is_plan(order) {
    @found.add(forced.counts)
  } else {
    // Forced runs needn't work against the gaps as a whole. If they were kept partway along a
    // trail, it might never come back to a checkpoint.
    leaps = @style != :stepping and trail.is_empty()
    @go_on_from(if leaps { forced } else { draft }, trail, order)
  }
}

fn Planner.go_on_from(edit self, take draft: Draft, take trail: Trail, order: Order) {
  proved require @is_valid(order) and draft.is_accurate(order) and not order.is_plan(draft.counts)
  proved require trail.is_behind(draft.counts, order)
  claim if succeeds { @has_taken_over(old draft, old self, order) }
  claim if succeeds and @is_bounded() {
    @work_left() < (old self).work_left() + reach(old draft, @max_size)
  }

  if @style != :scouting and @find_open_loop(draft, trail, order) is some(at) {
    @split(draft, at, proof_only(order))
  } else {
    @branch_from(draft, trail, order)
  }
}

// Grows the top branch by its last step, and leaves its other steps on the stack.
fn Planner.take_branch(edit self, order: Order) -> Branch fails TooLarge {
  proved require @is_valid(order) and not @is_finished()
  claim if succeeds { @is_valid(order) and @has_settings_of(old self) }
  claim if succeeds { result.is_valid(order) and result.steps.is_empty() }
  claim if succeeds {
    @work_left() + reach(result.draft, @max_size) <= (old self).work_left()
  }

  claim if succeeds {
    every plan: List<Int> {
      if (old self).accounts_for(plan, order) {
        @accounts_for(plan, order) or result.draft.leads_to(plan, order)
      }
    }
  }

  var branch = @branches.pop() else never
  spec top = branch
  step = branch.steps.pop() else return branch
  branch.draft.is_frozen[step] = false
  proof taking_shares_work(top, branch.draft, @max_size)
  if not branch.steps.is_empty() {
    draft = branch.draft
    @branches.push(branch)
    branch = Branch { draft }
  }

  branch.draft.add(step, 1, order)
  branch
}

// Returns the position of the known loop that the draft needs for the fewest items, or else that of
// a new one which it has just gone round.
fn Planner.find_open_loop(edit self, draft: Draft, trail: Trail, order: Order) -> Size? {
  proved require @is_valid(order) and draft.is_accurate(order)
  proved require trail.is_behind(draft.counts, order)
  claim if succeeds {
    @is_valid(order) and identical(self, Planner { ..old self, loops: @loops })
  }

  claim if succeeds and result is some(at) {
    at < @loops.size and contains(draft.counts, @loops[at].counts)
  }

  var open = List<(Size, Size)>()
  for at, known in @loops {
    if known.is_open(draft) { open.push((known.needed_for(draft).size, at)) }
  }

  if open.min() is some((_, at)) { return at }
  @loops.push(try trail.find_loop(draft, order))
  @loops.size - 1
}

// Puts a draft back on the stack with a ceiling on the first item that it may need a loop for. If
// there are others, it also goes back with a floor on that item, so that they get their turn.
fn Planner.split(edit self, take draft: Draft, loop_at: Size, order: ProofOnly<Order>) {
  proved require @is_valid(order) and draft.is_accurate(order)
  proved require loop_at < @loops.size and contains(draft.counts, @loops[loop_at].counts)
  claim @has_taken_over(old draft, old self, order)

  items = @loops[loop_at].needed_for(draft)
  proof lean_plans_need_an_item(@loops[loop_at], draft, items, order)
  item = items.first() else return
  gain = @loops[loop_at].gains[item]
  if items.size > 1 {
    var raised = copy draft
    raised.ranges[item].least = gain
    @branches.push(Branch { draft: raised })
  }

  draft.ranges[item].most = gain - 1
  @branches.push(Branch { draft })
}

// Puts a draft on the stack, unless no step helps it or it's already as large as allowed.
fn Planner.branch_from(edit self, take draft: Draft, take trail: Trail, order: Order) {
  proved require @is_valid(order) and draft.is_accurate(order) and not order.is_plan(draft.counts)
  proved require trail.is_behind(draft.counts, order)
  claim if succeeds { @has_taken_over(old draft, old self, order) }
  claim if succeeds and @is_bounded() {
    @work_left() < (old self).work_left() + reach(old draft, @max_size)
  }

  steps = draft.freeze_helpful_steps(order)
  if steps.is_empty() { return }
  if @max_size is some(most) and draft.size >= most {
    @was_cut = true
    return
  }

  proof if @max_size is some(most) {
    turns_share_out_reach(steps.size, draft.free_count(), most - draft.size)
  }

  if @style != :scouting { trail.extend(draft) }
  @branches.push(Branch { draft, steps, trail })
}
