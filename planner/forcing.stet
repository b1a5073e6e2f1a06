// Adds the runs that a draft has no choice about, all at once. If only one step can close an item's
// gap, every plan ahead runs it often enough for that. In a chain of production most steps are
// forced like this, and trying them one run at a time would multiply the candidates by each count.
import ../common/overflow { TooLarge }
import ../common/vectors { contains, dot, dot_after_growing, dot_after_runs, is_sum, magnitude }
import ./draft { Draft }
import ./order { Order }

// Returns none if some gap can't be closed, so there's no plan ahead.
//
// Steps in a loop can force each other without end, on to numbers that no plan needs. So if the
// runs overflow, or haven't settled in the rounds that any chain would take, they're all left out.
pub fn with_forced_runs(draft: Draft, order: Order) -> Draft? {
  proved require draft.is_accurate(order)
  claim if result is some(forced) { forced.is_accurate(order) and forced.is_grown_from(draft) }
  claim if order.is_plan(draft.counts) { result is some(forced) and forced.counts == draft.counts }
  claim every counts: List<Int> {
    if draft.leads_to(counts, order) { result is some(forced) and contains(counts, forced.counts) }
  }

  var forced = copy draft
  for _ in 0..=min(order.step_count, order.equations.size) {
    invariant forced.is_accurate(order) and forced.is_grown_from(draft)

    if forced.is_plan(order) { return forced }
    runs = try (forced_runs(forced, order) catch TooLarge(_) { break })
    if runs.all(count => count == 0) { return forced }
    add_all(edit forced, runs, order) catch TooLarge(_) { break }
  }

  copy draft
}

pub fn add_all(edit draft: Draft, runs: [Int], order: Order) fails TooLarge {
  proved require draft.is_accurate(order) and runs.size == order.step_count
  proved require every count in runs { count >= 0 }
  claim if succeeds { draft.is_accurate(order) and draft.is_grown_from(old draft) }
  claim if succeeds { is_sum(draft.counts, old draft.counts, 1, runs) }

  for step, count in runs {
    invariant every at in 0..runs.size {
      draft.counts[at] == old draft.counts[at] + if at < step { runs[at] } else { 0 }
    }

    if count > 0 { draft.add(step, count, order) }
  }
}

// How many more runs of each step the draft's own gaps call for, or none if one can't be closed.
fn forced_runs(draft: Draft, order: Order) -> List<Int>? fails TooLarge {
  proved require draft.is_accurate(order)
  claim if succeeds and result is some(runs) { are_forced(runs, draft, order) }
  claim if succeeds and result is none {
    every counts: List<Int> { not draft.leads_to(counts, order) }
  }

  var runs = List.filled(order.step_count, 0)
  for item, equation in order.equations {
    gap = draft.ranges[item].gap(draft.surpluses[item])
    if gap != 0 and not force(edit runs, equation.amounts, gap, draft, proof_only(order)) {
      return none
    }
  }

  runs
}

// If just one step can close the gap, raises its runs to what that takes. Returns false if none
// can.
pub fn force(
  edit runs: List<Int>,
  amounts: [Int],
  gap: i128,
  draft: Draft,
  order: ProofOnly<Order>,
) -> Bool fails TooLarge {
  proved require has_to_close(draft, amounts, gap, order) and are_forced(runs, draft, order)
  claim if succeeds { are_forced(runs, draft, order) }
  claim if succeeds and not result {
    every counts: List<Int> { not draft.leads_to(counts, order) }
  }

  match closers(draft, amounts, gap) {
    :no_step => {
      proof no_closer_leaves_no_plan(draft, order, amounts, gap)
      return false
    }
    :only(step) => {
      needed = runs_to_close(gap, amounts[step])
      proof only_closer_is_forced(draft, order, amounts, gap, step, needed)
      runs[step] = max(runs[step], needed)
    }
    :several => {}
  }

  true
}

// Which of the steps that aren't frozen move an item the way that its gap asks.
type Closers = no_step | only(Size) | several

fn closers(draft: Draft, amounts: [Int], gap: i128) -> Closers {
  proved require draft.is_frozen.size == amounts.size and gap != 0
  claim if result is :only(step) { can_close(draft, amounts, gap, step) }
  claim result is :several or every step in 0..amounts.size {
    if can_close(draft, amounts, gap, step) { result is :only(only) and only == step }
  }

  var found: Closers = :no_step
  for step, amount in amounts {
    if draft.is_frozen[step] or amount == 0 or (amount > 0) != (gap > 0) { continue }
    if found is :only(_) { return :several }
    found = :only(step)
  }

  found
}

fn runs_to_close(gap: i128, amount: Int) -> Int fails TooLarge {
  proved require (gap > 0 and amount > 0) or (gap < 0 and amount < 0)
  claim if succeeds {
    result > 0 and (result - 1) * magnitude(amount) < magnitude(gap)
  }

  // That's the quotient, rounded up.
  short = Int.of((gap - if gap > 0 { 1 } else { -1 }) / amount) else fail TooLarge {}
  short.checked_add(1) else fail TooLarge {}
}

// Whether every plan ahead of the draft adds at least these runs.
pub spec fn are_forced(runs: [Int], draft: Draft, order: Order) -> Bool {
  runs.size == draft.counts.size
    and (every count in runs { count >= 0 })
    and every plan: List<Int> {
      if draft.leads_to(plan, order) {
        every step in 0..runs.size { plan[step] >= draft.counts[step] + runs[step] }
      }
    }
}

// Whether every plan ahead of the draft moves the total of these amounts by the gap, or further.
pub spec fn has_to_close(draft: Draft, amounts: [Int], gap: Int, order: Order) -> Bool {
  draft.is_accurate(order)
    and amounts.size == order.step_count
    and gap != 0
    and every plan: List<Int> {
      moved = dot(amounts, plan) - dot(amounts, draft.counts)
      if draft.leads_to(plan, order) {
        if gap > 0 { moved >= gap } else { moved <= gap }
      }
    }
}

spec fn can_close(draft: Draft, amounts: [Int], gap: Int, step: Int) -> Bool {
  amount = amounts.get(step) else 0
  draft.is_frozen.get(step) == false and ((gap > 0 and amount > 0) or (gap < 0 and amount < 0))
}

proof fn no_closer_leaves_no_plan(draft: Draft, order: Order, amounts: [Int], gap: Int) {
  require has_to_close(draft, amounts, gap, order)
  require every step in 0..order.step_count { not can_close(draft, amounts, gap, step) }

  claim every plan: List<Int> {
    if draft.leads_to(plan, order) { false }
  } by {
    dot_after_growing(amounts, draft.counts, plan)
  }
}

proof fn only_closer_is_forced(
  draft: Draft,
  order: Order,
  amounts: [Int],
  gap: Int,
  only: Int,
  runs: Int,
) {
  require has_to_close(draft, amounts, gap, order)
  require can_close(draft, amounts, gap, only)
  require every step in 0..order.step_count {
    step == only or not can_close(draft, amounts, gap, step)
  }

  require (runs - 1) * magnitude(amounts[only]) < magnitude(gap)

  claim every plan: List<Int> {
    if draft.leads_to(plan, order) { plan[only] >= draft.counts[only] + runs }
  } by {
    spec added = plan[only] - draft.counts[only]
    spec halfway = draft.counts.with_item_at(only, plan[only])
    dot_after_runs(amounts, draft.counts, halfway, only, added)
    dot_after_growing(amounts, halfway, plan)
  }
}
