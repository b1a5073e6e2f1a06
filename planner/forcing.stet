// Adds the runs that a draft has no choice about, all at once. If only one step can close an item's
// gap, every plan ahead runs it often enough for that. In a chain of production most steps are
// forced like this, and trying them one run at a time would multiply the candidates by each count.
import /solver/equations { Equation }
import /solver/vectors { TooLarge }
import ./draft { Draft }
import ./order { Order }

// Returns none if some gap can't be closed, so there's no plan ahead.
//
// Steps in a loop can force each other without end, on to numbers that no plan needs. So if the
// runs overflow, or haven't settled in the rounds that any chain would take, they're all left out.
pub fn with_forced_runs(draft: Draft, order: Order) -> Draft? {
  var forced = copy draft
  for _ in 0..=min(order.step_count, order.equations.size) {
    runs = try (forced_runs(forced, order) catch TooLarge(_) { break })
    if runs.all(count => count == 0) { return forced }
    add_all(edit forced, runs, order) catch TooLarge(_) { break }
  }

  copy draft
}

fn add_all(edit draft: Draft, runs: [Int], order: Order) fails TooLarge {
  for step, count in runs {
    if count > 0 { draft.add(step, count, order) }
  }
}

// How many more runs of each step the draft's own gaps call for, or none if one can't be closed.
fn forced_runs(draft: Draft, order: Order) -> List<Int>? fails TooLarge {
  var runs = List.filled(order.step_count, 0)
  for item, equation in order.equations {
    gap = draft.ranges[item].gap(draft.surpluses[item])
    if gap == 0 { continue }

    match closers(draft, equation, gap) {
      :no_step => return none
      :only(step) => runs[step] = max(runs[step], runs_to_close(gap, equation.amounts[step]))
      :several => {}
    }
  }

  runs
}

// Which of the steps that aren't frozen move an item the way that its gap asks.
type Closers = no_step | only(Size) | several

fn closers(draft: Draft, equation: Equation, gap: i128) -> Closers {
  var found: Closers = :no_step
  for step, amount in equation.amounts {
    if draft.is_frozen[step] or amount == 0 or (amount > 0) != (gap > 0) { continue }
    if found is :only(_) { return :several }
    found = :only(step)
  }

  found
}

fn runs_to_close(gap: i128, amount: Int) -> Int fails TooLarge {
  // That's the quotient, rounded up.
  short = Int.of((gap - if gap > 0 { 1 } else { -1 }) / amount) else fail TooLarge {}
  short.checked_add(1) else fail TooLarge {}
}
