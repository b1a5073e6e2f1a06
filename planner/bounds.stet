// Adds the runs that are only seen to be forced when several items are taken together.
//
// A recycler makes iron, so the mine isn't the only step that can. But if iron and circuits are
// added up, the recycler loses, and the mine is forced after all. In the same way, adding parts to
// money shows that a budget can't be kept, long before it has been spent.
import ../common/overflow { TooLarge }
import ../common/vectors { contains }
import ./demands { demands_on, weighted_sum }
import ./draft { Draft }
import ./forcing { add_all, are_forced, force, with_forced_runs }
import ./order { Order }
import ./simplex { propose_weights }

// Returns none if it finds that there's no plan ahead. Runs that would overflow are left out.
pub fn with_bounding_runs(draft: Draft, order: Order) -> Draft? {
  proved require draft.is_accurate(order)
  claim if result is some(forced) { forced.is_accurate(order) and forced.is_grown_from(draft) }
  claim if order.is_plan(draft.counts) { result is some(forced) and forced.counts == draft.counts }
  claim every counts: List<Int> {
    if draft.leads_to(counts, order) { result is some(forced) and contains(counts, forced.counts) }
  }

  // Rounding one step up to whole runs can force more of the others, so it goes round again.
  var forced = try with_forced_runs(draft, order)
  for _ in 0..=min(order.step_count, order.equations.size) {
    invariant forced.is_accurate(order) and forced.is_grown_from(draft)

    if forced.is_plan(order) { break }
    runs = try (bounding_runs(forced, order) catch TooLarge(_) { break })
    if runs.all(count => count == 0) { break }
    var grown = copy forced
    add_all(edit grown, runs, order) catch TooLarge(_) { break }
    forced = try with_forced_runs(grown, order)
  }

  forced
}

// How many more runs of each step the sums of demands call for, or none if one can't be met.
fn bounding_runs(draft: Draft, order: Order) -> List<Int>? fails TooLarge {
  proved require draft.is_accurate(order)
  claim if succeeds and result is some(runs) { are_forced(runs, draft, order) }
  claim if succeeds and result is none {
    every counts: List<Int> { not draft.leads_to(counts, order) }
  }

  demands = demands_on(draft, order)
  var runs = List.filled(order.step_count, 0)
  for weights in propose_weights(demands, draft.is_frozen) {
    total = weighted_sum(demands, weights, proof_only(draft), order)
    if total.gap > 0 and not force(edit runs, total.amounts, total.gap, draft, proof_only(order)) {
      return none
    }
  }

  runs
}
