// Runs a planner within the caller's limits.
import /solver/progress { Limits, Status }
import /solver/vectors { TooLarge, count_one }
import ./order { Order }
import ./planner { Planner }
import ./scout { Scout }

pub data Findings { plans: List<List<Int>>, status: Status }

// If there's a limit on candidates, every second one goes to a scout. The planner tries what it
// would have without that, so it finishes within twice as many.
pub fn find_lean_plans(order: Order, limits: Limits) -> Findings fails TooLarge {
  var planner = Planner(order, limits.max_size)
  if limits.max_candidates is some(most) {
    var scout = Scout(order, limits.max_size)
    for turn in 0..most {
      if planner.is_finished() { break }
      if turn % 2 == 1 and not scout.is_finished() {
        scout.advance(order)
      } else {
        planner.advance(order)
      }
    }

    if not planner.is_finished() {
      plans = Set.of(scout.lean_plans() + planner.lean_plans()).keys()
      return Findings { plans, status: :reached_max_candidates }
    }
  }

  while not planner.is_finished() { planner.advance(order) }
  status: Status = if planner.was_cut { :reached_max_size } else { :complete }
  Findings { plans: planner.lean_plans(), status }
}
