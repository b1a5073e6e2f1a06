// Runs a planner within the caller's limits.
import /solver/progress { Limits, Status }
import /solver/vectors { TooLarge, count_one }
import ./order { Order }
import ./planner { Planner }

pub data Findings { plans: List<List<Int>>, status: Status }

pub fn find_lean_plans(order: Order, limits: Limits) -> Findings fails TooLarge {
  var planner = Planner(order, limits.max_size), tried = 0
  while not planner.is_finished() {
    if limits.max_candidates is some(most) and tried >= most {
      return Findings { plans: planner.lean_plans(), status: :reached_max_candidates }
    }

    count_one(edit tried)
    planner.advance(order)
  }

  status: Status = if planner.was_cut { :reached_max_size } else { :complete }
  Findings { plans: planner.lean_plans(), status }
}
