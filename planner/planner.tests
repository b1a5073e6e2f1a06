import ./order { order_of }

fn finished(order: Order, max_size: Size? = none) -> Planner {
  var planner = Planner(order, max_size, each(Style.all))
  while not planner.is_finished() { planner.advance(order) }
  planner
}

test "a plan may overshoot a marked item, and holds no other plan" {
  order = order_of([[3, 5, -2, 4]], marked: [0])
  planner = finished(order)
  expect planner.lean_plans(proof_only(order)).sorted() == [[0, 1, 0], [2, 0, 0]]
    and not planner.was_cut
}

test "a planner that needs exactly max_size isn't cut" {
  order = order_of([[2, 5]], marked: [0])
  expect finished(order, 3).lean_plans(proof_only(order)) == [[3]]
    and not finished(order, 3).was_cut
  expect finished(order, 2).lean_plans(proof_only(order)).is_empty() and finished(order, 2).was_cut
}

test "a planner has nothing to try if running no step is a plan" {
  order = order_of([[1, -1, -5]], marked: [0])
  planner = Planner(order, 0, each(Style.all))
  expect planner.is_finished() and planner.lean_plans(proof_only(order)) == [[0, 0]]
}

pub fn all_plans(order: Order, style: Style) -> List<List<Int>> {
  var planner = Planner(order, none, style)
  while not planner.is_finished() { planner.advance(order) }
  planner.lean_plans(proof_only(order)).sorted()
}

type Amount = Int where -3 <= it <= 3

// A race usually has the same winner on small tables, so this runs the styles separately.
test "leaping, stepping and bounding all end, with the same plans" (
  rows: [[Amount; 5]; 3],
  is_marked: [Bool; 3],
) {
  marked = List.filled_by(3, item => item).filter(item => is_marked[item])
  order = order_of(rows.map(row => row.map(amount => Int(amount))), marked)
  expect all_plans(order, :leaping) == all_plans(order, :stepping)
  expect all_plans(order, :leaping) == all_plans(order, :bounding)
}
