import ./helpers { Amount, all_plans, drawn_order, order_of }

fn finished(order: Order, max_size: Size? = none) -> Planner {
  var planner = Planner(order, max_size, each(Style.all))
  while not planner.is_finished() { planner.advance(order) }
  planner
}

test "a plan may overshoot a marked item, and holds no other plan" {
  order = order_of([[3, 5, -2, 4]], marked: [0])
  planner = finished(order)
  expect planner.lean_plans(proof_only(order)).sorted() == [[0, 1, 0], [2, 0, 0]]
    and not planner.was_cut
}

test "a planner that needs exactly max_size isn't cut" {
  order = order_of([[2, 5]], marked: [0])
  expect finished(order, 3).lean_plans(proof_only(order)) == [[3]]
    and not finished(order, 3).was_cut
  expect finished(order, 2).lean_plans(proof_only(order)).is_empty() and finished(order, 2).was_cut
}

test "a planner has nothing to try if running no step is a plan" {
  order = order_of([[1, -1, -5]], marked: [0])
  planner = Planner(order, 0, each(Style.all))
  expect planner.is_finished() and planner.lean_plans(proof_only(order)) == [[0, 0]]
}

// A race usually has the same winner on small tables, so this runs the styles separately.
test "leaping, stepping and bounding all end, with the same plans" (
  rows: [[Amount; 5]; 3],
  is_marked: [Bool; 3],
) {
  order = drawn_order(rows, is_marked)
  expect all_plans(order, :leaping) == all_plans(order, :stepping)
  expect all_plans(order, :leaping) == all_plans(order, :bounding)
}
