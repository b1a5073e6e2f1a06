import ../helpers { Amount, all_plans, drawn_order, order_of }

// The lean plans, or none if the survey doesn't finish soon.
fn surveyed(order: Order) -> List<List<Int>>? {
  var survey = Survey(order)
  for _ in 0..2000 {
    if survey.is_finished() { return survey.lean_plans(proof_only(order)).sorted() }
    survey.advance(order)
  }

  none
}

test "a survey refuses a plan that's too large, even after one that fits" {
  most = Int.max_value()
  expect surveyed(order_of([[1, -most, 0, 0], [0, 1, 2, 2]], marked: [0, 1])) fails TooLarge {}
  expect surveyed(order_of([[1, -most, 0, 0], [0, 2, 2, 2]], marked: [0, 1]))
    == [[0, 0, 1], [most, 1, 0]]
}

test "a survey doesn't refuse for a plan that's too large but isn't lean" {
  // The second step makes the last item too, but only out of what the last step makes with it.
  most = Int.max_value()
  rows: List<List<Int>> = [
    [1, -most, -most, 0, 0],
    [0, -1, 1, 0, 0],
    [0, 0, -1, 1, 0],
    [0, 1, 0, 1, 1],
  ]
  expect surveyed(order_of(rows, marked: [0, 1, 2, 3])) == [[0, 0, 0, 1]]
}

test "a survey that finishes has the planners' plans" (
  rows: [[Amount; 5]; 3],
  is_marked: [Bool; 3],
) {
  order = drawn_order(rows, is_marked)
  if surveyed(order) is some(plans) { expect plans == all_plans(order, :leaping) }
}
