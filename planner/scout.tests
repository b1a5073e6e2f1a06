import ./helpers { order_of }

fn scout_after(turns: Int, order: Order, max_size: Size? = none) -> Scout {
  var scout = Scout(order, max_size)
  for _ in 0..turns {
    if not scout.is_finished() { scout.advance(order) }
  }

  scout
}

test "a scout finds the smaller plans first, and keeps them from round to round" {
  order = order_of([[1, 2, 5, 9]], marked: [0])
  var before = Set<List<Int>>()
  for turns in 0..300 {
    found = Set.of(scout_after(turns, order).lean_plans(proof_only(order)))
    expect found.has_all(before)
    expect found.has([0, 0, 2]) or found.is_empty()
    before = found
  }

  expect before.has([9, 0, 0]) and scout_after(300, order).is_finished()
}

test "a scout for plans goes no further than max_size" {
  order = order_of([[3, 5, -2, 4]], marked: [0])
  for (max_size, plan_count) in [(0, 0), (1, 1), (2, 2)] {
    scout = scout_after(100, order, Size(max_size))
    expect scout.is_finished() and Set.of(scout.lean_plans(proof_only(order))).size == plan_count
  }
}
