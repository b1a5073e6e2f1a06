fn demand(amounts: [Int], gap: i128) -> Demand { Demand { amounts: copy amounts, gap } }

// Suppliers sell a part at 2, 3 and 4.
fn budget(money: i128, parts: i128) -> List<Demand> {
  [demand([-2, -3, -4], -money), demand([1, 1, 1], parts)]
}

test "adding three times the parts to the money leaves only the cheapest supplier" {
  expect propose_weights(budget(1005, 500), [false, false, false]) == [[1, 3]]
}

test "adding twice the parts to the money shows that a budget is too small" {
  expect propose_weights(budget(999, 500), [false, false, false]) == [[1, 2]]
}

test "no weights are proposed if every step can be done without, unless the others are frozen" {
  expect propose_weights(budget(2000, 500), [false, false, false]).is_empty()
  expect propose_weights(budget(2000, 500), [true, false, true]) == [[0, 1]]
}
