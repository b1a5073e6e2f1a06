import ../helpers { is_met, order_of }

fn finished(order: Order) -> Rulebook {
  var book = Rulebook(order)
  while not book.is_finished() { book.advance(order) }
  book
}

test "a step comes after its suppliers, and a loop loses no step" {
  expect suppliers_first(order_of([[1, 0, -1, 0], [-1, 1, 0, 0]], marked: [])) == [1, 0, 2]
  expect suppliers_first(order_of([[1, -1, 0], [-1, 1, 0]], marked: [])).sorted() == [0, 1]
}

test "a table is plain unless an item has two makers, or steps form a loop" {
  expect Rulebook(order_of([[1, 0, -1, 0], [-1, 1, -1, 0], [0, -1, 0, -9]], marked: [])).is_plain
  expect not Rulebook(order_of([[1, 1, -1, 0]], marked: [])).is_plain
  expect not Rulebook(order_of([[1, -1, 0], [-1, 1, 0]], marked: [])).is_plain
}

test "a rulebook's first rule is what the last step has to be a multiple of, by way of two items" {
  book = finished(order_of([[5, -1, -1, 0], [0, 3, -1, 0], [0, 0, 1, 7]], marked: [2]))
  expect List.filled_by(40, count => count).filter(count => is_met(book.rules[0], [0, 0, count]))
    == [0, 15, 30]
}

test "items that can't come out even together leave a rule that nothing meets" {
  book = finished(order_of([[2, -1, -1, 1], [0, 1, -1, 0]], marked: []))
  expect book.rules[0].amounts.all(amount => amount.is_zero())
    and not is_met(book.rules[0], [0, 0, 0])
}
