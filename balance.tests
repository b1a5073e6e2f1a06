// Hydrogen and oxygen go in, and water comes out. The items are H and O.
const water: List<List<Int>> = [[2, 0], [0, 2], [-2, -1]]

test "counts balance only if every item cancels out" {
  system = System(water)
  expect system.balances([2, 1, 2]) and system.balances([0, 0, 0])
  expect not system.balances([1, 1, 1])
}

test "counts balance only if they leave what's wanted" {
  system = System(water, wanted: [0, 1])
  expect system.balances([1, 1, 1]) and not system.balances([2, 1, 2])
}

test "negative, missing and extra counts don't balance" {
  expect not System(water).balances(each<List<Int>>([-2, -1, -2], [2, 1], [2, 1, 2, 0]))
}

test "a table whose lists differ in size is refused" {
  expect System([[1, 2], [3, 4], [5]]) fails :uneven_step(2)
  expect System(water, wanted: [1]) fails :uneven_wanted
}

test "a net amount doesn't wrap around to zero" {
  expect not System([[1 << 32]]).balances([1 << 32])

  least = Int.min_value()
  most = Int.max_value()
  expect System([[least], [least], [least]]).balances([most, most, most]) fails TooLarge {}
}
