import ../../common/equations { Equation }

fn rule(amounts: [Int], wanted: Int, allows_more: Bool = false) -> Rule {
  Rule.of(Equation { amounts: copy amounts, wanted }, allows_more)
}

// The least counts and the strides, once the rule has no more to say.
fn narrowed(rule: Rule) -> (List<Int>, List<Int>)? {
  var region = Region.all(rule.amounts.size)
  loop {
    match region.narrow(rule) {
      :no_plan => return none
      :unchanged => break
      :narrowed(_) => {}
    }
  }

  (
    region.least.filter_map(count => count.to_int()),
    region.strides.filter_map(stride => stride.to_int()),
  )
}

test "the only step that can close a gap is raised, in whole runs" {
  expect narrowed(rule([3, -1], 7, allows_more: true)) == ([3, 0], [1, 1])
  expect narrowed(rule([3, 1], 7, allows_more: true)) == ([0, 0], [1, 1])
  expect narrowed(rule([-3, -1], 7, allows_more: true)) is none
}

test "an item that has to come out even gives steps their strides" {
  expect narrowed(rule([3, -10], 1)) == ([7, 2], [10, 3])
  expect narrowed(rule([3, 0], 6)) == ([2, 0], [0, 1])
  expect narrowed(rule([2, -4, 6], 1)) is none
}

test "raising one step of a region freezes the others that are named" {
  region = Region.all(3).raising(2, [0])
  expect region.closers(rule([1, 1, -1], 0)) == [1]
  expect region.closers(rule([1, 1, -1], -1)) is none
}
