// The slow, plain arithmetic that the models are made of. It calls nothing in the package, so a
// slip there can't change it too.
import balance { Plan }

// Every list of this many counts that add up to exactly size, in order.
pub fn combinations(step_count: Int, size: Int) -> List<List<Int>> {
  var all = List<List<Int>>()
  if step_count == 0 {
    if size == 0 { all.push([]) }
    return all
  }

  for first in 0..=size {
    for rest in combinations(step_count - 1, size - first) { all.push([first] + rest) }
  }

  all
}

pub fn left_by(steps: [List<Int>], counts: [Int], item_count: Int) -> List<i128> {
  var net = List.filled(item_count, i128(0))
  for step, count in counts {
    for item, amount in steps[step] { net[item] += i128(count) * amount }
  }

  net
}

pub fn is_part_of(part: [Int], whole: [Int]) -> Bool {
  for step, count in part {
    if count > whole[step] { return false }
  }

  true
}

// The max_candidates at which README.md promises every solution of this size.
pub fn enough_for(step_count: Int, size: Int) -> Size {
  var combination_count = 1
  for k in 1..=size { combination_count = combination_count * (step_count + k) / k }
  Size(4 * size * combination_count)
}

expect enough_for(20, 2) == 1848

pub data Problem { steps: List<List<Int>>, wanted: List<Int>, marked: List<Int> }

// The counts with their leftovers, or none if they aren't a plan.
pub fn Problem.as_plan(self, counts: [Int]) -> Plan? {
  var leftovers = List<Int>()
  for item, left in left_by(@steps, counts, @wanted.size) {
    if left != @wanted[item] and not (@marked.has(item) and left > @wanted[item]) { return none }
    leftovers.push(Int(left - @wanted[item]))
  }

  Plan { counts: copy counts, leftovers }
}
