import ../../common/rows { equations_of }
import ../helpers { is_met }

type Amount = Int where -6 <= it <= 6

fn are_met(rules: [Rule], counts: [Int]) -> Bool { rules.all(rule => is_met(rule, counts)) }

fn exact_rules(rows: [List<Int>]) -> List<Rule> {
  equations_of(rows).map(equation => Rule.of(equation, allows_more: false))
}

test "a rule that allows more only has a gap if the counts fall short" {
  rule = Rule.of(Equation { amounts: [3], wanted: 7 }, allows_more: true)
  expect [2, 3].map(count => rule.gap([Integer.from_int(count)]).to_int()) == [1, 0]
}

test "taking out the first two steps leaves what the last has to be a multiple of" {
  var rules = exact_rules([[3, -10, 0, 0], [0, 3, -10, 0]])
  for step in 0..2 { _ = eliminate(edit rules, step, 3) }
  expect List.filled_by(30, count => count).filter(count => are_met(rules, [0, 0, count]))
    == [0, 9, 18, 27]
}

// The proof only says that no counts are lost.
test "the rules that are left after taking steps out can be met just when the first ones can" (
  rows: [[Amount; 4]; 2],
) {
  first = exact_rules(rows.map(row => row.map(amount => Int(amount))))
  var rules = copy first, kept = List<Rule>()
  for step in 0..2 {
    if eliminate(edit rules, step, 3) is some(rule) { kept.push(rule) }
  }

  // Each kept rule gives a count for its step, whatever those of the later steps are.
  for last in -1..=1 {
    if not are_met(rules, [0, 0, last]) { continue }

    var counts: List<Int> = [0, 0, last]
    for rule in reverse kept {
      step = rule.amounts.find_where(amount => not amount.is_zero()) else panic("it has its step")
      while not are_met([rule], counts) {
        counts[step] = Int(counts[step] <= 0) - counts[step]  // This tries 1, -1, 2, -2 and so on.
      }
    }

    expect are_met(first, counts)
  }
}
