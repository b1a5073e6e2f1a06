// Counts that are being grown into a plan, and what has been decided about the plans ahead of them.
import /solver/vectors { TooLarge, checked_difference, checked_sum }
import ./order { Order }

// What a plan may leave over of one item.
pub data Range { least: i128, most: i128? }

pub fn Range.is_below(self, amount: i128) -> Bool { @most is some(most) and most < amount }

// How far a surplus has to rise to be in the range. It's negative if the surplus has to fall.
pub fn Range.gap(self, surplus: i128) -> i128 fails TooLarge {
  if surplus < @least { return checked_difference(@least, surplus) }
  if @most is some(most) and surplus > most { checked_difference(most, surplus) } else { 0 }
}

pub data Draft {
  counts: List<Int>,
  size: i128,  // The sum of the counts.
  // A frozen step can't be added again, since another draft covers what that would lead to.
  is_frozen: List<Bool>,
  // For each item, how much more the counts leave than is wanted.
  surpluses: List<i128>,
  ranges: List<Range>,
}

// The draft that runs no step, and so leads to every plan.
pub fn Draft.empty(order: Order) -> Draft {
  Draft {
    counts: List.filled(order.step_count, 0),
    size: 0,
    is_frozen: List.filled(order.step_count, false),
    surpluses: order.equations.map(equation => -i128(equation.wanted)),
    ranges: order.is_marked.map(is_marked => {
      Range { least: 0, most: if is_marked { none } else { 0 } }
    }),
  }
}

pub fn Draft.is_plan(self, order: Order) -> Bool {
  for item, surplus in @surpluses {
    if surplus < 0 or (surplus > 0 and not order.is_marked[item]) { return false }
  }

  true
}

pub fn Draft.add(edit self, step: Size, runs: Int, order: Order) fails TooLarge {
  @counts[step] = @counts[step].checked_add(runs) else fail TooLarge {}
  @size = checked_sum(@size, runs)
  for item, equation in order.equations {
    @surpluses[item] = checked_sum(@surpluses[item], i128(runs) * equation.amounts[step])
  }
}

// The steps that aren't frozen and work against the gaps, with the strongest first. Every plan
// ahead adds one of them. A surplus that's in its range has no gap, so it steers nothing.
pub fn Draft.helpful_steps(self, order: Order) -> List<Size> fails TooLarge {
  pulls = @pulls(order)
  var steps = List<Size>()
  for step, pull in pulls {
    if pull > 0 and not @is_frozen[step] { steps.push(step) }
  }

  steps.sort_with((a, b) => pulls[a] > pulls[b])
  steps
}

// For each step, the dot product of what it makes with the gaps.
fn Draft.pulls(self, order: Order) -> List<i128> fails TooLarge {
  var pulls = List.filled(order.step_count, i128(0))
  for item, equation in order.equations {
    gap = @ranges[item].gap(@surpluses[item])
    if gap == 0 { continue }

    for step, amount in equation.amounts {
      pulls[step] = checked_sum(pulls[step], gap.checked_mul(amount) else fail TooLarge {})
    }
  }

  pulls
}
