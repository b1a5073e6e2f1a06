// Counts that are being grown into a plan, and what has been decided about the plans ahead of them.

part draft_proof

import ../common/overflow { TooLarge, checked_difference, checked_sum }
import ../common/vectors { contains, dot, dot_after_growing, dot_after_runs, dot_of_sum }
import ./order { Order }

// What a plan may leave over of one item.
pub data Range { least: i128, most: i128? }

pub fn Range.is_below(self, amount: i128) -> Bool { @most is some(most) and most < amount }

// How far a surplus has to rise to be in the range. It's negative if the surplus has to fall.
pub fn Range.gap(self, surplus: i128) -> i128 fails TooLarge {
  claim if succeeds { result == @exact_gap(surplus) }

  if surplus < @least { return checked_difference(@least, surplus) }
  if @most is some(most) and surplus > most { checked_difference(most, surplus) } else { 0 }
}

pub data Draft {
  counts: List<Int>,
  size: i128,  // The sum of the counts.
  // A frozen step can't be added again, since another draft covers what that would lead to.
  is_frozen: List<Bool>,
  // For each item, how much more the counts leave than is wanted.
  surpluses: List<i128>,
  ranges: List<Range>,
}

// The draft that runs no step, and so leads to every plan.
pub fn Draft.empty(order: Order) -> Draft {
  claim result.is_accurate(order) and result.size == 0 and result.free_count() == order.step_count
  claim every counts: List<Int> { not order.is_plan(counts) or result.leads_to(counts, order) }

  Draft {
    counts: List.filled(order.step_count, 0),
    size: 0,
    is_frozen: List.filled(order.step_count, false),
    surpluses: order.equations.map(equation => -i128(equation.wanted)),
    ranges: order.is_marked.map(is_marked => {
      Range { least: 0, most: if is_marked { none } else { 0 } }
    }),
  }
}

pub fn Draft.is_plan(self, order: Order) -> Bool {
  proved require @is_accurate(order)
  claim result == order.is_plan(@counts)

  for item, surplus in @surpluses {
    if surplus < 0 or (surplus > 0 and not order.is_marked[item]) { return false }
  }

  true
}

pub fn Draft.add(edit self, step: Size, runs: Int, order: Order) fails TooLarge {
  proved require @is_accurate(order) and step < order.step_count and runs > 0
  claim if succeeds { @is_accurate(order) and @is_grown_from(old self) }
  claim if succeeds {
    @counts == (old @counts).with_item_at(step, old @counts[step] + runs)
  }

  @counts[step] = @counts[step].checked_add(runs) else fail TooLarge {}
  @size = checked_sum(@size, runs)
  for item, equation in order.equations {
    invariant every at, each in order.equations {
      @surpluses[at] == each.surplus(if at < item { @counts } else { old @counts })
    }

    proof dot_after_runs(equation.amounts, old @counts, @counts, step, runs)
    @surpluses[item] = checked_sum(@surpluses[item], i128(runs) * equation.amounts[step])
  }
}

// Freezes the steps that work against the gaps, and returns those that weren't frozen yet, with the
// strongest first. A surplus that's in its range has no gap, so it steers nothing.
pub fn Draft.freeze_helpful_steps(edit self, order: Order) -> List<Size> fails TooLarge {
  proved require @is_accurate(order) and not order.is_plan(@counts)
  claim if succeeds { @is_frozen_from(old self, result) }

  // Every plan ahead adds one of them.
  claim if succeeds {
    every counts: List<Int> {
      if (old self).leads_to(counts, order) {
        any step in result { counts[step] > @counts[step] }
      }
    }
  }

  pulls = @pulls(order)
  var steps = List<Size>()
  for step, pull in pulls {
    invariant @is_frozen_from(old self, steps)

    if pull > 0 and not @is_frozen[step] {
      @is_frozen[step] = true
      steps.push(step)
    }
  }

  steps = strongest_first(steps, pulls)
  prove every counts: List<Int> {
    if (old self).leads_to(counts, order) {
      any step in steps { counts[step] > @counts[step] }
    }
  } by {
    some_missing_step_pulls(old self, order, counts)
  }

  steps
}

fn strongest_first(steps: [Size], pulls: [i128]) -> List<Size> {
  proved require every step in steps { step < pulls.size and pulls[step] > 0 }
  claim result.size == steps.size and every step: Size { result.has(step) == steps.has(step) }

  steps.map(step => (-pulls[step], step)).sorted().map(pair => pair.1)
}

// For each step, the dot product of what it makes with the gaps.
fn Draft.pulls(self, order: Order) -> List<i128> fails TooLarge {
  proved require @is_accurate(order)
  claim if succeeds {
    result.size == order.step_count
      and every step, pull in result { pull == @pull_on(step, order, order.equations.size) }
  }

  var pulls = List.filled(order.step_count, i128(0))
  for item, equation in order.equations {
    gap = @ranges[item].gap(@surpluses[item])
    if gap == 0 { continue }

    for step, amount in equation.amounts {
      invariant every at, pull in pulls {
        pull == @pull_on(at, order, if at < step { item + 1 } else { item })
      }

      pulls[step] = checked_sum(pulls[step], gap.checked_mul(amount) else fail TooLarge {})
    }
  }

  pulls
}
