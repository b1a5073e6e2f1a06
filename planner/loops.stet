// Keeps a search for plans from going round a loop forever.
//
// A lean plan may hold a loop that only piles up marked items, if it needs those. But then it has
// to leave less of one of them than the loop makes, or the loop could be dropped. So the search
// tries each such item in turn, with that ceiling on its leftover.
//
// That's enough to end it. On an endless path, only so many steps could be frozen and only so many
// ceilings lowered. After the last, each step that's added works against the gaps, so they stay
// bounded (the perceptron cycling theorem), and must come back to what they were at a checkpoint.
// The runs since then are a loop, which ends the path or lowers another ceiling.
import ../common/overflow { TooLarge, checked_difference, count_one }
import ../common/vectors {
  check_contains, contains, difference, dot, dot_of_sum, fits, runs_a_step,
}
import ./draft { Draft }
import ./order { Order }

// Some runs that leave none of any unmarked item, and what they leave of each item.
pub data Loop { counts: List<Int>, gains: List<i128> }

pub spec fn Loop.is_accurate(self, order: Order) -> Bool {
  @counts.size == order.step_count
    and runs_a_step(@counts)
    and @gains.size == order.equations.size
    and every item, equation in order.equations {
      @gains[item] == dot(equation.amounts, @counts)
        and (order.is_marked[item] or @gains[item] == 0)
    }
}

// A lean plan that holds a loop would run short of some item without it.
pub proof fn Loop.is_needed_by(self, plan: [Int], order: Order) {
  require @is_accurate(order), fits(plan), order.is_lean(plan), contains(plan, @counts)
  claim any item, equation in order.equations { equation.surplus(plan) < @gains[item] }

  spec rest = difference(plan, @counts)
  prove every item, equation in order.equations {
    equation.surplus(plan) == equation.surplus(rest) + @gains[item]
  } by {
    dot_of_sum(plan, rest, 1, @counts, equation.amounts)
  }

  // The rest is inside the lean plan, so it can't be a plan itself.
  prove not order.is_plan(rest)
}

// Whether the draft holds the loop, and no ceiling yet keeps it from being dropped.
pub fn Loop.is_open(self, draft: Draft) -> Bool {
  proved require @counts.size == draft.counts.size and @gains.size == draft.ranges.size
  claim if result { contains(draft.counts, @counts) }

  if not check_contains(draft.counts, @counts) { return false }
  for item, gain in @gains {
    if draft.ranges[item].is_below(gain) { return false }
  }

  true
}

// The items that a plan ahead of the draft might run short of, if the loop were dropped from it.
pub fn Loop.needed_for(self, draft: Draft) -> List<Size> {
  proved require @gains.size == draft.ranges.size
  claim every item in result {
    item < @gains.size and @gains[item] > draft.ranges[item].least
  }

  claim every item, gain in @gains {
    gain <= draft.ranges[item].least or any each in result { each == item }
  }

  var items = List<Size>()
  for item, gain in @gains {
    if gain > draft.ranges[item].least { items.push(item) }
  }

  items
}

type Checkpoint { counts: List<Int>, surpluses: List<i128> }

// Some of the drafts since a step was last frozen or a range last changed. Each is twice as far
// along as the one before, so a long path takes little memory.
pub type Trail { checkpoints: List<Checkpoint> = [], length: Int = 0 }
  claim @length >= 0

// Whether each checkpoint is accurate, and is inside these counts.
pub spec fn Trail.is_inside(self, counts: [Int], order: Order) -> Bool {
  every checkpoint in @checkpoints { checkpoint.is_inside(counts, order) }
}

// The same, with none that's all of them.
pub spec fn Trail.is_behind(self, counts: [Int], order: Order) -> Bool {
  every checkpoint in @checkpoints {
    checkpoint.is_inside(counts, order) and checkpoint.counts != counts
  }
}

spec fn Checkpoint.is_inside(self, counts: [Int], order: Order) -> Bool {
  contains(counts, @counts)
    and (every count in @counts { count >= 0 })
    and @surpluses.size == order.equations.size
    and every item, equation in order.equations { @surpluses[item] == equation.surplus(@counts) }
}

pub fn Trail.new() -> Trail { Trail {} }

pub fn Trail.is_empty(self) -> Bool { @checkpoints.is_empty() }

pub fn Trail.extend(edit self, draft: Draft) {
  count_one(edit @length)
  if (@length & (@length - 1)) == 0 {
    @checkpoints.push(Checkpoint { counts: draft.counts, surpluses: draft.surpluses })
  }
}

// The runs since the latest checkpoint that the draft has gone round a loop from, if there is one.
pub fn Trail.find_loop(self, draft: Draft, order: Order) -> Loop? fails TooLarge {
  proved require draft.is_accurate(order) and @is_behind(draft.counts, order)
  claim if succeeds and result is some(found) {
    found.is_accurate(order) and contains(draft.counts, found.counts)
  }

  for checkpoint in reverse @checkpoints {
    if checkpoint.has_looped(draft, order) { return checkpoint.loop_to(draft, proof_only(order)) }
  }

  none
}

// Whether the runs since the checkpoint are an open loop that only piles up what wasn't lacking.
// That's so whenever the gaps are the same again.
fn Checkpoint.has_looped(self, draft: Draft, order: Order) -> Bool fails TooLarge {
  proved require draft.is_accurate(order) and @is_inside(draft.counts, order)
  claim if succeeds and result { @has_same_unmarked(draft, order) }

  for item, range in draft.ranges {
    gain = checked_difference(draft.surpluses[item], @surpluses[item])
    if gain != 0 and not order.is_marked[item] { return false }
    if gain > range.least and (@surpluses[item] < range.least or range.is_below(gain)) {
      return false
    }
  }

  true
}

spec fn Checkpoint.has_same_unmarked(self, draft: Draft, order: Order) -> Bool {
  every item, is_marked in order.is_marked {
    is_marked or @surpluses.get(item) == draft.surpluses.get(item)
  }
}

fn Checkpoint.loop_to(self, draft: Draft, order: ProofOnly<Order>) -> Loop fails TooLarge {
  proved require draft.is_accurate(order) and @is_inside(draft.counts, order)
  proved require @counts != draft.counts and @has_same_unmarked(draft, order)
  claim if succeeds {
    result.is_accurate(order) and contains(draft.counts, result.counts)
  }

  counts = List.filled_by(@counts.size, step => draft.counts[step] - @counts[step])
  prove every item, equation in order.equations {
    dot(equation.amounts, counts) == draft.surpluses[item] - @surpluses[item]
  } by {
    dot_of_sum(draft.counts, @counts, 1, counts, equation.amounts)
  }

  gains = List.filled_by(@surpluses.size, item => {
    checked_difference(draft.surpluses[item], @surpluses[item])
  })

  Loop { counts, gains }
}
