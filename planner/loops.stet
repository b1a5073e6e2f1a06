// Keeps a search for plans from going round a loop forever.
//
// A lean plan may hold a loop that only piles up marked items, if it needs those. But then it has
// to leave less of one of them than the loop makes, or the loop could be dropped. So the search
// tries each such item in turn, with that ceiling on its leftover.
//
// That's enough to end it. On an endless path, only so many steps could be frozen and only so many
// ceilings lowered. After the last, each step that's added works against the gaps, so they stay
// bounded (the perceptron cycling theorem), and must come back to what they were at a checkpoint.
// The runs since then are a loop, which ends the path or lowers another ceiling.
import /solver/vectors { TooLarge, check_contains, checked_difference, count_one }
import ./draft { Draft }
import ./order { Order }

// Some runs that leave none of any unmarked item, and what they leave of each item.
pub data Loop { counts: List<Int>, gains: List<i128> }

// Whether the draft holds the loop, and no ceiling yet keeps it from being dropped.
pub fn Loop.is_open(self, draft: Draft) -> Bool {
  if not check_contains(draft.counts, @counts) { return false }
  for item, gain in @gains {
    if draft.ranges[item].is_below(gain) { return false }
  }

  true
}

// The items that a plan ahead of the draft might run short of, if the loop were dropped from it.
pub fn Loop.needed_for(self, draft: Draft) -> List<Size> {
  var items = List<Size>()
  for item, gain in @gains {
    if gain > draft.ranges[item].least { items.push(item) }
  }

  items
}

type Checkpoint { counts: List<Int>, surpluses: List<i128> }

// Some of the drafts since a step was last frozen or a range last changed. Each is twice as far
// along as the one before, so a long path takes little memory.
pub type Trail { checkpoints: List<Checkpoint> = [], length: Int = 0 }

pub fn Trail.new() -> Trail { Trail {} }

pub fn Trail.is_empty(self) -> Bool { @checkpoints.is_empty() }

pub fn Trail.extend(edit self, draft: Draft) {
  count_one(edit @length)
  if (@length & (@length - 1)) == 0 {
    @checkpoints.push(Checkpoint { counts: draft.counts, surpluses: draft.surpluses })
  }
}

// The runs since the latest checkpoint that the draft has gone round a loop from, if there is one.
pub fn Trail.find_loop(self, draft: Draft, order: Order) -> Loop? fails TooLarge {
  for checkpoint in reverse @checkpoints {
    if checkpoint.has_looped(draft, order) { return checkpoint.loop_to(draft) }
  }

  none
}

// Whether the runs since the checkpoint are an open loop that only piles up what wasn't lacking.
// That's so whenever the gaps are the same again.
fn Checkpoint.has_looped(self, draft: Draft, order: Order) -> Bool fails TooLarge {
  for item, range in draft.ranges {
    gain = checked_difference(draft.surpluses[item], @surpluses[item])
    if gain != 0 and not order.is_marked[item] { return false }
    if gain > range.least and (@surpluses[item] < range.least or range.is_below(gain)) {
      return false
    }
  }

  true
}

fn Checkpoint.loop_to(self, draft: Draft) -> Loop fails TooLarge {
  Loop {
    counts: List.filled_by(@counts.size, step => draft.counts[step] - @counts[step]),
    gains: List.filled_by(@surpluses.size, item => {
      checked_difference(draft.surpluses[item], @surpluses[item])
    }),
  }
}
