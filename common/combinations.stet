// Counts the combinations up to a size, which is the most that either scout tries in a round.
// Nothing here is compiled.

// C(step_count + size, size), which is how many combinations have this size or less. Each either
// leaves the last step out, or is a smaller one with one more of it.
pub spec fn combination_count(step_count: Int, size: Int) -> Int {
  claim result >= 1
  decreases step_count + size

  if step_count <= 0 or size <= 0 { return 1 }
  combination_count(step_count - 1, size) + combination_count(step_count, size - 1)
}

pub proof fn more_steps_make_more(fewer: Int, more: Int, size: Int) {
  require 0 <= fewer <= more
  claim combination_count(fewer, size) <= combination_count(more, size)
  decreases more - fewer

  if fewer < more { more_steps_make_more(fewer, more - 1, size) }
}

pub proof fn more_room_makes_more(step_count: Int, smaller: Int, larger: Int) {
  require smaller <= larger
  claim combination_count(step_count, smaller) <= combination_count(step_count, larger)
  decreases larger - smaller

  if smaller < larger { more_room_makes_more(step_count, smaller, larger - 1) }
}
