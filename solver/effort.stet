// Counts the combinations that a search with a max_size could try. Nothing here is compiled.
import ./candidate { Candidate }

// C(step_count + size, size), which is how many combinations have this size or less. Each either
// leaves the last step out, or is a smaller one with one more of it.
pub spec fn combination_count(step_count: Int, size: Int) -> Int {
  claim result >= 1
  decreases step_count + size

  if step_count <= 0 or size <= 0 { return 1 }
  combination_count(step_count - 1, size) + combination_count(step_count, size - 1)
}

pub proof fn more_steps_make_more(fewer: Int, more: Int, size: Int) {
  require 0 <= fewer <= more
  claim combination_count(fewer, size) <= combination_count(more, size)
  decreases more - fewer

  if fewer < more { more_steps_make_more(fewer, more - 1, size) }
}

pub proof fn more_room_makes_more(step_count: Int, smaller: Int, larger: Int) {
  require smaller <= larger
  claim combination_count(step_count, smaller) <= combination_count(step_count, larger)
  decreases larger - smaller

  if smaller < larger { more_room_makes_more(step_count, smaller, larger - 1) }
}

// How many of the first few steps wouldn't be frozen, if the helpful ones before end were.
spec fn free_among(candidate: Candidate, end: Int, steps: Int) -> Int {
  claim 0 <= result <= max(steps, 0)

  if steps <= 0 { return 0 }
  step = steps - 1
  is_free =
    candidate.is_frozen.get(step) == false and not (step < end and candidate.is_helpful(step))
  free_among(candidate, end, step) + Int(is_free)
}

// The same, of all the steps.
pub spec fn free_count(candidate: Candidate, end: Int) -> Int {
  free_among(candidate, end, candidate.is_frozen.size)
}

// Freezing up to a later step takes away just the helpful ones in between.
pub proof fn same_if_none_helps(candidate: Candidate, from: Int, to: Int, steps: Int) {
  require from <= to, every step in from..to { not candidate.is_helpful(step) }
  claim free_among(candidate, from, steps) == free_among(candidate, to, steps)

  if steps > 0 { same_if_none_helps(candidate, from, to, steps - 1) }
}

pub proof fn one_less_after_helpful(candidate: Candidate, step: Int, steps: Int) {
  require candidate.is_helpful(step)
  claim free_among(candidate, step + 1, steps)
    == free_among(candidate, step, steps) - Int(step < steps)
  claim free_among(candidate, step, steps) <= free_among(candidate, 0, steps)

  if steps > 0 { one_less_after_helpful(candidate, step, steps - 1) }
}

pub proof fn after_freezing(frozen: Candidate, candidate: Candidate, end: Int, steps: Int) {
  require frozen.is_frozen_from(candidate, end)
  claim free_among(frozen, 0, steps) == free_among(candidate, end, steps)
  claim free_among(frozen, end + 1, steps) == free_among(candidate, end + 1, steps)

  if steps > 0 { after_freezing(frozen, candidate, end, steps - 1) }
}
