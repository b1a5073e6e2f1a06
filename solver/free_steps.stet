// Counts the steps that a candidate may still add. Nothing here is compiled.
import ./candidate { Candidate }

// How many of the first few steps wouldn't be frozen, if the helpful ones before end were.
spec fn free_among(candidate: Candidate, end: Int, steps: Int) -> Int {
  claim 0 <= result <= max(steps, 0)

  if steps <= 0 { return 0 }
  step = steps - 1
  is_free =
    candidate.is_frozen.get(step) == false and not (step < end and candidate.is_helpful(step))
  free_among(candidate, end, step) + Int(is_free)
}

// The same, of all the steps.
pub spec fn free_count(candidate: Candidate, end: Int) -> Int {
  free_among(candidate, end, candidate.is_frozen.size)
}

// Freezing up to a later step takes away just the helpful ones in between.
pub proof fn same_if_none_helps(candidate: Candidate, from: Int, to: Int, steps: Int) {
  require from <= to, every step in from..to { not candidate.is_helpful(step) }
  claim free_among(candidate, from, steps) == free_among(candidate, to, steps)

  if steps > 0 { same_if_none_helps(candidate, from, to, steps - 1) }
}

pub proof fn one_less_after_helpful(candidate: Candidate, step: Int, steps: Int) {
  require candidate.is_helpful(step)
  claim free_among(candidate, step + 1, steps)
    == free_among(candidate, step, steps) - Int(step < steps)
  claim free_among(candidate, step, steps) <= free_among(candidate, 0, steps)

  if steps > 0 { one_less_after_helpful(candidate, step, steps - 1) }
}

pub proof fn after_freezing(frozen: Candidate, candidate: Candidate, end: Int, steps: Int) {
  require frozen.is_frozen_from(candidate, end)
  claim free_among(frozen, 0, steps) == free_among(candidate, end, steps)
  claim free_among(frozen, end + 1, steps) == free_among(candidate, end + 1, steps)

  if steps > 0 { after_freezing(frozen, candidate, end, steps - 1) }
}
