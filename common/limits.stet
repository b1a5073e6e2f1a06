// The limits that a caller sets on either search, and how far a search got within them.
import ./combinations { combination_count }

// When to give up. A limit that's left out doesn't apply.
pub data Limits {
  // No candidate is grown past this size, which is the sum of its counts.
  max_size: Size? = none,
  // The search stops once it has tried this many candidates.
  max_candidates: Size? = none,
}

// How a search for solutions or for plans ended.
pub type Status =
  // No candidates remain.
  | complete
  // Every solution, cycle or lean plan up to max_size was found, but there may be larger ones.
  | reached_max_size
  // Anything may be missing, but for the small lean plans and the small solutions for a wanted
  // result.
  | reached_max_candidates

pub spec fn is_within(counts: [Int], max_size: Int?) -> Bool {
  if max_size is some(most) { counts.sum() <= most } else { true }
}

// Whether the counts add up to more than a limit, if it's set.
pub fn exceeds(counts: [Int], limit: Size?) -> Bool {
  claim result == not is_within(counts, limit)

  limit is some(most) and counts.sum(count => i128(count)) > most
}

// Whether a lean plan, or a solution for a wanted result, is small enough that these limits can't
// hide it.
pub spec fn Limits.promise(self, counts: [Int]) -> Bool {
  size = counts.sum()
  is_within(counts, @max_size)
    and @max_candidates is some(most)
    and most >= 4 * size * combination_count(counts.size, size)
}

// Whether a search that ended this way went far enough to account for these counts.
pub spec fn Status.reaches(self, counts: [Int], limits: Limits) -> Bool {
  self == :complete or (self == :reached_max_size and is_within(counts, limits.max_size))
}
