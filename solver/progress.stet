// The limits on a search, and whether it has run into them.

// When to give up. A limit that's left out doesn't apply.
pub data Limits {
  // No candidate is grown past this size, which is the sum of its counts.
  max_size: Size? = none,
  // The search stops once it has tried this many candidates.
  max_candidates: Size? = none,
}

pub type Status =
  // No candidates remain.
  | complete
  // Every solution up to max_size was found, but there may be larger ones.
  | reached_max_size
  // Solutions of any size may be missing.
  | reached_max_candidates

// How far the searches for one system have got. They share their limits.
pub data Progress { limits: Limits, tried: Int = 0, status: Status = :complete }

// Counts a candidate of this size, or records which limit rules it out and returns false.
pub fn Progress.admit(edit self, size: Int) -> Bool {
  if @status == :reached_max_candidates { return false }
  if @limits.max_size is some(most) and size > most {
    @status = :reached_max_size
    return false
  }

  if @limits.max_candidates is some(most) and @tried >= most {
    @status = :reached_max_candidates
    return false
  }

  @tried += 1
  true
}
