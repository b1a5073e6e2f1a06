// Runs a search within the caller's limits.
import ./equations { Equation }
import ./search { Search }

// When to give up. A limit that's left out doesn't apply.
pub data Limits {
  // No candidate is grown past this size, which is the sum of its counts.
  max_size: Size? = none,
  // The search stops once it has tried this many candidates.
  max_candidates: Size? = none,
}

pub type Status =
  // No candidates remain.
  | complete
  // Every solution up to max_size was found, but there may be larger ones.
  | reached_max_size
  // Solutions of any size may be missing.
  | reached_max_candidates

// How far the searches for one system have got. They share their limits.
pub data Progress { limits: Limits, tried: Int = 0, status: Status = :complete }

// Returns the indivisible solutions that can be found within the limits.
pub fn Progress.find(
  edit self,
  equations: [Equation],
  step_count: Size,
  cycles: [List<Int>],
) -> List<List<Int>> {
  var search = Search(equations, step_count, cycles, @limits.max_size)
  while not search.is_finished() {
    if @limits.max_candidates is some(most) and @tried >= most {
      @status = :reached_max_candidates
      return copy search.solutions()
    }

    @tried += 1
    search.advance()
  }

  if search.was_cut and @status == :complete { @status = :reached_max_size }
  copy search.solutions()
}
