// Runs a search within the caller's limits.
import ./equations { Equation }
import ./evening { evened_out }
import ./search { Search }

// When to give up. A limit that's left out doesn't apply.
pub data Limits {
  // No candidate is grown past this size, which is the sum of its counts.
  max_size: Size? = none,
  // The search stops once it has tried this many candidates.
  max_candidates: Size? = none,
}

pub type Status =
  // No candidates remain.
  | complete
  // Every solution up to max_size was found, but there may be larger ones.
  | reached_max_size
  // Solutions of any size may be missing.
  | reached_max_candidates

// How far the searches for one system have got. They share their limits.
pub data Progress { limits: Limits, tried: Int = 0, status: Status = :complete }

// Returns the indivisible solutions that can be found within the limits.
//
// Evening the equations out speeds most tables up, but it makes a sparse one such as a long barter
// ring exponentially slower. So both forms are searched in turns, until one of them finishes.
pub fn Progress.find(
  edit self,
  equations: [Equation],
  step_count: Size,
  cycles: [List<Int>],
) -> List<List<Int>> {
  var searches: List<Search> = [Search(equations, step_count, cycles, @limits.max_size)]
  if equations.size > 1 and evened_out(equations) is some(evened) {
    searches.push(Search(evened, step_count, cycles, @limits.max_size))
  }

  winner = @race(edit searches)
  copy searches[winner].solutions()
}

// Returns the position of the search that finishes first, or has found the most at the limit.
fn Progress.race(edit self, edit searches: List<Search>) -> Size {
  var turn = 0
  loop {
    if searches.find_where(search => search.is_finished()) is some(winner) {
      if searches[winner].was_cut and @status == :complete { @status = :reached_max_size }
      return winner
    }

    if @limits.max_candidates is some(most) and @tried >= most {
      @status = :reached_max_candidates
      return searches.find_max_by(search => search.solutions().size) else panic("there's a search")
    }

    @tried += 1
    searches[turn].advance()
    turn = if turn + 1 < searches.size { turn + 1 } else { 0 }
  }
}
