// Looks for the smallest solutions for a wanted result, so that a limit on candidates can't hide
// them.
//
// It searches up to size 1, then up to size 2, and so on. A limit on size keeps it from going round
// a cycle forever, so it needn't wait for the cycles to be found. What it finds is indivisible all
// the same, since a solution that holds a cycle also holds a smaller solution.
import ./candidate { Candidate }
import ./equations { Equation, have_steps }
import ./search { Search }
import ./units { in_lowest_terms }

pub type Scout {
  search: Search,
  // The combination that runs no step, where each round begins.
  start: Candidate,
  // The size that this round goes up to, and the caller's limit on that.
  depth: Size,
  max_depth: Size,
}

pub fn Scout.new(equations: [Equation], step_count: Size, max_size: Size?) -> Scout {
  proved require have_steps(equations, step_count)

  plain = in_lowest_terms(equations, proof_only(step_count))
  var scout = Scout {
    search: Search(plain, step_count, [], 0),
    start: Candidate.empty(plain, step_count),
    depth: 0,
    max_depth: max_size else Size.largest(),
  }

  scout.find_work()
  scout
}

// Whether it has found every indivisible solution that's within max_size.
pub fn Scout.is_finished(self) -> Bool { @search.is_finished() }

pub fn Scout.solutions(self) -> [List<Int>] { @search.solutions() }

// Tries the next candidate.
pub fn Scout.advance(edit self) {
  @search.advance()
  @find_work()
}

// Begins the next round if this one is over, and a larger solution is both possible and allowed.
fn Scout.find_work(edit self) {
  while @search.is_finished() and @search.was_cut and @depth < @max_depth {
    @depth += 1
    @search.deepen(@start, @depth)
  }
}
