// Looks for the smallest solutions for a wanted result, so that a limit on candidates can't hide
// them.
//
// It searches up to size 1, then up to size 2, and so on. A limit on size keeps it from going round
// a cycle forever, so it needn't wait for the cycles to be found. What it finds is indivisible all
// the same, since a solution that holds a cycle also holds a smaller solution.

part scout_proof

import ../common/combinations { combination_count }
import ../common/equations { Equation, have_steps }
import ../common/limits { is_within }
import ../common/vectors { contains_any }
import ./candidate { Candidate }
import ./headroom { are_modest }
import ./lowest_terms { in_lowest_terms }
import ./search { Search, Task }
import ./solutions { are_equivalent, is_indivisible, is_solution }

pub type Scout {
  search: Search,
  // The combination that runs no step, where each round begins.
  start: Candidate,
  // The size that this round goes up to, and the caller's limit on that.
  depth: Size,
  max_depth: Size,
}

pub fn Scout.new(equations: [Equation], step_count: Size, max_size: Size?) -> Scout {
  proved require have_steps(equations, step_count)
  claim if succeeds {
    result.is_sound() and result.is_for(equations, step_count) and result.has_had(0)
  }

  claim if succeeds { result.task().max_size == (max_size else Size.largest()) }
  claim if are_modest(equations, step_count) { succeeds and result.task().is_modest() }

  plain = in_lowest_terms(equations, proof_only(step_count))
  var scout = Scout {
    search: Search(plain, step_count, [], 0),
    start: Candidate.empty(plain, step_count),
    depth: 0,
    max_depth: max_size else Size.largest(),
  }

  proof scout.search.has_no_room_at_size_0()
  scout.find_work()
  scout
}

// Whether it has found every indivisible solution that's within max_size.
pub fn Scout.is_finished(self) -> Bool { @search.is_finished() }

pub fn Scout.solutions(self) -> [List<Int>] {
  proved require @is_sound()
  claim result == @found()
  claim every counts in result {
    is_indivisible(@task().equations, @task().step_count, counts)
      and is_within(counts, @task().max_size)
  }

  @search.solutions()
}

// Tries the next candidate.
pub fn Scout.advance(edit self) {
  proved require @is_sound() and not @is_finished()
  claim if succeeds { @is_sound() and identical(@task(), (old self).task()) }
  claim if (old self).task().is_modest() { succeeds }
  claim Candidate.add.calls.size == 1
  claim if succeeds { @most_tried() > (old self).most_tried() }

  @search.advance()
  @find_work()
}

// Begins the next round if this one is over, and a larger solution is both possible and allowed.
fn Scout.find_work(edit self) {
  proved require @is_set_up()
  claim @is_sound() and identical(@task(), (old self).task())
  claim @most_tried() >= (old self).most_tried()

  while @search.is_finished() and @search.was_cut and @depth < @max_depth {
    invariant @is_set_up() and identical(@task(), (old self).task())

    proof @search.misses_nothing()
    @depth += 1
    @search.deepen(@start, @depth)
  }
}
