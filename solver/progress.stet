// Runs the searches for solutions within the caller's limits.

part progress_proof

import ../common/equations { Equation, have_steps }
import ../common/limits { Limits, Status, is_within }
import ../common/overflow { TooLarge, count_one }
import ../common/vectors { contains_any, has_no_repeats, runs_a_step }
import ./candidate { Candidate }
import ./evening { evened_out }
import ./headroom { are_modest }
import ./lowest_terms { in_lowest_terms }
import ./scout { Scout }
import ./search { Search }
import ./solutions { is_indivisible, is_solution }

// How far the searches for one system have got. They share their limits.
pub data Progress {
  limits: Limits,
  tried: Int = 0,
  status: Status = :complete,
  scouting: Scouting = :off,
}

// A scout is only sent if something is wanted and max_candidates is set.
pub type Scouting = off | on(Scout) | overflowed

// How many candidates have been tried so far in the call that a claim is about, by every search.
pub spec fn candidates_tried() -> Int { Candidate.add.calls.size }

// Whether the count is within max_candidates, and has reached it if the status says so.
pub spec fn Progress.keeps_to_limit(self) -> Bool {
  if @limits.max_candidates is some(most) {
    @tried <= most and (@status != :reached_max_candidates or @tried == most)
  } else {
    true
  }
}

// Whether the status has only changed for the worse, and only because of a limit that was set.
pub spec fn Progress.follows(self, before: Progress) -> Bool {
  @limits == before.limits and @scouting.follows(before.scouting) and match @status {
    :complete => before.status == :complete
    :reached_max_size =>
      before.status == @status or (before.status == :complete and @limits.max_size is not none)
    :reached_max_candidates => before.status == @status or @limits.max_candidates is not none
  }
}

// If there's a limit on candidates, gives every second one to a scout for the wanted result. The
// other searches try what they would have without it, so they finish within twice as many.
pub fn Progress.send_scout(edit self, equations: [Equation], step_count: Size) {
  proved require have_steps(equations, step_count)
  proved require @scouting is :off and @tried == 0
  claim @limits == old @limits and @tried == old @tried and @status == old @status
  claim if are_modest(equations, step_count) { succeeds and @scouting.is_modest() }
  claim if succeeds {
    @has_sound_scout() and (@scouting is :off) == (@limits.max_candidates is none)
  }

  claim if succeeds and @scouting is :on(scout) { scout.is_for(equations, step_count) }

  if @limits.max_candidates is none { return }
  @scouting = :on(Scout(equations, step_count, @limits.max_size))
}

// Returns the indivisible solutions that can be found within the limits.
//
// Evening the equations out speeds most tables up, but it makes a sparse one such as a long barter
// ring exponentially slower. So both forms are searched in turns, until one of them finishes.
// Evening also scales the numbers up, so if those overflow, the plain search goes on alone.
pub fn Progress.search_both_forms(
  edit self,
  equations: [Equation],
  step_count: Size,
  cycles: [List<Int>],
) -> List<List<Int>> {
  proved require have_steps(equations, step_count)
  proved require every cycle in cycles { cycle.size == step_count and runs_a_step(cycle) }
  proved require @keeps_to_limit() and @has_sound_scout()
  proved require if wants_something(equations) and @scouting is :on(scout) {
    scout.is_for(equations, step_count)
  }

  claim @keeps_to_limit() and @limits == old @limits and @tried == old @tried + candidates_tried()
  claim if are_modest(equations, step_count) and (old @scouting).is_modest() { succeeds }
  claim if succeeds {
    @follows(old self) and @has_sound_scout() and has_no_repeats(result)
  }

  claim if succeeds {
    every counts in result {
      is_indivisible(equations, step_count, counts) and is_within(counts, @limits.max_size)
    }
  }

  claim if succeeds {
    every counts: List<Int> {
      if is_solution(equations, step_count, counts) and @status.reaches(counts, @limits) {
        contains_any(counts, cycles) or contains_any(counts, result)
      }
    }
  }

  claim if succeeds
      and @status == :reached_max_candidates
      and wants_something(equations)
      and @scouting is not :off {
    every counts: List<Int> {
      if is_solution(equations, step_count, counts) and @limits.promise(counts) {
        contains_any(counts, result)
      }
    }
  }

  plain = in_lowest_terms(equations, proof_only(step_count))
  var searches: List<Search> = [Search(plain, step_count, cycles, @limits.max_size)]
  if plain.size > 1 and evened_out(plain, step_count) is some(evened) {
    searches.push(Search(evened, step_count, cycles, @limits.max_size)) catch TooLarge(_) {}
  }

  winner = @race(edit searches)
  if @status == :reached_max_candidates and equations.any(equation => equation.wanted != 0) {
    found = @all_found(searches)
    proof if @scouting is :on(scout) {
      scout_keeps_promise(self, scout, equations, step_count, found)
    }

    return found
  }

  copy searches[winner].solutions()
}

// What the scout and the searches have found between them. Adding just the winner's to the scout's
// could list fewer at a higher limit, since a new winner may have more in common with the scout.
fn Progress.all_found(self, searches: [Search]) -> List<List<Int>> {
  proved require @has_sound_scout() and every search in searches { search.is_sound() }
  claim has_no_repeats(result)
  claim every counts: List<Int> { result.has(counts) == @has_found(searches, counts) }

  var found = Set<List<Int>>()
  if @scouting is :on(scout) { found.extend(scout.solutions()) }
  for at, search in searches {
    invariant every counts: List<Int> { found.has(counts) == @has_found(searches[..at], counts) }

    found.extend(search.solutions())
  }

  found.keys()
}

// Returns the position of the search that finishes first, or has found the most at the limit. It
// fails if the first search does. If another fails, all but the first are dropped. If the scout
// fails, that only matters at the limit, where the list could lack a solution that's promised.
fn Progress.race(edit self, edit searches: List<Search>) -> Size {
  require not searches.is_empty()
  proved require every search in searches {
    search.is_sound() and search.task.max_size == @limits.max_size
  }

  proved require @keeps_to_limit() and @has_sound_scout()
  claim @keeps_to_limit() and @limits == old @limits and @tried == old @tried + candidates_tried()
  claim if (old searches[0].task).is_modest() and (old @scouting).is_modest() { succeeds }
  claim if succeeds {
    @follows(old self) and @has_sound_scout() and result < searches.size <= old searches.size
  }

  claim if succeeds {
    every at, search in searches {
      search.is_sound() and identical(search.task, old searches[at].task)
    }
  }

  claim if succeeds and @status != :reached_max_candidates { searches[result].is_finished() }
  claim if succeeds and @status == :complete { not searches[result].was_cut }
  claim if succeeds and not searches[result].is_finished() {
    every search in searches { search.solutions().size <= searches[result].solutions().size }
  }

  var turn = 0
  loop {
    invariant turn < searches.size <= old searches.size
    invariant @tried == old @tried + candidates_tried()
    invariant @has_sound_scout() and @scouting.follows(old @scouting)
    invariant every at, search in searches {
      search.is_sound() and identical(search.task, old searches[at].task)
    }

    if searches.find_where(search => search.is_finished()) is some(winner) {
      proof searches[winner].only_a_limit_cuts()
      if searches[winner].was_cut and @status == :complete { @status = :reached_max_size }
      return winner
    }

    if @limits.max_candidates is some(most) and @tried >= most {
      if @scouting is :overflowed { fail TooLarge {} }
      @status = :reached_max_candidates
      return searches.find_max_by(search => search.solutions().size) else never
    }

    count_one(edit @tried)
    if @tried % 2 == 0 and edit @scouting is :on(scout) and not scout.is_finished() {
      scout.advance() catch TooLarge(_) { @scouting = :overflowed }
      continue
    }

    searches[turn].advance() catch TooLarge(error) {
      if turn == 0 { fail error }
      searches.truncate(1)
    }

    turn = if turn + 1 < searches.size { turn + 1 } else { 0 }
  }
}
