// What holds of the scout while the searches take turns with it. Nothing here is compiled.
part of progress

// Whether any scout keeps to max_size and has had its half of the candidates, and no list at the
// limit has had to do without it.
pub spec fn Progress.has_sound_scout(self) -> Bool {
  @tried >= 0 and (@scouting is :off or @limits.max_candidates is not none) and match @scouting {
    :off => true
    :on(scout) => scout.is_sound()
      and scout.has_had(@tried / 2)
      and scout.task().max_size == (@limits.max_size else Size.largest())
    :overflowed => @status != :reached_max_candidates
  }
}

// Whether the scout hasn't overflowed, and never can.
pub spec fn Scouting.is_modest(self) -> Bool {
  self is :off or (self is :on(scout) and scout.task().is_modest())
}

// Whether it's the same scout, unless that has overflowed on numbers that aren't modest.
pub spec fn Scouting.follows(self, before: Scouting) -> Bool {
  match self {
    :off => before is :off
    :on(scout) => before is :on(earlier) and identical(scout.task(), earlier.task())
    :overflowed => not before.is_modest()
  }
}

pub spec fn wants_something(equations: [Equation]) -> Bool {
  any equation in equations { equation.wanted != 0 }
}

spec fn Progress.has_found(self, searches: [Search], counts: [Int]) -> Bool {
  (@scouting is :on(scout) and scout.found().has(counts))
    or any search in searches { search.found().has(counts) }
}

// By the limit, the scout has had half the candidates, which is twice what it needs.
proof fn scout_keeps_promise(
  progress: Progress,
  scout: Scout,
  equations: [Equation],
  step_count: Int,
  found: [List<Int>],
) {
  require progress.has_sound_scout(),
    progress.keeps_to_limit(),
    progress.status == :reached_max_candidates
  require identical(progress.scouting, :on(scout)), scout.is_for(equations, step_count)
  require every counts in scout.found() { found.has(counts) }
  claim every counts: List<Int> {
    if is_solution(equations, step_count, counts) and progress.limits.promise(counts) {
      contains_any(counts, found)
    }
  } by {
    scout.finds_small_solutions(progress.tried / 2, counts)
  }
}
