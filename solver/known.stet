// The solutions that have been found, with an index for asking whether a candidate contains one.
import ./vectors { check_contains }

pub type Known {
  pub readonly solutions: List<List<Int>> = [],
  // For a step and a positive count, the positions of the solutions that run it just that often.
  by_count: Map<(Size, Int), List<Size>> = Map(),
}

pub fn Known.new() -> Known { Known {} }

pub fn Known.add(edit self, take solution: List<Int>) {
  for step, count in solution {
    if count > 0 {
      @by_count.get_or_insert((step, count), []).push(@solutions.size)
    }
  }

  @solutions.push(solution)
}

// Whether counts contains a solution, given that it contained none before this step was last added.
// Any that it contains now must run the step exactly as often as it does.
pub fn Known.has_part_of(self, counts: [Int], added_step: Size) -> Bool {
  positions = @by_count.get((added_step, counts[added_step])) else return false

  // The search found the latest ones close to this candidate, so they're the likeliest.
  for at in reverse positions {
    if check_contains(counts, @solutions[at]) { return true }
  }

  false
}
