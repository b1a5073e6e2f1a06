// The search of Contejean and Devie (1994), in its depth-first form. It holds at most one candidate
// for each step, so only the solutions take more memory as it goes on.
import ./candidate { Candidate, Overlaps }
import ./equations { Equation }
import ./known { Known }
import ./progress { Progress }

// A candidate that contains one of the known combinations is dropped.
type Search { overlaps: Overlaps, known: Known, progress: Progress }

// Returns the indivisible solutions, other than the one that runs no step.
//
// If the equations want something left over, cycles has to be the indivisible combinations that
// leave nothing. The search could otherwise go round one of them forever.
pub fn find_solutions(
  equations: [Equation],
  step_count: Size,
  cycles: [List<Int>],
  edit progress: Progress,
) -> List<List<Int>> {
  var search = Search { overlaps: Overlaps(equations, step_count), known: Known(), progress }
  for cycle in cycles { search.known.add(cycle) }
  empty = Candidate.empty(equations, step_count)
  if empty.imbalance == 0 { search.start_from_each_step(empty) } else { search.explore(empty) }
  progress = search.progress
  copy search.known.solutions[cycles.size..]
}

// When nothing is wanted there's no imbalance to reduce at first, so every step is tried as the
// first.
fn Search.start_from_each_step(edit self, take empty: Candidate) {
  empty.is_frozen.fill(true)
  for step in reverse 0..empty.counts.size {
    empty.is_frozen[step] = false
    var candidate = copy empty
    if @grow(edit candidate, step) { @explore(candidate) }
  }
}

// Finds the solutions that a candidate can grow into. Each call freezes one more step than its
// caller, so the depth is at most the number of steps.
fn Search.explore(edit self, take candidate: Candidate) {
  while candidate.helpful_step(0) is some(step) {
    // The combinations with no more of this step have to come first. Then every solution is found
    // before the combinations that contain it, and none ever has to be taken back.
    if candidate.helpful_step(step + 1) is not none {
      var without_step = copy candidate
      without_step.is_frozen[step] = true
      @explore(without_step)
    }

    if not @grow(edit candidate, step) { return }
  }
}

// Adds a step, and returns whether the combination is still a candidate.
fn Search.grow(edit self, edit candidate: Candidate, step: Size) -> Bool {
  if not @progress.admit(candidate.size + 1) { return false }
  candidate.add(step, @overlaps)
  if @known.has_part_of(candidate.counts, step) { return false }
  if candidate.imbalance != 0 { return true }
  @known.add(candidate.counts)
  false
}
