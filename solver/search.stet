// The search of Contejean and Devie (1994), in its depth-first form. It holds at most one candidate
// for each step, so only the solutions take more memory as it goes on.
import ./candidate { Candidate, Overlaps }
import ./equations { Equation }
import ./known { Known }

// A candidate that's waiting to have a step added.
type Branch { candidate: Candidate, step: Size }

pub type Search {
  equations: ProofOnly<List<Equation>>,
  overlaps: Overlaps,
  // The cycles that the search was given, and then the solutions that it has found.
  known: Known,
  cycle_count: Size,
  branches: List<Branch>,
  max_size: Size?,
  // Whether a candidate was dropped only because it would have grown past max_size.
  pub readonly was_cut: Bool,
}

// Starts a search for the indivisible solutions, other than the one that runs no step.
//
// If the equations want something left over, cycles has to be the indivisible combinations that
// leave nothing. The search could otherwise go round one of them forever.
pub fn Search.new(
  equations: [Equation],
  step_count: Size,
  cycles: [List<Int>],
  max_size: Size?,
) -> Search {
  var known = Known()
  for cycle in cycles { known.add(cycle) }

  overlaps = Overlaps(equations, step_count)
  var search = Search {
    equations: proof_only(copy equations),
    overlaps,
    known,
    cycle_count: cycles.size,
    branches: [],
    max_size,
    was_cut: false,
  }

  search.branch_from(Candidate.empty(equations, step_count))
  search
}

pub fn Search.is_finished(self) -> Bool { @branches.is_empty() }

pub fn Search.solutions(self) -> [List<Int>] { @known.solutions[@cycle_count..] }

// Tries the next candidate.
pub fn Search.advance(edit self) {
  var branch = @branches.pop() else return
  branch.candidate.add(branch.step, @overlaps, @equations)
  if @known.has_part_of(branch.candidate.counts, branch.step) { return }
  if branch.candidate.imbalance == 0 {
    @known.add(take branch.candidate.counts)
  } else {
    @branch_from(take branch.candidate)
  }
}

// Adds a branch for each helpful step. Each step is frozen in the branches above its own, so no
// combination is tried twice. Those branches are tried first, so every solution is found before the
// combinations that contain it, and none ever has to be taken back.
fn Search.branch_from(edit self, take candidate: Candidate) {
  var step = candidate.helpful_step(0) else return
  if @max_size is some(most) and candidate.size >= most {
    @was_cut = true
    return
  }

  while candidate.helpful_step(step + 1) is some(next) {
    @branches.push(Branch { candidate, step })
    candidate.is_frozen[step] = true
    step = next
  }

  @branches.push(Branch { candidate, step })
}
