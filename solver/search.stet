// The search of Contejean and Devie (1994), in its depth-first form. The only candidates that it
// holds are on the way to the one that it's trying, and there's at most one for each step. That
// it ends isn't proved here, though their paper proves it. A candidate takes longer as more
// solutions are found, since it's compared with them.

part search_proof, search_work_proof

import ../common/combinations { combination_count, more_steps_make_more }
import ../common/equations { Equation, have_steps }
import ../common/known { Known }
import ../common/limits { is_within }
import ../common/vectors { contains, contains_any, has_no_repeats, is_one_more, runs_a_step }
import ./candidate { Candidate }
import ./free_steps { after_freezing, free_count, one_less_after_helpful, same_if_none_helps }
import ./headroom { are_modest }
import ./overlaps { Overlaps }
import ./solutions { is_indivisible, is_solution }
import ./steering { some_missing_step_helps }

// A candidate that's waiting to be grown by a step, and then by each helpful step before that one.
type Branch { candidate: Candidate, step: Size }

// What a search was asked for, which only the proofs need.
pub spec data Task {
  equations: List<Equation>,
  step_count: Int,
  cycles: List<List<Int>>,
  max_size: Int?,
}

pub spec fn Task.is_modest(self) -> Bool { are_modest(@equations, @step_count) }

pub type Search {
  pub readonly task: ProofOnly<Task>,
  overlaps: Overlaps,
  // The cycles that the search was given, and then the solutions that it has found.
  known: Known,
  cycle_count: Size,
  branches: List<Branch>,
  max_size: Size?,
  // Whether a candidate was dropped only because it would have grown past max_size.
  pub readonly was_cut: Bool,
}

// Starts a search for the indivisible solutions, other than the one that runs no step.
//
// If the equations want something left over, cycles has to be the indivisible combinations that
// leave nothing. The search could otherwise go round one of them forever.
pub fn Search.new(
  equations: [Equation],
  step_count: Size,
  cycles: [List<Int>],
  max_size: Size?,
) -> Search {
  proved require have_steps(equations, step_count)
  proved require every cycle in cycles { cycle.size == step_count and runs_a_step(cycle) }
  claim if succeeds { result.is_sound() }
  claim if succeeds {
    identical(result.task, Task { equations, step_count, cycles, max_size })
  }

  claim if are_modest(equations, step_count) { succeeds }

  var known = Known()
  for at, cycle in cycles {
    invariant known.combinations == cycles[..at]

    known.add(cycle)
  }

  var search = Search {
    task: proof_only(Task { equations, step_count, cycles, max_size }),
    overlaps: Overlaps(equations, step_count),
    known,
    cycle_count: cycles.size,
    branches: [],
    max_size,
    was_cut: false,
  }

  search.branch_from(Candidate.empty(equations, step_count))
  search
}

pub fn Search.is_finished(self) -> Bool { @branches.is_empty() }

pub fn Search.solutions(self) -> [List<Int>] {
  proved require @is_sound()
  claim result == @found()
  claim every counts in result {
    is_indivisible(@task.equations, @task.step_count, counts) and is_within(counts, @task.max_size)
  }

  claim has_no_repeats(result)
  claim if @is_finished() {
    every counts: List<Int> {
      if is_solution(@task.equations, @task.step_count, counts)
          and (not @was_cut or is_within(counts, @task.max_size)) {
        contains_any(counts, @task.cycles) or contains_any(counts, result)
      }
    }
  }

  @known.combinations[@cycle_count..]
}

// Tries the next candidate.
pub fn Search.advance(edit self) {
  proved require @is_sound()
  claim if succeeds { @is_sound() and identical(@task, old @task) }
  claim if (old @task).is_modest() { succeeds }
  claim Candidate.add.calls.size == if (old self).is_finished() { 0 } else { 1 }
  claim if succeeds { (old self).found().is_prefix_of(@found()) }
  claim if succeeds and @task.max_size is not none and not (old self).is_finished() {
    @work_left() < (old self).work_left()
  }

  if @is_finished() { return }
  var branch = @take_branch()
  spec taken = branch
  spec before = @state().pushed(branch)
  branch.candidate.add(branch.step, edit @overlaps, proof_only(@task.equations))
  proof after_growing(before, branch.candidate)
  proof growing_keeps_work(@task, taken, branch.candidate)
  if @known.has_part_of(branch.candidate.counts, branch.step) {
    proof after_pruning(before, branch.candidate, @state())
    return
  }

  if branch.candidate.imbalance == 0 {
    spec solution = branch.candidate
    @known.add(take branch.candidate.counts)
    proof after_recording(before, solution, @state())
  } else {
    @branch_from(take branch.candidate)
  }
}

// Starts a finished search again from the combination that runs no step, with a larger max_size. It
// keeps what it has found, so it only adds solutions that were too large before.
pub fn Search.deepen(edit self, start: Candidate, max_size: Size) {
  proved require @is_sound() and @is_finished() and @task.cycles.is_empty()
  proved require @task.max_size is some(most) and most < max_size
  proved require start.is_start(@task.equations, @task.step_count)
  claim @is_sound() and identical(@task, Task { ..old @task, max_size })
  claim @found() == (old self).found()
  claim @work_left() < combination_count(@task.step_count, max_size)

  proof more_steps_make_more(free_count(start, 0), @task.step_count, max_size)
  @task = proof_only(Task { ..@task, max_size })
  @max_size = max_size
  @was_cut = false
  @branch_from(start)
}

// Takes the top branch's step off the stack, and leaves its earlier helpful steps there. Those are
// frozen in the branch that's returned, so no combination is tried twice. It's tried before them,
// so every solution is found before the combinations that contain it, and none has to be taken
// back.
fn Search.take_branch(edit self) -> Branch {
  proved require @is_sound() and not @branches.is_empty()
  claim @is_set_up() and identical(@task, old @task)
  claim @state().pushed(result).is_sound() and result.candidate.is_first_helpful(result.step)
  claim @work_left() + @task.work_in(result) == (old self).work_left()

  spec before = @state()
  var branch = @branches.pop() else never
  if branch.candidate.helpful_step_before(branch.step) is some(earlier) {
    @branches.push(Branch { candidate: branch.candidate, step: earlier })
    branch.candidate.freeze_helpful_steps_before(branch.step)
    proof after_splitting(before, earlier, branch, @state().pushed(branch))
    proof splitting_shares_work(
      @task,
      before.branches[before.branches.size - 1],
      @branches[@branches.size - 1],
      branch,
    )
  }

  branch
}

// Puts a candidate on the stack, unless no step helps it or it's already as large as allowed.
fn Search.branch_from(edit self, take candidate: Candidate) {
  proved require @is_set_up() and @state().is_sound_with(candidate)
  claim @is_sound() and identical(@task, old @task)
  claim @work_left() < (old self).work_left() + @task.reach(old candidate, 0)

  step = candidate.helpful_step_before(candidate.counts.size) else {
    proof after_dead_end(@state(), candidate)
    return
  }

  if @max_size is some(most) and candidate.size >= most {
    @was_cut = true
    return
  }

  spec before = @state()
  spec branch = Branch { candidate, step }
  @branches.push(Branch { candidate, step })
  proof after_branching(before, branch, @state())
}
