// Why the search finds every indivisible solution, and nothing else. Nothing here is compiled.
//
// Each solution either contains something known or lies ahead of a branch, so none is missed. And
// each branch adds steps that are frozen in those above it, so nothing that lies ahead of it is
// part of a solution that they lead to.
part of search

spec data State { task: Task, known: List<List<Int>>, branches: List<Branch>, was_cut: Bool }

spec fn Search.state(self) -> State {
  State { task: @task, known: @known.combinations, branches: @branches, was_cut: @was_cut }
}

pub spec fn Search.found(self) -> [List<Int>] { @state().found() }

spec fn Search.is_set_up(self) -> Bool {
  @overlaps.is_accurate(@task.equations, @task.step_count)
    and @cycle_count == @task.cycles.size
    and @max_size == @task.max_size
}

pub spec fn Search.is_sound(self) -> Bool {
  opaque
  @is_set_up() and @state().is_sound()
}

spec fn Branch.may_add(self, step: Int) -> Bool { step <= @step and @candidate.is_helpful(step) }

spec fn Branch.leads_to(self, counts: [Int]) -> Bool {
  @candidate.leads_to(counts)
    and any step in 0..counts.size { @may_add(step) and counts[step] > @candidate.counts[step] }
}

spec fn Branch.is_below(self, candidate: Candidate) -> Bool {
  contains(candidate.counts, @candidate.counts) and every step in 0..candidate.counts.size {
    if @may_add(step) {
      candidate.is_frozen.get(step) == true and candidate.counts[step] == @candidate.counts[step]
    }
  }
}

spec fn Task.is_solved_by(self, counts: [Int]) -> Bool {
  is_solution(@equations, @step_count, counts)
}

spec fn Task.has_room_after(self, candidate: Candidate) -> Bool {
  if @max_size is some(most) { candidate.size < most } else { true }
}

spec fn Task.allows(self, branch: Branch) -> Bool {
  branch.candidate.is_accurate(@equations, @step_count)
    and branch.candidate.is_helpful(branch.step)
    and (not @is_modest() or branch.candidate.has_room())
    and @has_room_after(branch.candidate)
}

spec fn State.found(self) -> [List<Int>] { @known[min(@task.cycles.size, @known.size)..] }

spec fn State.has_good_results(self) -> Bool {
  opaque
  have_steps(@task.equations, @task.step_count)
    and @known == @task.cycles + @found()
    and (every counts in @known { counts.size == @task.step_count })
    and (@task.max_size is not none or not @was_cut)
    and has_no_repeats(@found())
    and every counts in @found() {
      is_indivisible(@task.equations, @task.step_count, counts)
        and is_within(counts, @task.max_size)
    }
}

spec fn State.has_good_branches(self) -> Bool {
  opaque
  every at, branch in @branches {
    @task.allows(branch)
      and not contains_any(branch.candidate.counts, @known)
      and every below in 0..at { @branches[below].is_below(branch.candidate) }
  }
}

spec fn State.accounts_for(self, counts: [Int]) -> Bool {
  (@was_cut and not is_within(counts, @task.max_size))
    or contains_any(counts, @known)
    or any branch in @branches { branch.leads_to(counts) }
}

spec fn State.is_sound(self) -> Bool {
  opaque
  @has_good_results()
    and @has_good_branches()
    and every counts: List<Int> { not @task.is_solved_by(counts) or @accounts_for(counts) }
}

// The same, while a candidate is off the stack and has yet to be given its branches.
spec fn State.is_sound_with(self, candidate: Candidate) -> Bool {
  opaque
  @has_good_results()
    and @has_good_branches()
    and candidate.is_accurate(@task.equations, @task.step_count)
    and (not @task.is_modest() or candidate.has_room())
    and not @task.is_solved_by(candidate.counts)
    and not contains_any(candidate.counts, @known)
    and (every branch in @branches { branch.is_below(candidate) })
    and every counts: List<Int> {
      not @task.is_solved_by(counts) or @accounts_for(counts) or candidate.leads_to(counts)
    }
}

// Whether the candidate is what the top branch becomes when its only step is added.
spec fn State.grows_into(self, candidate: Candidate) -> Bool {
  @branches.last() is some(top)
    and top.candidate.is_first_helpful(top.step)
    and candidate.is_accurate(@task.equations, @task.step_count)
    and candidate.is_frozen == top.candidate.is_frozen
    and is_one_more(candidate.counts, top.candidate.counts, top.step)
}

spec fn State.popped(self) -> State {
  State { ..self, branches: @branches[..max(@branches.size - 1, 0)] }
}

spec fn State.pushed(self, branch: Branch) -> State {
  State { ..self, branches: @branches + [branch] }
}

pub proof fn Search.only_a_limit_cuts(self) {
  require @is_sound()
  claim if @was_cut { @task.max_size is not none }
}

pub proof fn Search.misses_nothing(self) {
  require @is_sound(), @is_finished(), @task.cycles.is_empty()
  claim every counts: List<Int> {
    if @task.is_solved_by(counts) and (not @was_cut or is_within(counts, @task.max_size)) {
      contains_any(counts, @found())
    }
  }
}

proof fn after_growing(state: State, grown: Candidate) {
  require state.is_sound(), state.grows_into(grown)

  spec top = state.branches[state.branches.size - 1]
  claim state.popped().has_good_results() and state.popped().has_good_branches()
  claim runs_a_step(grown.counts) and is_within(grown.counts, state.task.max_size)
  claim (grown.imbalance == 0) == state.task.is_solved_by(grown.counts)
  claim every branch in state.popped().branches {
    branch.is_below(grown) and not contains(branch.candidate.counts, grown.counts)
  }

  // So the index need only look at the known solutions that run the step this often.
  claim every known in state.known {
    if contains(grown.counts, known) { known[top.step] == grown.counts[top.step] > 0 }
  }

  claim every counts: List<Int> {
    not state.task.is_solved_by(counts)
      or state.popped().accounts_for(counts)
      or grown.leads_to(counts)
  }

  prove state.task.allows(top) and not contains_any(top.candidate.counts, state.known)
}

proof fn after_pruning(state: State, grown: Candidate, after: State) {
  require state.is_sound(), state.grows_into(grown), identical(after, state.popped())
  require contains_any(grown.counts, state.known)
  claim after.is_sound()
}

// A smaller solution would contain something known, or lie ahead of a branch further down.
proof fn new_solution_is_indivisible(state: State, grown: Candidate) {
  require state.is_sound(), state.grows_into(grown)
  require not contains_any(grown.counts, state.known), grown.imbalance == 0
  claim is_indivisible(state.task.equations, state.task.step_count, grown.counts)

  after_growing(state, grown)
}

proof fn after_recording(state: State, grown: Candidate, after: State) {
  require state.is_sound(), state.grows_into(grown)
  require identical(after, State { ..state.popped(), known: state.known + [grown.counts] })
  require not contains_any(grown.counts, state.known), grown.imbalance == 0
  claim after.is_sound()

  after_growing(state, grown)
  new_solution_is_indivisible(state, grown)
}

proof fn some_helpful_step_leads_on(state: State, candidate: Candidate, solution: [Int]) {
  require state.is_sound_with(candidate),
    state.task.is_solved_by(solution),
    candidate.leads_to(solution)
  claim any step in 0..solution.size {
    candidate.is_helpful(step) and solution[step] > candidate.counts[step]
  }

  if candidate.imbalance != 0 {
    some_missing_step_helps(state.task.equations, candidate.counts, solution)
  }
}

proof fn after_dead_end(state: State, candidate: Candidate) {
  require state.is_sound_with(candidate)
  require every step in 0..candidate.slopes.size { not candidate.is_helpful(step) }
  claim state.is_sound()

  prove every counts: List<Int> {
    if state.task.is_solved_by(counts) and candidate.leads_to(counts) { false }
  } by {
    some_helpful_step_leads_on(state, candidate, counts)
  }
}

// A solution that lies ahead of the top branch either adds one of its earlier steps, or adds none
// of them and so lies ahead of the part that's taken.
proof fn after_splitting(state: State, earlier: Size, taken: Branch, after: State) {
  require state.is_sound(), state.branches.size > 0

  spec top = state.branches[state.branches.size - 1]
  spec left = Branch { candidate: top.candidate, step: earlier }

  require earlier < top.step, top.candidate.is_helpful(earlier)
  require every step in earlier + 1..top.step { not top.candidate.is_helpful(step) }
  require taken.step == top.step, taken.candidate.is_frozen_from(top.candidate, top.step)
  require identical(after, state.popped().pushed(left).pushed(taken))

  claim after.is_sound()

  prove state.task.allows(top) and state.task.allows(left) and state.task.allows(taken)
  prove every branch in state.popped().branches { branch.is_below(taken.candidate) }
  prove after.has_good_results() and after.has_good_branches()
}

proof fn after_branching(state: State, branch: Branch, after: State) {
  require state.is_sound_with(branch.candidate), state.task.has_room_after(branch.candidate)
  require branch.candidate.is_helpful(branch.step)
  require every step in branch.step + 1..branch.candidate.slopes.size {
    not branch.candidate.is_helpful(step)
  }

  require identical(after, state.pushed(branch))
  claim after.is_sound()

  prove every counts: List<Int> {
    if state.task.is_solved_by(counts) and branch.candidate.leads_to(counts) {
      branch.leads_to(counts)
    }
  } by {
    some_helpful_step_leads_on(state, branch.candidate, counts)
  }
}
