// Why a search with a max_size tries no more candidates than there are combinations of that size or
// less. Nothing here is compiled.
//
// Each branch stands for the combinations that lie ahead of it. Splitting a branch shares those
// out, and trying a candidate uses one of them up.
part of search

// How many combinations within max_size a candidate could grow into, counting itself, if its
// helpful steps before end were frozen.
spec fn Task.reach(self, candidate: Candidate, end: Int) -> Int {
  combination_count(free_count(candidate, end), (@max_size else 0) - candidate.size)
}

// How many of those add one of the branch's steps.
spec fn Task.work_in(self, branch: Branch) -> Int {
  @reach(branch.candidate, 0) - @reach(branch.candidate, branch.step + 1)
}

spec fn Task.work_in_all(self, branches: [Branch]) -> Int {
  branches.sum(branch => @work_in(branch))
}

// At most how many more candidates a search with a max_size will try.
pub spec fn Search.work_left(self) -> Int { @task.work_in_all(@branches) }

proof fn branch_has_work(task: Task, branch: Branch) {
  require task.allows(branch), task.max_size is not none
  claim task.work_in(branch) >= 1

  spec candidate = branch.candidate
  more_steps_make_more(
    free_count(candidate, branch.step),
    free_count(candidate, 0),
    (task.max_size else 0) - candidate.size,
  )
}

pub proof fn Search.has_work_until_finished(self) {
  require @is_sound(), @task.max_size is not none
  claim @work_left() >= @branches.size

  prove every branch in @branches { @task.work_in(branch) >= 1 } by {
    branch_has_work(@task, branch)
  }
}

proof fn splitting_shares_work(task: Task, top: Branch, left: Branch, taken: Branch) {
  require identical(left.candidate, top.candidate), left.step < top.step
  require every step in left.step + 1..top.step { not top.candidate.is_helpful(step) }
  require taken.step == top.step, taken.candidate.is_frozen_from(top.candidate, top.step)
  claim task.work_in(left) + task.work_in(taken) == task.work_in(top)

  spec steps = top.candidate.is_frozen.size
  same_if_none_helps(top.candidate, left.step + 1, top.step, steps)
  after_freezing(taken.candidate, top.candidate, top.step, steps)
}

proof fn growing_keeps_work(task: Task, branch: Branch, grown: Candidate) {
  require task.allows(branch), branch.candidate.is_first_helpful(branch.step)
  require grown.is_frozen == branch.candidate.is_frozen, grown.size == branch.candidate.size + 1
  claim if task.max_size is not none { task.reach(grown, 0) == task.work_in(branch) }

  spec steps = grown.is_frozen.size
  same_if_none_helps(branch.candidate, 0, branch.step, steps)
  one_less_after_helpful(branch.candidate, branch.step, steps)
}

pub proof fn Search.has_no_room_at_size_0(self) {
  require @is_sound(), @task.max_size == 0
  claim @work_left() == 0
}
