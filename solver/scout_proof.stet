// Why a scout soon finds each small solution. Nothing here is compiled.
//
// It has all that are smaller than this round's size, and each round takes fewer candidates than
// there are combinations of its size or less.
part of scout

// What the scout was asked for, over all its rounds.
pub spec fn Scout.task(self) -> Task { Task { ..@search.task, max_size: @max_depth } }

pub spec fn Scout.is_sound(self) -> Bool {
  opaque
  @is_set_up() and not @is_between_rounds()
}

spec fn Scout.is_between_rounds(self) -> Bool {
  @search.is_finished() and @search.was_cut and @depth < @max_depth
}

spec fn Scout.is_set_up(self) -> Bool {
  @search.is_sound()
    and @search.task.cycles.is_empty()
    and @search.task.max_size == @depth
    and @depth <= @max_depth
    and @start.is_start(@search.task.equations, @search.task.step_count)
    and every counts: List<Int> {
      not (@is_solved_by(counts) and counts.sum() < @depth) or contains_any(counts, @found())
    }
}

spec fn Scout.is_solved_by(self, counts: [Int]) -> Bool {
  is_solution(@search.task.equations, @search.task.step_count, counts)
}

// At most how many candidates the rounds up to this size take between them.
pub spec fn turns_for(step_count: Int, size: Int) -> Int {
  size * combination_count(step_count, size)
}

proof fn more_rounds_take_more(step_count: Int, smaller: Int, larger: Int) {
  require 0 <= smaller <= larger
  claim turns_for(step_count, smaller) + (larger - smaller) * combination_count(step_count, larger)
    <= turns_for(step_count, larger)
}

// At most how many candidates the scout has tried, going by how far it has got.
pub spec fn Scout.most_tried(self) -> Int {
  opaque
  turns_for(@search.task.step_count, @depth) - @search.work_left()
}

pub spec fn Scout.has_had(self, turns: Int) -> Bool { @is_finished() or turns <= @most_tried() }

// A scout that has had enough turns for a solution's size has found it, or a part of it.
pub proof fn Scout.finds_small_solutions(self, turns: Int, counts: [Int]) {
  require @is_sound(), @has_had(turns)
  require is_solution(@task().equations, @task().step_count, counts),
    is_within(counts, @task().max_size)
  require turns_for(@task().step_count, counts.sum()) <= turns
  claim contains_any(counts, @found())

  @search.has_work_until_finished()
  if not @is_finished() and @depth <= counts.sum() {
    more_rounds_take_more(@task().step_count, @depth, counts.sum())
  }
}

pub spec fn Scout.found(self) -> [List<Int>] { @search.found() }

pub spec fn Scout.is_for(self, equations: [Equation], step_count: Int) -> Bool {
  @task().step_count == step_count and are_equivalent(@task().equations, equations, step_count)
}
