// Tries every step of tables that are long enough to fill the search's caches, within a limit on
// memory. Keeping a number for each pair of steps, or of items, would take a gigabyte or more.
import balance { Limits, System }
import random
import tasks

data WrongAnswer {}

fn check(step_count: Int, item_count: Int, megabytes: Size, max_candidates: Size? = none) {
  var rng = random.new(1)
  steps = List.filled_by(step_count, _ => {
    List.filled_by(item_count, _ => rng.between(-1_000_000_000, 1_000_000_000))
  })

  system = System(steps, wanted: steps[0])
  basis = tasks.isolated(limits: tasks.Limits { memory: megabytes << 20 }, () => {
    system.solve_partial(Limits { max_size: 1, max_candidates })
  })

  Console.print("{step_count} steps of {item_count} items: {basis.solutions.size} solutions")
  if basis.solutions != [[1] + List.filled(step_count - 1, 0)] { fail WrongAnswer {} }
}

fn main() {
  check(step_count: 3, item_count: 100_000, megabytes: 64)
  check(step_count: 100, item_count: 2000, megabytes: 64)
  check(step_count: 6000, item_count: 2, megabytes: 640)
  check(step_count: 8000, item_count: 1, megabytes: 320)

  // A limit on candidates adds the scout, which has a cache of its own.
  check(step_count: 3, item_count: 100_000, megabytes: 64, max_candidates: 1_000_000)
  check(step_count: 6000, item_count: 2, megabytes: 896, max_candidates: 1_000_000)
}
