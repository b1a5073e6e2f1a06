// Searches that fail the test if they take more than 10 seconds.
import balance { Basis, Limits, Plan, PlanList, System }
import tasks

const ten_seconds = tasks.Limits { cpu: :total(10s) }

// The test also fails if the list isn't complete.
pub fn plans_in_time(system: System, marked: [Int]) -> List<Plan> {
  list = tasks.isolated(limits: ten_seconds, () => system.plan(marked))
  expect list.status == :complete
  list.plans
}

// The test also fails if the list isn't complete, or has cycles.
pub fn solutions_in_time(system: System) -> List<List<Int>> {
  basis = tasks.isolated(limits: ten_seconds, () => system.solve())
  expect basis.status == :complete and basis.cycles.is_empty()
  basis.solutions
}

pub fn plan_partial_in_time(system: System, marked: [Int], limits: Limits) -> PlanList {
  tasks.isolated(limits: ten_seconds, () => system.plan_partial(marked, limits))
}

pub fn solve_partial_in_time(system: System, limits: Limits) -> Basis {
  tasks.isolated(limits: ten_seconds, () => system.solve_partial(limits))
}
