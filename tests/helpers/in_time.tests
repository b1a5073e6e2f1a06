// Searches with no limits, which fail the test unless they give a complete list within 10 seconds.
import balance { Plan, System }
import tasks

pub fn plans_in_time(system: System, marked: [Int]) -> List<Plan> {
  list = tasks.isolated(limits: tasks.Limits { cpu: :total(10s) }, () => system.plan(marked))
  expect list.status == :complete
  list.plans
}

// It also expects the table to have no cycles.
pub fn solutions_in_time(system: System) -> List<List<Int>> {
  basis = tasks.isolated(limits: tasks.Limits { cpu: :total(10s) }, () => system.solve())
  expect basis.status == :complete and basis.cycles.is_empty()
  basis.solutions
}
