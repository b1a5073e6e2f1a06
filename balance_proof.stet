// What happens when one solution is taken out of another, and when a table is turned into
// equations. Nothing here is compiled.
part of balance

proof fn after_taking_out(system: System, whole: [Int], times: Int, part: [Int], rest: [Int]) {
  require vectors.is_sum(whole, rest, times, part)
  claim every item in 0..system.wanted.size {
    system.net_amount(whole, item)
      == system.net_amount(rest, item) + times * system.net_amount(part, item)
  }

  prove every item in 0..system.wanted.size {
    system.net_amount(whole, item)
      == system.net_amount(rest, item) + times * system.net_amount(part, item)
  } by {
    vectors.dot_of_sum(whole, rest, times, part, system.steps.map(step => step.get(item) else 0))
  }
}

// Counts that leave something must run a step.
proof fn something_takes_a_step(system: System, counts: [Int]) {
  require system.leaves(counts, system.wanted), system.wanted != system.nothing()
  claim system.is_solution(counts, system.wanted)
}

// Taking a cycle out would leave a smaller solution.
proof fn holds_no_cycle(system: System, solution: [Int], cycle: [Int]) {
  require fits(solution), system.is_indivisible(solution, system.wanted)
  require system.is_solution(cycle, system.nothing()), system.wanted != system.nothing()
  claim not contains(solution, cycle)

  if contains(solution, cycle) {
    spec rest = difference(solution, cycle)
    after_taking_out(system, solution, 1, cycle, rest)
    prove system.leaves(rest, system.wanted)
  }
}

proof fn after_taking_out_cycle(
  system: System,
  whole: [Int],
  times: Int,
  cycle: [Int],
  rest: [Int],
) {
  require system.leaves(whole, system.wanted), system.leaves(cycle, system.nothing())
  require times >= 0, vectors.is_sum(whole, rest, times, cycle), every count in rest { count >= 0 }
  claim system.leaves(rest, system.wanted) and contains(whole, rest)

  after_taking_out(system, whole, times, cycle, rest)
}

// What's left contains a listed solution. Any more than that would be a cycle, and so contain a
// listed one, but those have all been taken out.
proof fn what_is_left_is_listed(basis: Basis, counts: [Int], rest: [Int]) {
  require fits(counts), basis.status.reaches(counts, basis.limits), contains(counts, rest)
  require basis.system.is_solution(rest, basis.system.wanted), not contains_any(rest, basis.cycles)
  claim basis.solutions.has(rest)

  prove every solution in basis.solutions {
    if contains(rest, solution) { solution == rest }
  } by {
    spec extra = difference(rest, solution)
    after_taking_out(basis.system, rest, 1, solution, extra)
    prove basis.system.leaves(extra, basis.system.nothing()) and contains(rest, extra)
    prove fits(extra) and basis.status.reaches(extra, basis.limits)
  }
}

proof fn modest_table_has_modest_equations(system: System, net: [Int], equations: [Equation]) {
  require equations.size == net.size == system.wanted.size
  require every item, equation in equations {
    equation.amounts == system.steps.map(step => step.get(item) else 0)
      and equation.wanted == net[item]
  }

  claim if system.has_modest_steps() and is_modest_net(net) {
    are_modest(equations, system.steps.size)
  }

  prove every at, step in system.steps {
    steering.overlap_of(equations, at, at) == step.sum(amount => amount * amount)
  }
}
