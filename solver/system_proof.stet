// What happens when one solution is taken out of another. Nothing here is compiled.
part of balance

proof fn after_taking_out(system: System, whole: [Int], times: Int, part: [Int], rest: [Int]) {
  require vectors.is_sum(whole, rest, times, part)
  claim every item in 0..system.wanted.size {
    system.net_amount(whole, item)
      == system.net_amount(rest, item) + times * system.net_amount(part, item)
  }

  prove every item in 0..system.wanted.size {
    system.net_amount(whole, item)
      == system.net_amount(rest, item) + times * system.net_amount(part, item)
  } by {
    vectors.dot_of_sum(whole, rest, times, part, system.steps.map(step => step.get(item) else 0))
  }
}

// Counts that leave something must run a step.
proof fn something_takes_a_step(system: System, counts: [Int]) {
  require system.leaves(counts, system.wanted), system.wanted != system.nothing()
  claim system.is_solution(counts, system.wanted)

  if every count in counts { count == 0 } {
    prove every item in 0..system.wanted.size { system.wanted[item] == 0 } by {
      vectors.dot_with_zeros(system.steps.map(step => step.get(item) else 0), counts)
    }
  }
}

// Taking a cycle out would leave a smaller solution.
proof fn holds_no_cycle(system: System, solution: [Int], cycle: [Int]) {
  require fits(solution), system.is_indivisible(solution, system.wanted)
  require system.is_solution(cycle, system.nothing()), system.wanted != system.nothing()
  claim not contains(solution, cycle)

  if contains(solution, cycle) {
    spec rest = difference(solution, cycle)
    after_taking_out(system, solution, 1, cycle, rest)
    prove system.leaves(rest, system.wanted)
    something_takes_a_step(system, rest)
    prove fits(rest) and contains(solution, rest) and rest != solution
  }
}
