import ./tests/helpers/tables { barter_ring }

// Hydrogen and oxygen go in, and water comes out. The items are H and O.
const water: List<List<Int>> = [[2, 0], [0, 2], [-2, -1]]

test "counts balance only if every item cancels out" {
  system = System(water)
  expect system.balances([2, 1, 2]) and system.balances([0, 0, 0])
  expect not system.balances([1, 1, 1])
}

test "counts balance only if they leave what's wanted" {
  system = System(water, wanted: [0, 1])
  expect system.balances([1, 1, 1]) and not system.balances([2, 1, 2])
}

test "negative, missing and extra counts don't balance" {
  expect not System(water).balances(each<List<Int>>([-2, -1, -2], [2, 1], [2, 1, 2, 0]))
}

test "a table whose lists differ in size is refused" {
  expect System([[1, 2], [3, 4], [5]]) fails :uneven_step(2)
  expect System(water, wanted: [1]) fails :uneven_wanted
}

test "a net amount doesn't wrap around to zero" {
  expect not System([[1 << 32]]).balances([1 << 32])

  least = Int.min_value()
  most = Int.max_value()
  expect System([[least], [least], [least]]).balances([most, most, most]) fails TooLarge {}
}

test "a reaction is balanced with the smallest whole numbers" {
  expect System(water).solve().cycles == [[2, 1, 2]]

  // C8H18 + O2 -> CO2 + H2O, where the items are C, H and O.
  octane = System([[8, 18, 0], [0, 0, 2], [-1, 0, -2], [0, -2, -1]])
  expect octane.solve().cycles == [[2, 25, 16, 18]]
}

test "the example in Contejean and Devie's paper has the paper's two cycles" {
  expect System([[-1, -1], [1, 3], [2, -2], [-3, -1]]).solve().cycles
    == [[0, 1, 1, 1], [4, 2, 1, 0]]
}

test "a solution that's the average of two others is still indivisible" {
  expect System([[1], [1], [-2]]).solve().cycles == [[0, 2, 1], [1, 1, 1], [2, 0, 1]]
}

test "steps that can't cancel out have no solution" {
  expect System([[1, -1], [-1, 2]]).solve().cycles.is_empty()
  expect System([]).solve().cycles.is_empty()
}

test "a step that does nothing is a solution by itself" {
  expect System([[1], [0], [-1]]).solve().cycles == [[0, 1, 0], [1, 0, 1]]
  expect System([[], []]).solve().cycles == [[0, 1], [1, 0]]
}

test "amounts whose squares need more than 64 bits are solved exactly" {
  expect System([[3 << 60], [-2 << 60]]).solve().cycles == [[2, 3]]
  expect System([[1 << 60], [(1 << 60) + 1]], wanted: [(5 << 60) + 3]).solve().solutions == [[2, 3]]
}

test "the largest amounts are solved if a common factor makes them small" {
  (least, most) = (Int.min_value(), Int.max_value())
  expect System([[most, most, most], [-most, -most, -most]]).solve().cycles == [[1, 1]]
  expect System([[least, least, least]], wanted: [least, least, least]).solve().solutions == [[1]]
  expect System([[least], [3 << 61]]).solve().cycles == [[3, 4]]
}

test "amounts whose squares add up to more than 128 bits are refused" {
  most = Int.max_value()
  expect System([[most, most, most], [1 - most, 1 - most, 1 - most]]).solve() fails TooLarge {}
}

test "a search whose imbalance outgrows 128 bits partway is refused" {
  most = Int.max_value()
  steps: List<List<Int>> = [[1, 0, 1 << 62], [0, -1, 1]]
  expect System(steps + [steps[1]], wanted: [most, most, 0]).solve() fails TooLarge {}

  // With no choice of steps, there's no search, and so no imbalance.
  expect System(steps, wanted: [most, most, 0]).solve().solutions.is_empty()
}

test "every way to make a wanted amount is found" {
  basis = System([[3], [5], [7]], wanted: [15]).solve()
  expect basis.solutions == [[0, 3, 0], [1, 1, 1], [5, 0, 0]]
  expect basis.cycles.is_empty()
}

test "a solution for a wanted result leaves out any cycle, though a cycle may contain it" {
  basis = System([[1], [-1]], wanted: [1]).solve()
  expect basis.solutions == [[1, 0]] and basis.cycles == [[1, 1]]
}

test "a wanted result that's out of reach has no solution" {
  expect System([[2], [-2]], wanted: [1]).solve().solutions.is_empty()
  expect System([[1]], wanted: [-1]).solve().solutions.is_empty()
  expect System([[1, 0], [-1, 0]], wanted: [0, 1]).solve().solutions.is_empty()
  expect System([], wanted: [1]).solve().solutions.is_empty()
}

test "wanting none of each item is the same as wanting nothing" {
  expect System(water, wanted: [0, 0]).solve().solutions == [[2, 1, 2]]
  expect System(water).solve().solutions == [[2, 1, 2]]
}

test "a limit on size leaves out just the larger solutions" {
  basis = System([[1], [-1], [-5]]).solve_partial(Limits { max_size: 5 })
  expect basis.solutions == [[1, 1, 0]] and basis.status == :reached_max_size
}

test "a limit on candidates stops a search that would take years" {
  basis = System([[1], [-1 << 60]]).solve_partial(Limits { max_candidates: 1000 })
  expect basis.solutions.is_empty() and basis.status == :reached_max_candidates
}

test "a search that needs exactly its limits is complete" {
  system = System([[1], [4]], wanted: [3])

  // Two candidates show that there's no cycle, and six more reach the solution, since each step is
  // tried three times. The scout has the seven in between.
  expect system.solve_partial(Limits { max_size: 3, max_candidates: 15 }).status == :complete
  expect system.solve_partial(Limits { max_size: 2 }).status == :reached_max_size
  expect system.solve_partial(Limits { max_candidates: 14 }).status == :reached_max_candidates
}

test "a table that leaves no choice needs limits that allow each run of its solution" {
  system = System([[1, 0], [-1, 1]], wanted: [0, 3])
  enough = system.solve_partial(Limits { max_size: 6, max_candidates: 6 })
  expect enough.solutions == [[3, 3]] and enough.status == :complete

  too_small = system.solve_partial(Limits { max_size: 5 })
  expect too_small.solutions.is_empty() and too_small.status == :reached_max_size

  too_few = system.solve_partial(Limits { max_candidates: 5 })
  expect too_few.solutions.is_empty() and too_few.status == :reached_max_candidates
}

test "max_candidates is shared by the two searches that a table of several items gets" {
  // They take turns. The first one's second shows that there's no cycle, and then its third is the
  // solution. The scout has the seven turns in between, and would need eight.
  system = System([[4, 8], [1, 2]], wanted: [3, 6])
  expect system.solve_partial(Limits { max_candidates: 15 }).solutions == [[0, 3]]
  expect system.solve_partial(Limits { max_candidates: 14 }).solutions.is_empty()
}

test "a list that has every solution isn't complete while a candidate remains" {
  system = System([[1], [1]])
  basis = system.solve_partial(Limits { max_candidates: 1 })
  expect basis.solutions == system.solve().solutions and basis.status == :reached_max_candidates
}

test "a cycle that takes all the candidates doesn't hide a solution of one step" {
  basis = System([[1], [-10_000_000]], wanted: [1])
    .solve_partial(Limits { max_candidates: each(12, 1_000_000) })
  expect basis.solutions == [[1, 0]] and basis.cycles.is_empty()
  expect basis.status == :reached_max_candidates
  expect basis.break_down([1, 0]) == [Piece { counts: [1, 0], times: 1 }]
}

test "a limit on candidates lists the small solutions whatever the order of the steps" {
  order = [each(0..4), each(0..4), each(0..4), each(0..4)]
  if Set.of(order).size < 4 { return }

  steps: List<List<Int>> = [[2], [-3], [1], [-10_000_000]]
  solutions: List<List<Int>> = [[0, 0, 1, 0], [2, 1, 0, 0]]
  basis = System(order.map(step => steps[step]), wanted: [1])
    .solve_partial(Limits { max_candidates: 420 })
  expect basis.solutions == solutions.map(counts => order.map(step => counts[step]))
  expect basis.status == :reached_max_candidates
}

test "a market with many cycles doesn't hide a deal of two trades" {
  trades: List<List<Int>> = [
    [-4, 4, 0, 0],
    [0, -1, 0, 2],
    [0, -4, 4, 0],
    [0, -1, 0, 3],
    [0, 1, -4, 0],
    [-4, 0, 0, 3],
    [3, 0, -1, 0],
    [1, 0, 0, -4],
  ]

  basis = System(trades, wanted: [0, -5, 4, 2]).solve_partial(Limits { max_candidates: 360 })
  expect basis.solutions.first() == [0, 1, 1, 0, 0, 0, 0, 0]
  expect basis.status == :reached_max_candidates
}

test "a solution that holds a cycle isn't listed, though the cycle may not be known" {
  basis =
    System([[1], [-1], [-10_000_000]], wanted: [2]).solve_partial(Limits { max_candidates: 1000 })
  expect basis.solutions == [[2, 0, 0]] and basis.status == :reached_max_candidates
}

test "a wanted result with no small solution still stops at the limit" {
  basis = System([[2], [-10_000_000]], wanted: [1]).solve_partial(Limits { max_candidates: 1000 })
  expect basis.solutions.is_empty() and basis.cycles.is_empty()
  expect basis.status == :reached_max_candidates
}

test "a search that takes 27 candidates with no limit is complete within a limit of 54" {
  basis = System([[3], [5], [-2]], wanted: [4]).solve_partial(Limits { max_candidates: 54 })
  expect basis.status == :complete
  expect basis.solutions == [[2, 0, 1], [1, 1, 2], [0, 2, 3]]
  expect basis.cycles == [[2, 0, 3], [1, 1, 4], [0, 2, 5]]
}

type Amount = Int where -3 <= it <= 3
type Steps = List<[Amount; 2]> where it.size <= 5
type SizeLimit = Int where 0 <= it <= 12

test "a limit of twice the candidates that a search takes without one changes nothing" (
  drawn: Steps,
  wanted: [Amount; 2],
  size: SizeLimit?,
) {
  system = System(drawn.map(step => [step[0], step[1]]), wanted: [wanted[0], wanted[1]])
  limits = Limits { max_size: size.map(n => Size(n)) }
  var progress = Progress { limits }
  cycles = system.sorted_solutions_for([0, 0], [], edit progress)
  var enough = progress.tried
  if system.wanted != [0, 0] {
    _ = system.sorted_solutions_for(system.wanted, cycles, edit progress)
    enough = 2 * progress.tried
  }

  free = system.solve_partial(limits)
  limited = system.solve_partial(Limits { ..limits, max_candidates: Size(enough) })
  expect limited.status == free.status
  expect limited.solutions == free.solutions and limited.cycles == free.cycles
}

test "a solution breaks into indivisible pieces" {
  basis = System([[1], [1], [-2]]).solve()
  expect basis.break_down([1, 7, 4])
    == [Piece { counts: [0, 2, 1], times: 3 }, Piece { counts: [1, 1, 1], times: 1 }]
  expect basis.break_down([0, 0, 0]).is_empty()
}

test "a wanted result breaks into one solution and some cycles" {
  basis = System([[1], [-1]], wanted: [2]).solve()
  expect basis.break_down([7, 5])
    == [Piece { counts: [2, 0], times: 1 }, Piece { counts: [1, 1], times: 5 }]
}

test "the largest counts break down at once" {
  most = Int.max_value()
  expect System([[1], [-1]]).solve().break_down([most, most])
    == [Piece { counts: [1, 1], times: most }]
}

test "only a solution can be broken down" {
  counts = each<List<Int>>([1, 1, 1], [-2, -1, -2], [2, 1], [2, 1, 2, 0])
  expect System(water).solve().break_down(counts) fails BreakdownError.not_a_solution
  expect System(water, wanted: [0, 1])
    .solve()
    .break_down([0, 0, 0]) fails BreakdownError.not_a_solution
}

test "a partial list breaks down what it has the pieces for, and refuses the rest" {
  basis = System([[1], [-1], [-5]]).solve_partial(Limits { max_size: 5 })
  expect basis.break_down([9, 9, 0]) == [Piece { counts: [1, 1, 0], times: 9 }]
  expect basis.break_down([6, 1, 1]) fails BreakdownError.missing_piece
}

test "a partial list may refuse a sum of its own pieces, and gives a true reason" {
  system = System([[4], [-2], [2], [-3]])
  partial = system.solve_partial(Limits { max_size: 5 })
  expect partial.solutions.has([1, 0, 1, 2]) and partial.solutions.has([2, 1, 0, 2])
  expect partial.break_down([3, 1, 1, 4]) fails BreakdownError.missing_piece
  expect "{BreakdownError.missing_piece}"
    == "no breakdown was found in this partial list, but a complete list would give one"

  expect system.solve().break_down([3, 1, 1, 4])
    == [Piece { counts: [0, 1, 1, 0], times: 1 }, Piece { counts: [3, 0, 0, 4], times: 1 }]
}

test "equations that are nearly alike don't slow the search" {
  // C6H12O6 + KMnO4 + H2SO4 -> CO2 + K2SO4 + MnSO4 + H2O, where the items are C, H, O, K, Mn and S.
  // Steering by these equations as they stand takes over 10 million candidates.
  glucose = System([
    [6, 12, 6, 0, 0, 0],
    [0, 0, 4, 1, 1, 0],
    [0, 2, 4, 0, 0, 1],
    [-1, 0, -2, 0, 0, 0],
    [0, 0, -4, -2, 0, -1],
    [0, 0, -4, 0, -1, -1],
    [0, -2, -1, 0, 0, 0],
  ])

  basis = glucose.solve_partial(Limits { max_candidates: 20_000 })
  expect basis.status == :complete and basis.solutions == [[5, 24, 36, 30, 12, 24, 66]]
}

test "an item that's counted in much smaller units doesn't slow the search" {
  unit = each(1, 1000, 1_000_000_000, 10_000_000_000_000, 100_000_000_000_000_000)
  system = System([[20 * unit, 1], [-30 * unit, 2], [5 * unit, -3], [-14 * unit, 1], [unit, -1]])
  expect system.solve_partial(Limits { max_candidates: 20_000 }).status == :complete
}

test "equations that floats can't tell apart both have to hold" {
  large = each(1 << 20, 1 << 31, 1 << 40, 1 << 60)
  basis = System([[large, large], [-large, -large], [-large, 1 - large]])
    .solve_partial(Limits { max_size: 12 })
  expect basis.solutions == [[1, 1, 0]]
}

test "a long barter ring takes only a few candidates for each pair of traders" {
  traders = 40
  ring = System(barter_ring(traders))
  basis = ring.solve_partial(Limits { max_candidates: 4 * traders * traders })
  expect basis.status == :complete and basis.solutions == [List.filled(traders, 1)]
}

test "the errors for a table's shape, a breakdown and large numbers say what was wrong" {
  expect "{ShapeError.uneven_step(2)}" == "step 2 doesn't list as many items as step 0"
  expect "{ShapeError.uneven_wanted}".contains("wanted result")
  expect "{BreakdownError.not_a_solution}".contains("balanced")
  expect "{TooLarge {}}" == "the numbers are too large to work with"
}
