// Runs large tables through the built package, and compares the answers with published ones or with
// counts that were worked out another way.
import balance { Basis, Limits, Status, System }
import ../tests/helpers/tables { barter_ring, last_item, production_line }

data WrongAnswer {}

fn check(name: Str, system: System, solution_count: Int) {
  start = Clock.monotonic()
  basis = system.solve()
  found = basis.solutions
  Console.print("{name}: {found.size} solutions in {Clock.monotonic() - start}")
  if found.size != solution_count { fail WrongAnswer {} }
  for counts in found {
    if not system.balances(counts) { fail WrongAnswer {} }
  }

  check_breakdown(basis)
}

// Adds every cycle to the largest solution, millions of times, and takes that apart again.
fn check_breakdown(basis: Basis) {
  var counts = basis.solutions.last() else fail WrongAnswer {}
  for at, cycle in basis.cycles {
    for step, count in cycle { counts[step] += (5_000_000 + at) * count }
  }

  for piece in basis.break_down(counts) {
    for step, count in piece.counts { counts[step] -= piece.times * count }
  }

  if counts.any(count => count != 0) { fail WrongAnswer {} }
}

fn check_limits(name: Str, system: System, limits: Limits, status: Status, solution_count: Int) {
  basis = system.solve_partial(limits)
  Console.print("{name}: {basis.solutions.size} solutions, {basis.status}")
  if basis.status != status or basis.solutions.size != solution_count { fail WrongAnswer {} }
}

// A step for each cell, and an item for each row and each column, which has to add up to the total.
fn squares_with_total(side: Size, total: Int) -> System {
  steps = List.filled_by(side * side, cell => {
    List.filled_by(side, row => Int(cell / side == row))
      + List.filled_by(side, column => Int(cell % side == column))
  })

  System(steps, wanted: List.filled(2 * side, total))
}

// A step for each cell. Each item is how much more some line adds up to than the top row does.
fn magic_squares(side: Size) -> System {
  System(List.filled_by(side * side, cell => {
    (row, column) = (cell / side, cell % side)
    lines = List.filled_by(side, line => row == line)
      + List.filled_by(side, line => column == line)
      + [row == column, row + column == side - 1]
    lines.map(is_on_line => Int(is_on_line) - Int(row == 0))
  }))
}

fn count_ways_to_pay(amount: Size, coins: [Size]) -> Int {
  var ways = List.filled(amount + 1, 0)
  ways[0] = 1
  for coin in coins {
    for total in coin..=amount { ways[total] += ways[total - coin] }
  }

  ways[amount]
}

// The ways for two sums of numbers up to the largest to be equal, such as 1 + 1 + 3 = 5.
fn equal_sums(largest: Size) -> System {
  System(List.filled_by(2 * largest, step => {
    number = step / 2 + 1
    if step % 2 == 0 { [number] } else { [-number] }
  }))
}

// K4Fe(CN)6 + KMnO4 + H2SO4 -> KHSO4 + Fe2(SO4)3 + MnSO4 + HNO3 + CO2 + H2O, which takes 1,028
// molecules.
const ferrocyanide: List<List<Int>> = [
  // K, Fe, C, N, Mn, O, H, S
  [4, 1, 6, 6, 0, 0, 0, 0],
  [1, 0, 0, 0, 1, 4, 0, 0],
  [0, 0, 0, 0, 0, 4, 2, 1],
  [-1, 0, 0, 0, 0, -4, -1, -1],
  [0, -2, 0, 0, 0, -12, 0, -3],
  [0, 0, 0, 0, -1, -4, 0, -1],
  [0, 0, 0, -1, 0, -3, -1, 0],
  [0, 0, -1, 0, 0, -2, 0, 0],
  [0, 0, 0, 0, 0, -1, -2, 0],
]

fn main() {
  // Ahmed, De Loera and Hemmecke, "Polyhedral cones of magic cubes and squares", has this count.
  check("magic squares of side 4", magic_squares(4), 20)

  // Sturmfels, "Gröbner Bases and Convex Polytopes", counts 18,900 primitive partition identities.
  // Each can be written either way round, and each number also equals itself.
  check("equal sums of numbers up to 13", equal_sums(13), 2 * 18_900 + 13)

  change = System([[1], [5], [10], [25]], wanted: [500])
  check("change for 500 cents", change, count_ways_to_pay(500, [1, 5, 10, 25]))

  // MacMahon counted the squares of side 3 whose rows and columns add up to n. There are
  // C(n + 2, 4) + C(n + 3, 4) + C(n + 4, 4).
  check("squares of side 3 with totals of 6", squares_with_total(3, 6), 70 + 126 + 210)

  // With totals of 1, there's a square for each way to order the rows.
  orders = squares_with_total(5, 1)
  check("squares of side 5 with totals of 1", orders, 5 * 4 * 3 * 2)
  check_limits("those of size 5", orders, Limits { max_size: 5 }, :reached_max_size, 5 * 4 * 3 * 2)
  check_limits("those of size 4", orders, Limits { max_size: 4 }, :reached_max_size, 0)

  endless = System([[1, 1], [-1 << 40, -1 << 40]])
  limits = Limits { max_candidates: 1_000_000 }
  check_limits("a solution of a trillion steps", endless, limits, :reached_max_candidates, 0)

  // Its cycles alone take far more than the limit, which promises the solutions of up to size 2.
  // There's one for 7 itself, three for two numbers that add up to it, and 33 for two that differ
  // by it.
  sums = System(equal_sums(40).steps, wanted: [7]).solve_partial(limits)
  small_count = sums.solutions.count(counts => counts.sum() <= 2)
  Console.print("ways to make 7 from two numbers up to 40: {small_count}, {sums.status}")
  if sums.status != :reached_max_candidates or small_count != 1 + 3 + 33 { fail WrongAnswer {} }

  check("oxidizing ferrocyanide", System(ferrocyanide), 1)
  check("a ring of 300 traders", System(barter_ring(300)), 1)
  check("a line of 30 steps", System(production_line(30), last_item(30, 1000)), 1)
  check("a line of 1,000 steps", System(production_line(1000), last_item(1000, 1_000_000_000)), 1)
  check("one buyer and 1,000 sellers", System([[-1]] + List.filled(1000, [1])), 1000)
  check("a solution of 20 million steps", System([[10_000_001], [-10_000_000]]), 1)
}
