// Balances a reaction, works out some barter, and plans an order that leaves something over.
import balance { Limits, System }

// Writes counts as "2 H2 + 1 O2", leaving out the steps that aren't run.
fn describe(names: [Str], counts: [Int]) -> Text {
  var terms = List<Text>()
  for step, count in counts {
    if count > 0 { terms.push("{count} {names[step]}") }
  }

  terms.join(" + ")
}

// What goes into a reaction supplies atoms, and what comes out of it uses them up.
fn burn_octane() {
  reaction = System([
    // C, H, O
    [8, 18, 0],   // C8H18
    [0, 0, 2],    // O2
    [-1, 0, -2],  // CO2
    [0, -2, -1],  // H2O
  ])

  Console.print("Burning octane:")
  for counts in reaction.solve().solutions {
    Console.print(
      "  {describe(["C8H18", "O2"], counts[..2])} -> {describe(["CO2", "H2O"], counts[2..])}"
    )
  }
}

fn barter() {
  names = ["buy-wool", "buy-cloth", "sell-wool", "sell-cloth"]
  trades: List<List<Int>> = [
    // grain, wool, cloth
    [-2, 1, 0],
    [0, -3, 1],
    [1, -1, 0],
    [8, 0, -1],
  ]

  // A limit keeps a table that's harder than it looks from running for hours.
  basis = System(trades, wanted: [4, 0, 0]).solve_partial(Limits { max_candidates: 1_000_000 })
  if basis.status != :complete {
    Console.print("The search stopped early, so there may be more.")
  }

  Console.print("Ways to gain 4 grain:")
  for counts in basis.solutions { Console.print("  {describe(names, counts)}") }

  Console.print("Ways to end up where you began:")
  for counts in basis.cycles { Console.print("  {describe(names, counts)}") }

  plan = [21, 5, 6, 5]
  Console.print("{describe(names, plan)} is:")
  for piece in basis.break_down(plan) {
    Console.print("  {piece.times} x ({describe(names, piece.counts)})")
  }
}

// Cable comes in pairs and a circuit takes three, so one circuit can't be made exactly.
fn make_a_circuit() {
  items = ["iron", "copper", "cable", "circuit"]
  names = ["mine-iron", "mine-copper", "draw-cable", "assemble"]
  factory = System([[1, 0, 0, 0], [0, 1, 0, 0], [0, -1, 2, 0], [-1, 0, -3, 1]], [0, 0, 0, 1])

  list = factory.plan(marked: [2, 3])
  Console.print("Ways to make a circuit:")
  for plan in list.plans {
    Console.print("  {describe(names, plan.counts)}, leaving {describe(items, plan.leftovers)}")
  }

  mine = [2, 3, 3, 2]
  Console.print("{describe(names, mine)} can drop:")
  Console.print("  {describe(names, list.trim(mine).dropped)}")
}

fn main() {
  burn_octane()
  barter()
  make_a_circuit()
}
