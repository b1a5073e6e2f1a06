// Runs large searches for plans through the built package, within limits on time and memory.
import balance { Limits, PlanList, System, TooLarge }
import random
import tasks
import ../tests/helpers/tables {
  barter_ring, circuits, last_item, plastic, positions, production_line, recycled_circuits,
  refinery, suppliers,
}

data WrongAnswer {}

fn check(name: Str, system: System, marked: [Int], plan_count: Int, time_limit: Duration = 60s) {
  start = Clock.monotonic()
  list = system.plan(marked)
  time = Clock.monotonic() - start
  Console.print("{name}: {list.plans.size} plans in {time}")
  if list.plans.size != plan_count or time > time_limit { fail WrongAnswer {} }
  if list.plans.last() is some(last) and list.trim(last.counts).plan != last { fail WrongAnswer {} }
}

// The ways to pay at least this much, in which every coin is needed.
fn count_lean_payments(amount: Int) -> Int {
  var total = 0
  for quarters in 0..=amount / 25 + 1 {
    for dimes in 0..=amount / 10 + 1 {
      for nickels in 0..=amount / 5 + 1 {
        over = 25 * quarters + 10 * dimes + 5 * nickels - amount
        smallest = if nickels > 0 { 5 } else if dimes > 0 { 10 } else { 25 }
        total += Int(over < smallest)  // Cents make up any shortfall exactly.
      }
    }
  }

  total
}

// The least that it costs to pay at least this much, worked out one cent at a time.
fn least_cost(amount: Size, coins: [Int], costs: [Int]) -> Int {
  var least: List<Int> = [0]
  for cents in 1..=amount {
    choices = List.filled_by(coins.size, coin => costs[coin] + least[max(cents - coins[coin], 0)])
    least.push(choices.min() else panic("there are coins"))
  }

  least[amount]
}

// Searching again for each set of costs would take many minutes.
fn check_costs(amount: Size, coins: [Int], rounds: Int) {
  list = System(coins.map(coin => [coin]), wanted: [amount]).plan([0])
  var rng = random.new(1)
  start = Clock.monotonic()
  for _ in 0..rounds {
    costs = coins.map(coin => rng.below(4 * coin))
    if list.cheapest(costs)?.cost != least_cost(amount, coins, costs) { fail WrongAnswer {} }
  }

  time = Clock.monotonic() - start
  Console.print("{rounds} sets of costs for {list.plans.size} plans in {time}")
  if time > 30s { fail WrongAnswer {} }
}

// Each step consumes ten of the item before it, so the first would have to run 10^(length - 1)
// times.
fn check_too_large(length: Size, marked: [Int]) {
  system = System(production_line(length, consumed: 10), last_item(length, 1))
  start = Clock.monotonic()
  _ = system.plan(marked) catch TooLarge(_) {
    time = Clock.monotonic() - start
    Console.print("a chain of {length} steps that each consume ten: refused in {time}")
    if time > 60s { fail WrongAnswer {} }
    return
  }

  fail WrongAnswer {}
}

// Tries every step of a long, thin table. Only the first is a plan by itself.
fn check_memory(step_count: Size, item_count: Size) {
  var rng = random.new(1)
  first = List.filled(item_count, 1_000_000_000)
  others = List.filled_by(step_count - 1, _ => first.map(most => rng.below(most)))
  system = System([first] + others, wanted: first)
  list = tasks.isolated(limits: tasks.Limits { memory: 128 << 20 }, () => {
    system.plan_partial(positions(item_count), Limits { max_size: 1, max_candidates: 1_000_000 })
  })

  Console.print("{step_count} steps of {item_count} items: {list.plans.size} plans")
  if list.plans.size != 1 or list.plans[0].counts[0] != 1 { fail WrongAnswer {} }
}

fn main() {
  small = System(refinery, plastic(100))
  check("100 plastic", small, [1, 2, 3, 4], 9, time_limit: 1s)
  check("with every item marked", small, positions(7), 9, time_limit: 1s)
  check("with no heavy oil left", small, [1, 3, 4], 2, time_limit: 1s)
  check("1,000 plastic", System(refinery, plastic(1000)), [1, 2, 3, 4], 80, time_limit: 1s)

  circuit = System(circuits(cable_batch: 1_000_000_000), wanted: [0, 0, 0, 1])
  check("a circuit, with cable by the billion", circuit, [2], 1, time_limit: 1s)

  recycling = System(recycled_circuits(), wanted: [0, 0, 0, 2000])
  check("2,000 circuits, with recycling", recycling, positions(4), 1, time_limit: 1s)

  budget = System(suppliers, wanted: [-1005, 500])
  check("500 parts on a tight budget", budget, [0, 1], 18, time_limit: 1s)

  coins = System([[1], [5], [10], [25]], wanted: [499])
  check("at least 499 cents", coins, [0], count_lean_payments(499))

  chain = System(production_line(1000, made: 2, consumed: 2), last_item(1000, 1_000_000_001))
  check("a billion from a chain of 1,000 steps", chain, positions(1000), 1)

  // Nobody can gain the good that's wanted.
  ring = System(barter_ring(300), wanted: [1] + List.filled(299, 0))
  check("a ring of 300 traders", ring, positions(300), 0)

  check_too_large(1000, marked: positions(1000))
  check_too_large(300, marked: [])
  check_costs(499, coins: [1, 5, 10, 25], rounds: 1000)

  check_memory(step_count: 3, item_count: 100_000)
  check_memory(step_count: 100, item_count: 2000)
  check_memory(step_count: 8000, item_count: 1)
}
