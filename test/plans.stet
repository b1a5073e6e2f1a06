// Runs large searches for plans through the built package, within limits on time and memory.
import balance { Limits, PlanList, System, TooLarge }
import random
import tasks

data WrongAnswer {}

fn check(name: Str, system: System, marked: [Int], plan_count: Int, time_limit: Duration = 60s) {
  start = Clock.monotonic()
  list = system.plan(marked)
  time = Clock.monotonic() - start
  Console.print("{name}: {list.plans.size} plans in {time}")
  if list.plans.size != plan_count or time > time_limit { fail WrongAnswer {} }
  if list.plans.last() is some(last) and list.trim(last.counts).plan != last { fail WrongAnswer {} }
}

fn first_items(count: Size) -> List<Int> { List.filled_by(count, item => item) }

// The items are crude, water, heavy oil, light oil, gas, coal and plastic.
fn refinery(plastic: Int) -> System {
  steps: List<List<Int>> = [
    [100, 0, 0, 0, 0, 0, 0],
    [0, 50, 0, 0, 0, 0, 0],
    [-100, -50, 25, 45, 55, 0, 0],
    [0, -30, -40, 30, 0, 0, 0],
    [0, -30, 0, -30, 20, 0, 0],
    [0, 0, 0, 0, 0, 1, 0],
    [0, 0, 0, 0, -20, -1, 2],
  ]

  System(steps, wanted: [0, 0, 0, 0, 0, 0, plastic])
}

// The ways to pay at least this much, in which every coin is needed.
fn count_lean_payments(amount: Int) -> Int {
  var total = 0
  for quarters in 0..=amount / 25 + 1 {
    for dimes in 0..=amount / 10 + 1 {
      for nickels in 0..=amount / 5 + 1 {
        over = 25 * quarters + 10 * dimes + 5 * nickels - amount
        smallest = if nickels > 0 { 5 } else if dimes > 0 { 10 } else { 25 }
        total += Int(over < smallest)  // Cents make up any shortfall exactly.
      }
    }
  }

  total
}

// The least that it costs to pay at least this much, worked out one cent at a time.
fn least_cost(amount: Size, coins: [Int], costs: [Int]) -> Int {
  var least: List<Int> = [0]
  for cents in 1..=amount {
    choices = List.filled_by(coins.size, coin => costs[coin] + least[max(cents - coins[coin], 0)])
    least.push(choices.min() else panic("there are coins"))
  }

  least[amount]
}

// Searching again for each set of costs would take many minutes.
fn check_costs(amount: Size, coins: [Int], rounds: Int) {
  list = System(coins.map(coin => [coin]), wanted: [amount]).plan([0])
  var rng = random.new(1)
  start = Clock.monotonic()
  for _ in 0..rounds {
    costs = coins.map(coin => rng.below(4 * coin))
    if list.cheapest(costs)?.cost != least_cost(amount, coins, costs) { fail WrongAnswer {} }
  }

  time = Clock.monotonic() - start
  Console.print("{rounds} sets of costs for {list.plans.size} plans in {time}")
  if time > 30s { fail WrongAnswer {} }
}

// Each step makes one item from the one before it, two at a time.
fn chain(length: Size, wanted: Int) -> System {
  steps = List.filled_by(length, step => {
    List.filled_by(length, item => if item == step { 2 } else { -2 * Int(item == step - 1) })
  })

  System(steps, wanted: List.filled(length - 1, 0) + [wanted])
}

// Each trader swaps one good for the next, so nobody can gain the one that's wanted.
fn barter_ring(traders: Size) -> System {
  steps = List.filled_by(traders, trader => {
    List.filled_by(traders, good => Int(good == (trader + 1) % traders) - Int(good == trader))
  })

  System(steps, wanted: [1] + List.filled(traders - 1, 0))
}

// Each step consumes ten of the item before it, so the first would have to run 10^(length - 1)
// times.
fn check_too_large(length: Size, marked: [Int]) {
  steps = List.filled_by(length, step => {
    List.filled_by(length, item => Int(item == step) - 10 * Int(item == step - 1))
  })

  start = Clock.monotonic()
  _ = System(steps, wanted: List.filled(length - 1, 0) + [1]).plan(marked) catch TooLarge(_) {
    time = Clock.monotonic() - start
    Console.print("a chain of {length} steps that each consume ten: refused in {time}")
    if time > 60s { fail WrongAnswer {} }
    return
  }

  fail WrongAnswer {}
}

// Tries every step of a long, thin table. Only the first is a plan by itself.
fn check_memory(step_count: Size, item_count: Size) {
  var rng = random.new(1)
  first = List.filled(item_count, 1_000_000_000)
  others = List.filled_by(step_count - 1, _ => first.map(most => rng.below(most)))
  system = System([first] + others, wanted: first)
  list = tasks.isolated(limits: tasks.Limits { memory: 128 << 20 }, () => {
    system.plan_partial(first_items(item_count), Limits { max_size: 1, max_candidates: 1_000_000 })
  })

  Console.print("{step_count} steps of {item_count} items: {list.plans.size} plans")
  if list.plans.size != 1 or list.plans[0].counts[0] != 1 { fail WrongAnswer {} }
}

fn main() {
  check("100 plastic", refinery(100), [1, 2, 3, 4], 9, time_limit: 1s)
  check("with every item marked", refinery(100), first_items(7), 9, time_limit: 1s)
  check("with no heavy oil left", refinery(100), [1, 3, 4], 2, time_limit: 1s)
  check("1,000 plastic", refinery(1000), [1, 2, 3, 4], 80, time_limit: 1s)

  circuit = System(
    [[1, 0, 0, 0], [0, 1, 0, 0], [0, -1, 1_000_000_000, 0], [-1, 0, -3, 1]],
    wanted: [0, 0, 0, 1],
  )
  check("a circuit, with cable by the billion", circuit, [2], 1, time_limit: 1s)

  recycling = System(
    [[1, 0, 0, 0], [0, 1, 0, 0], [0, -1, 2, 0], [-1, 0, -3, 1], [1, 0, 3, -4]],
    wanted: [0, 0, 0, 2000],
  )
  check("2,000 circuits, with recycling", recycling, first_items(4), 1, time_limit: 1s)

  budget = System([[-2, 1], [-3, 1], [-4, 1], [-5, 1], [-6, 1]], wanted: [-1005, 500])
  check("500 parts on a tight budget", budget, [0, 1], 18, time_limit: 1s)

  coins = System([[1], [5], [10], [25]], wanted: [499])
  check("at least 499 cents", coins, [0], count_lean_payments(499))
  check("a billion from a chain of 1,000 steps", chain(1000, 1_000_000_001), first_items(1000), 1)
  check("a ring of 300 traders", barter_ring(300), first_items(300), 0)

  check_too_large(1000, marked: first_items(1000))
  check_too_large(300, marked: [])
  check_costs(499, coins: [1, 5, 10, 25], rounds: 1000)

  check_memory(step_count: 3, item_count: 100_000)
  check_memory(step_count: 100, item_count: 2000)
  check_memory(step_count: 8000, item_count: 1)
}
