// Compares plans with a model that tries every combination up to a size.
import balance { Limits, Plan, PlanList, Priced, System, TooLarge, TrimError }
import random
import ./helpers/answers { priced }
import ./helpers/brute_force { Problem, combinations, enough_for, is_part_of, left_by }
import ./helpers/tables { positions }

fn Problem.search(self, limits: Limits = Limits {}) -> PlanList {
  System(@steps, @wanted).plan_partial(@marked, limits)
}

// The lean plans of up to this size, smallest first.
fn Problem.model(self, largest: Int) -> List<Plan> {
  var found = List<Plan>()
  for size in 0..=largest {
    for counts in combinations(@steps.size, size) {
      if @as_plan(counts) is some(plan) and not found.any(part => is_part_of(part.counts, counts)) {
        found.push(plan)
      }
    }
  }

  found
}

// About two items in three are marked.
fn draw(edit rng: random.Rng, step_count: Int, item_count: Int, most: Int) -> Problem {
  steps = List.filled_by(step_count, _ => List.filled_by(item_count, _ => rng.between(-most, most)))
  wanted = List.filled_by(item_count, _ => rng.between(-2 * most, 2 * most))
  marked = positions(item_count).filter(_ => rng.below(3) > 0)
  Problem { steps, wanted, marked }
}

type ItemCount = Int where 1 <= it <= 4

// Past 16 steps, several share each lane of a sketch.
test "a list up to a size has the model's plans" (seed: u64, items: ItemCount) {
  var rng = random.new(seed)
  for (step_count, size) in [(1, 12), (2, 12), (3, 10), (5, 7), (7, 5), (19, 3)] {
    problem = draw(edit rng, step_count, items, most: 3)
    list = problem.search(Limits { max_size: Size(size) })
    expect list.status != :reached_max_candidates and list.plans == problem.model(size)
  }
}

// The search for solutions gives the plans by another road, if there's a step to dump each marked
// item.
fn Problem.by_dumping(self) -> List<List<Int>> {
  if @as_plan(@steps.map(_ => 0)) is some(idle) { return [idle.counts] }

  dumps = @marked.map(marked => List.filled_by(@wanted.size, item => -Int(item == marked)))
  all = System(@steps + dumps, @wanted).solve().solutions.map(counts => copy counts[..@steps.size])
  all
    .filter(counts => all.count(part => is_part_of(part, counts)) == 1)
    .sorted_by(counts => (counts.sum(), counts[..]))
}

test "a search with no limits ends, with every lean plan of any size" (seed: u64) {
  set_time_limit(120s)
  var rng = random.new(seed)
  for (step_count, item_count, most) in [(4, 1, 9), (5, 2, 3), (3, 2, 9), (4, 3, 2), (5, 4, 1)] {
    problem = draw(edit rng, step_count, item_count, most)
    list = problem.search()
    expect list.status == :complete
    expect list.plans == problem.by_dumping().filter_map(counts => problem.as_plan(counts))
  }
}

test "with nothing marked and something wanted, the plans are the solutions" (seed: u64) {
  var rng = random.new(seed)
  problem = Problem { ..draw(edit rng, step_count: 5, item_count: 2, most: 3), marked: [] }
  if problem.wanted == [0, 0] { return }

  expect problem.search().plans.map(plan => plan.counts)
    == System(problem.steps, problem.wanted).solve().solutions
}

test "a higher limit on candidates keeps every plan, and each is lean" (seed: u64) {
  set_time_limit(120s)
  var rng = random.new(seed)
  problem = draw(edit rng, step_count: 5, item_count: 3, most: 2)
  full = problem.search().plans
  var before = List<Plan>()
  for most in 0..150 {
    list = problem.search(Limits { max_candidates: most })
    expect list.plans == full.filter(plan => list.plans.has(plan))
    expect list.plans.size <= most or list.plans[0].counts.sum() == 0
    expect before.all(plan => list.plans.has(plan))
    if list.status == :complete {
      expect list.plans == full
      break
    }

    expect list.status == :reached_max_candidates
    before = list.plans
  }
}

// The steps are in very different units, so most plans take millions of runs.
test "a limit lists every lean plan that's small enough for it" (seed: u64, items: ItemCount) {
  set_time_limit(120s)
  var rng = random.new(seed)
  for (step_count, size) in [(2, 6), (3, 4), (5, 3), (12, 2)] {
    var problem = draw(edit rng, step_count, items, most: 4)
    for edit step in problem.steps {
      if rng.below(2) == 0 { step = step.map(amount => amount * 10_000_000) }
    }

    runs = rng.choice(combinations(step_count, size)) else panic("there are steps")
    problem.wanted = left_by(problem.steps, runs, items).map(amount => Int(amount))
    small = problem.model(size)
    max_candidates = enough_for(step_count, size)
    for cap in [none, size - 1, size, size + 1] {
      list = problem.search(Limits { max_size: cap.map(n => Size(n)), max_candidates })
      expect list.plans.filter(plan => plan.counts.sum() <= size)
        == small.filter(plan => plan.counts.sum() <= (cap else size))
    }
  }
}

// Forced runs multiply these amounts together, which mustn't overflow the search.
test "a search for plans doesn't refuse ordinary amounts of very different sizes" (
  seed: u64,
  items: ItemCount,
) {
  var rng = random.new(seed)
  for _ in 0..20 {
    var problem = draw(edit rng, step_count: 4, item_count: items, most: 2)
    for edit step in problem.steps {
      step = step.map(amount => amount * if rng.below(3) == 0 { rng.below(50_000_000) } else { 1 })
    }

    expect problem.search(Limits { max_size: 6 }).plans == problem.model(6)
  }
}

type Shift = Int where 0 <= it < 64

test "a table of any numbers gives true plans, or is refused as too large" (
  rows: [[Int; 3]; 4],
  wanted: [Int; 3],
  is_marked: [Bool; 3],
  shift: Shift,
) {
  problem = Problem {
    steps: rows.map(row => row.map(amount => amount >> shift)),
    wanted: wanted.map(amount => amount >> shift),
    marked: positions(3).filter(item => is_marked[item]),
  }

  list = problem.search(Limits { max_candidates: 200 }) catch TooLarge(_) {
    expect shift < 40
    return
  }

  for plan in list.plans { expect problem.as_plan(plan.counts) == plan }
}

test "a complete list trims every plan, and refuses all other counts" (seed: u64) {
  var rng = random.new(seed)
  problem = draw(edit rng, step_count: 4, item_count: 2, most: 3)
  list = problem.search()
  for _ in 0..50 {
    counts = List.filled_by(4, _ => rng.below(6))
    if problem.as_plan(counts) is none {
      expect list.trim(counts) fails TrimError.not_a_plan
      continue
    }

    trimmed = list.trim(counts)
    expect list.plans.first_where(plan => is_part_of(plan.counts, counts)) == trimmed.plan
    expect List.filled_by(4, step => trimmed.plan.counts[step] + trimmed.dropped[step]) == counts
  }
}

type Unit = Int where 1 <= it <= 1 << 40

test "a finer unit scales the leftovers and changes nothing else, even at a limit" (
  seed: u64,
  units: [Unit; 3],
) {
  var rng = random.new(seed)
  plain = draw(edit rng, step_count: 5, item_count: 3, most: 3)
  scaled = plain.in_units(units)
  for max_candidates in [1, 3, 10, 30, 100, 1000] {
    limits = Limits { max_candidates }
    (coarse, fine) = (plain.search(limits), scaled.search(limits))
    expect fine.status == coarse.status
    expect fine.plans
      == coarse.plans.map(plan => Plan { ..plan, leftovers: in_units(plan.leftovers, units) })
  }
}

fn Problem.in_units(self, units: [Unit]) -> Problem {
  Problem {
    steps: @steps.map(step => in_units(step, units)),
    wanted: in_units(@wanted, units),
    marked: @marked,
  }
}

fn in_units(amounts: [Int], units: [Unit]) -> List<Int> {
  List.filled_by(amounts.size, item => amounts[item] * units[item])
}

fn cost_of(counts: [Int], costs: [Int]) -> i128 {
  var total = i128(0)
  for step, count in counts { total += i128(count) * costs[step] }
  total
}

// Tries each unit up to the item's largest amount, and keeps the last that divides them all.
fn Problem.waste(self, plan: Plan) -> Int {
  var total = 0
  for item, leftover in plan.leftovers {
    var wasted = 0
    for unit in 1..=(@steps.map(step => step[item].abs()).max() else 0) {
      if @steps.all(step => step[item] % unit == 0) { wasted = leftover / unit }
    }

    total += wasted
  }

  total
}

// Costs of 0 to 2 make ties common, and the large ones put some plans, or all, past 64 bits.
fn draw_costs(edit rng: random.Rng, step_count: Int) -> List<Int> {
  unit = rng.choice([1, 1, Int.max_value() / 7, Int.max_value() / 2]) else panic("there are units")
  List.filled_by(step_count, _ => unit * rng.below(3))
}

test "the cheapest plan is first by cost, waste and position" (seed: u64, items: ItemCount) {
  var rng = random.new(seed)
  var problem = draw(edit rng, step_count: 5, item_count: items, most: 4)
  if rng.below(2) == 0 {
    // What's wanted needn't be a multiple of an item's factor, and no step need touch the item.
    factors = problem.wanted.map(_ => rng.below(4))
    for edit step in problem.steps {
      for item, factor in factors { step[item] *= factor }
    }
  }

  list = problem.search(Limits { max_size: 8 })
  for _ in 0..20 {
    costs = draw_costs(edit rng, 5)
    ranks = List.filled_by(list.plans.size, at => {
      (cost_of(list.plans[at].counts, costs), problem.waste(list.plans[at]), at)
    })

    match ranks.sorted().first() {
      none => expect list.cheapest(costs) is none
      some((cost, _, _)) if cost > Int.max_value() => expect list.cheapest(costs) fails TooLarge {}
      some((cost, _, at)) => {
        expect list.cheapest(costs) == Priced { plan: list.plans[at], cost: Int(cost) }
      }
    }
  }
}

test "no choice of units changes which plan is the cheapest" (seed: u64, units: [Unit; 3]) {
  var rng = random.new(seed)
  for _ in 0..5 {
    plain = draw(edit rng, step_count: 5, item_count: 3, most: 4)
    limits = Limits { max_size: 8 }
    (coarse, fine) = (plain.search(limits), plain.in_units(units).search(limits))
    for dearest in 0..3 {
      costs = List.filled_by(5, _ => rng.between(0, dearest))
      expect fine.cheapest(costs) == coarse.cheapest(costs).map(best => {
        priced(best.plan.counts, in_units(best.plan.leftovers, units), best.cost)
      })
    }
  }
}

test "no plan, lean or not, costs less than a complete list's cheapest" (seed: u64) {
  var rng = random.new(seed)
  problem = draw(edit rng, step_count: 4, item_count: 2, most: 3)
  costs = List.filled_by(4, _ => rng.below(10))
  best = problem.search().cheapest(costs)
  for size in 0..=8 {
    for counts in combinations(4, size) {
      if problem.as_plan(counts) is none { continue }
      expect best is some(chosen) and chosen.cost <= cost_of(counts, costs)
    }
  }
}
