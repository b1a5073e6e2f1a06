// Compares plans with a model that tries every combination up to a size.
import balance { Limits, Plan, PlanList, System }
import random
import ./model { combinations, is_part_of, left_by }

data Problem { steps: List<List<Int>>, wanted: List<Int>, marked: List<Int> }

fn Problem.search(self, limits: Limits = Limits {}) -> PlanList {
  System(@steps, @wanted).plan_partial(@marked, limits)
}

// The counts with their leftovers, or none if they aren't a plan.
fn Problem.as_plan(self, counts: [Int]) -> Plan? {
  var leftovers = List<Int>()
  for item, left in left_by(@steps, counts, @wanted.size) {
    if left != @wanted[item] and not (@marked.has(item) and left > @wanted[item]) { return none }
    leftovers.push(Int(left - @wanted[item]))
  }

  Plan { counts: copy counts, leftovers }
}

// The lean plans of up to this size, smallest first.
fn Problem.model(self, largest: Int) -> List<Plan> {
  var found = List<Plan>()
  for size in 0..=largest {
    for counts in combinations(@steps.size, size) {
      if @as_plan(counts) is some(plan) and not found.any(part => is_part_of(part.counts, counts)) {
        found.push(plan)
      }
    }
  }

  found
}

// About two items in three are marked.
fn draw(edit rng: random.Rng, step_count: Int, item_count: Int, most: Int) -> Problem {
  steps = List.filled_by(step_count, _ => List.filled_by(item_count, _ => rng.between(-most, most)))
  wanted = List.filled_by(item_count, _ => rng.between(-2 * most, 2 * most))
  marked = List.filled_by(item_count, item => item).filter(_ => rng.below(3) > 0)
  Problem { steps, wanted, marked }
}

type ItemCount = Int where 1 <= it <= 4

// Past 16 steps, several share each lane of a sketch.
test "a list up to a size has the model's plans" (seed: u64, items: ItemCount) {
  var rng = random.new(seed)
  for (step_count, size) in [(1, 12), (2, 12), (3, 10), (5, 7), (7, 5), (19, 3)] {
    problem = draw(edit rng, step_count, items, most: 3)
    list = problem.search(Limits { max_size: Size(size) })
    expect list.status != :reached_max_candidates and list.plans == problem.model(size)
  }
}

type Unit = Int where 1 <= it <= 1 << 40

test "a finer unit scales the leftovers and changes nothing else, even at a limit" (
  seed: u64,
  units: [Unit; 3],
) {
  var rng = random.new(seed)
  plain = draw(edit rng, step_count: 5, item_count: 3, most: 3)
  scaled = Problem {
    steps: plain.steps.map(step => in_units(step, units)),
    wanted: in_units(plain.wanted, units),
    marked: plain.marked,
  }

  for max_candidates in [1, 3, 10, 30, 100, 1000] {
    limits = Limits { max_candidates }
    (coarse, fine) = (plain.search(limits), scaled.search(limits))
    expect fine.status == coarse.status
    expect fine.plans
      == coarse.plans.map(plan => Plan { ..plan, leftovers: in_units(plan.leftovers, units) })
  }
}

fn in_units(amounts: [Int], units: [Unit]) -> List<Int> {
  List.filled_by(amounts.size, item => amounts[item] * units[item])
}
