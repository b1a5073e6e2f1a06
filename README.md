# balance
This Stet package finds the smallest whole-number combinations of steps that balance, such as a reaction's coefficients, a barter cycle or a production loop. You give it a table of what each step makes and consumes, and if you like, a result that you want. It lists the indivisible solutions, from which every other can be built by addition. It can also plan for at least what you want, and pick the cheapest plan.

Its answers are proved to balance, and a list that it calls complete is proved to miss none whose counts fit in 64 bits. How long a search takes is only tested, and some small tables are slow. The last three sections give the details.

## Finding solutions
Add the package to your project with `stet add PATH_TO_THIS_FOLDER local/balance`. Then put this in src/main.stet, and run `stet run src/main.stet`. The comments show what it prints.

```stet
import local/balance { Limits, System }

fn main() {
  // Each step lists what it makes (+) and consumes (-) of each item. Here those are H and O, and
  // the steps are H2, O2 and H2O.
  water = System([[2, 0], [0, 2], [-2, -1]]).solve()
  Console.print("{water.solutions}")  // [[2, 1, 2]]

  // Pay 4 with coins of 3 and 5, taking coins of 2 as change.
  coins = System([[3], [5], [-2]], wanted: [4]).solve_partial(Limits { max_candidates: 1_000_000 })
  if coins.status != :complete { Console.print("there may be more") }
  Console.print("{coins.solutions}")  // [[2, 0, 1], [1, 1, 2], [0, 2, 3]]
  Console.print("{coins.cycles}")  // [[2, 0, 3], [1, 1, 4], [0, 2, 5]]

  for piece in coins.break_down([6, 0, 7]) {
    Console.print("{piece.times} x {piece.counts}")  // 1 x [2, 0, 1], and then 2 x [2, 0, 3]
  }
}
```

demo/main.stet is a longer example. In mathematical terms, the package finds the minimal nonnegative solutions of `Ax = b` and the Hilbert basis of `Ax = 0`, by the method of Contejean and Devie.

| Call | What it does |
|-|-|
| `System(steps, wanted)` | It takes the table. Without `wanted`, or if that's all zeros, the steps have to cancel out. It fails with a `ShapeError` if the lists differ in size. |
| `system.solve()` | It returns the complete `Basis`, however long that takes. |
| `system.solve_partial(limits)` | It stops at the limits that you set (see Limits). |
| `system.balances(counts)` | It says whether the counts leave exactly what's wanted, with none negative. |
| `basis.solutions` | These are the indivisible solutions, smallest first. The combination that runs no step is never listed. |
| `basis.cycles` | These are the indivisible combinations that cancel out, and so can be added to any solution. If nothing is wanted, they're the same as `solutions`. |
| `basis.status` | It says whether the lists are complete (see Limits). |
| `basis.break_down(counts)` | It returns pieces that add up to a solution: one of `solutions` if something is wanted, and then cycles. It fails with `:not_a_solution`, or with `:missing_piece` if the list is partial and what's left after taking out its cycles isn't in it. That can happen even to a sum of listed pieces. |

## Plans
A real order seldom comes out exactly. So mark the items that may be left over, by their positions from 0. A *plan* then leaves at least the wanted amount of each marked item, and exactly that of every other. A negative wanted amount of a marked item is a stock, which a plan may use up. A plan is *lean* if no other plan is inside it, which means no higher in any count.

```stet
import local/balance { System }

fn main() {
  // The items are iron, copper, cable and circuit. Cable comes in pairs, and a circuit takes three.
  steps: List<List<Int>> = [[1, 0, 0, 0], [0, 1, 0, 0], [0, -1, 2, 0], [-1, 0, -3, 1]]
  list = System(steps, wanted: [0, 0, 0, 1]).plan(marked: [2])
  for plan in list.plans {
    Console.print("{plan.counts} leaves {plan.leftovers}")  // [1, 2, 2, 1] leaves [0, 0, 1, 0]
  }

  trimmed = list.trim([1, 5, 5, 1])
  Console.print("{trimmed.plan.counts} and {trimmed.dropped}")  // [1, 2, 2, 1] and [0, 3, 3, 0]
}
```

| Call | What it does |
|-|-|
| `system.plan(marked)` | It returns the complete `PlanList`. The order of the marks and their repeats don't matter. It fails with `NoSuchItem`, whose `position` is the first mark that isn't an item. |
| `system.plan_partial(marked, limits)` | It stops at the limits that you set. |
| `list.plans` | These are the lean plans, smallest first. Each has its `counts`, and its `leftovers`, which for every item are what it leaves minus what's wanted. If running no step is a plan, it's the only one, and the list is complete under any limits. |
| `list.status` | It says whether the list has every lean plan. |
| `list.trim(counts)` | It returns the first listed `plan` that's inside the counts, and the runs that can be `dropped`. It fails with `:not_a_plan`, or with `:no_plan_inside` if the list is partial and has none. |

### The cheapest plan
Give a list the cost of one run of each step, and it picks the plan to run. The costs are in the table's order, and may be 0. A plan's cost is each count times its step's cost, added up. This doesn't search again, so you can try many sets of costs on one list.

```stet
import local/balance { System }

fn main() {
  // A roll is cut into 2 wide pieces, or 1 wide and 1 narrow, or 3 narrow.
  list = System([[2, 0], [1, 1], [0, 3]], wanted: [3, 4]).plan(marked: [0, 1])
  if list.status != :complete { Console.print("there may be a cheaper plan") }

  if list.cheapest(costs: [5, 1, 4]) is some(best) {
    Console.print("{best.plan.counts} costs {best.cost}")  // [0, 4, 0] costs 4
    Console.print("it leaves {best.plan.leftovers}")  // it leaves [1, 0]
  } else {
    Console.print("the list has no plan")
  }
}
```

`list.cheapest(costs)` returns the listed `plan` that costs least and its `cost`, or none if the list has no plans. It fails with `:not_one_per_step` if there isn't exactly one cost for each step, or else with `:negative_cost(step)`, which holds the position of the first negative one. Those are a `CostError`, and an empty list gives them too.

Of listed plans that cost the same, you get the one that wastes least. To compare waste, each leftover is divided by the greatest common factor of that item's amounts in the steps and rounded down, and those are added up. An item that no step makes or consumes counts for nothing. If waste ties too, you get the first in the list. A plan that isn't lean is never picked, even if it costs the same and wastes less.

If the list is complete, no plan that meets the order costs less, lean or not. **A partial list answers from the plans that it has, so a cheaper plan may exist,** and there may be a plan even if you get none. Check `list.status` if you set limits.

## Limits
There's no limit unless you set one. `Limits` has two, and either can be left out. `max_size` limits the *size* of a solution or a plan, which is the sum of its counts. `max_candidates` limits how many combinations are tried. Neither is a limit on time. For a deadline, use `tasks.isolated`, which gives you no partial list.

| Status | What it means |
|-|-|
| `:complete` | No candidates remain, so nothing is missing. |
| `:reached_max_size` | Nothing is missing up to that size, but there may be larger answers. |
| `:reached_max_candidates` | Anything may be missing but the small answers. |

In a table of n steps, every lean plan of size s is listed once `max_candidates` is at least 4 × s × C(n + s, s), unless s is over `max_size`. So is every indivisible solution of that size, if something is wanted. C(n + s, s) is the number of combinations of size s or less. For 20 steps and a size of 2, that comes to 1,848 candidates. Looking for those takes up to half of the candidates, so a search may need twice as many to finish as it would with no limit.

A higher `max_candidates` never lists fewer solutions or fewer cycles, and it lists every plan that a lower one did.

## Large numbers
Amounts and counts can be any Int, which has 64 bits. You can count each item in any unit, since that changes no answer, and your leftovers are in your own units. A call fails with `TooLarge` in these cases:
- A sum of products that it needs doesn't fit in 128 bits.
- A plan that would be listed has a leftover that doesn't fit in an Int. One such plan fails the whole search, even if the others are small.
- The cheapest plan's cost doesn't fit in an Int.
- A search for plans with no limits finds a lean plan with a count that doesn't fit in an Int. An order that has no plan gets an empty list, and not this error.

If each item has just one step that makes it, and no steps form a loop, that last refusal takes milliseconds for 20 steps, and seconds for 1,000. But the search may run on in two kinds of such table:
- A by-product or a stock isn't marked, and so has to be used up exactly. There may be billions of ways to try.
- The batches of hundreds of unmarked items in a row all have to come out even.

It may also run on if an item has several steps that make it, or steps form a loop, though it's often refused all the same.

A search with a limit, however high, doesn't look for such a plan. It returns its partial list, which isn't called complete. So an order that's answered at once with no limits may get a partial list with one. `solve` and `solve_partial` never refuse a solution for its counts, and go on until a limit stops them.

## How long it takes
A search's time grows with the size of the solutions, and can grow exponentially with the number of steps. So set `max_candidates` for a table that you haven't tried. **Some small tables are slow:**
- `solve` takes over 20 seconds on six unrelated items in packs of 3 and 5, which `plan` with no marks answers at once.
- A reaction of nine compounds can take 15 seconds or more.
- Amounts past about 7 × 10^13, once their common factors are out, can make `solve` over a hundred times slower.
- The time to list plans can grow with the square of the list's length. It takes 2 seconds for 25,001 plans, and 8 for 50,001.
- A million candidates can take minutes even if nothing is found, or gigabytes if much is.

The scripts in test/ solve these tables, on one core:

| Table | Solutions | Time |
|-|-:|-:|
| A reaction of 9 compounds and 1,028 molecules | 1 | 0.1 s |
| Magic squares of side 4 | 20 | 0.1 s |
| A barter ring of 300 traders | 1 | 0.15 s |
| A production line of 30 steps, for 1,000 | 1 | under 1 ms |
| Equal sums of numbers up to 13 | 37,813 | 0.5 s |
| Change for 500 cents, in four coins | 19,006 | 1.4 s |

They also plan these:

| Table | Lean plans | Time |
|-|-:|-:|
| A circuit, with cable in batches of a billion | 1 | under 1 ms |
| A refinery of 7 steps, for 100 plastic | 9 | under 1 ms |
| The same, for 1,000 | 80 | 3 ms |
| 2,000 circuits, with a step that recycles them | 1 | under 1 ms |
| 500 parts from five suppliers, on a tight budget | 18 | under 1 ms |
| A billion from a chain of 1,000 steps | 1 | 25 ms |
| A barter ring of 300 traders | 0 | 0.4 s |
| At least 499 cents, in four coins | 19,016 | 1.2 s |

`cheapest` takes 0.2 ms for those 19,016 plans. A search holds a few copies of the table and of what it has found, and a few lists for each candidate on the way to the one that it's trying. Solving a table with thousands of steps takes up to 512 MB more, or 768 MB if something is wanted and `max_candidates` is set.

## What's proved
These rules hold for every table, whenever a call returns an answer. They don't promise that a search ends, or that a search for plans won't fail with `TooLarge`. Where a rule says that nothing is missing or cheaper, that's proved for combinations whose counts each fit in an Int.

These are proved of both searches:
- Every listed solution and cycle balances exactly. Every listed plan meets the order, and its leftovers are exactly what it leaves minus what's wanted. No count is negative.
- Even in a partial list, no solution contains any other solution, no cycle contains any other cycle, and every plan is lean.
- Each list is in order of size and then of counts, and has nothing twice and nothing over `max_size`.
- A `:complete` list has every indivisible solution and cycle, or every lean plan. One that `:reached_max_size` has all up to that size.
- `solve` and `plan` only return complete lists, and so does `plan_partial` if running no step is a plan.
- `max_candidates` hides none of the small answers that Limits describes. A search tries at most that many candidates, and exactly that many if its status is `:reached_max_candidates`.

These are proved of the other calls:
- `balances` is true exactly when the counts leave what's wanted, with none negative.
- The pieces of a breakdown come from the lists, and add up exactly to the original.
- `trim` returns the first listed plan that's inside the counts. It and the dropped runs add up exactly to the counts, and no dropped count is negative.
- With a complete list, `break_down` refuses no solution and `trim` refuses no plan, except as `TooLarge`.
- `cheapest` returns the listed plan that costs least, and its exact cost, and settles a tie as described above. It gives no plan only if the list is empty.
- With a complete list, no plan that meets the order costs less, lean or not. With a list that `:reached_max_size`, no plan up to that size does.

It's also proved that a call only refuses for these reasons:
- `System` refuses just the tables whose lists differ in size. It names the first uneven step, and blames `wanted` only if there's none.
- `solve` and `solve_partial` never refuse a table if the squares of each step's amounts add up to at most 2^63, and those of `wanted` to at most 2^124. That covers any number of steps with up to 900 items and amounts of up to 100 million.
- `balances`, `break_down` and `trim` give `TooLarge` only if all that the counts make and consume of some item comes to 2^127 or more.
- `:not_a_solution` means that the counts don't balance, and `:missing_piece` that they do, but the list is partial.
- `plan_partial` gives `NoSuchItem` just when a mark isn't an item, and names the first such. Its only other refusal is `TooLarge`.
- `:not_a_plan` means that the counts aren't a plan, and `:no_plan_inside` that they are, but no listed plan is inside them.
- `cheapest` refuses costs that aren't one for each step. Otherwise it refuses a negative cost, and names the first. With good costs, it only fails if the cheapest plan's cost doesn't fit in an Int, and then with `TooLarge`.

No call panics, unless a search tries about 2^63 candidates, which would take centuries. Running out of memory isn't covered.

The proofs take the claims of Stet's standard library and of its `big` library as given. Those are proved separately, except for one that Stet marks `assumed`, which is that `sorted_by` only asks for the keys of items that are in the list. It's used to show that one index is in range. That's the "unproved library code" that `stet prove` mentions.

## What's only tested
- The tests check that searches end, and how much time and memory they take. Small tables with a recycling step that loses, with a tight budget, or with no choice and no loop are answered within 10 seconds, whatever the order of the steps. A list of tens of thousands of plans may take longer.
- They check that numbers beyond the proved bounds aren't refused for no reason. They solve small tables with amounts of up to 2^59, and plan small ones with a `max_size` and amounts of up to 100 million. Without a `max_size`, such amounts can multiply along a chain of steps into a leftover that doesn't fit.
- They check that a lean plan with a count that doesn't fit is refused and not left out, and that nothing else is refused for its counts.
- They check that an item's units change neither a search nor which plan is the cheapest. It's proved that dividing the units out keeps the same solutions and plans.
- They check what a list holds at `max_candidates` beyond the small answers, that a higher limit never lists fewer, and that twice the candidates are enough to finish a search for solutions with the same status.
- They check that a search says `:complete` if no candidate reaches its `max_size`, or if it needs exactly `max_candidates`.
- They check which breakdown is given when there are several, which solutions a partial list breaks down beyond what its status promises, and the wording of errors.
- They add the package to a new project by the command above. There they compare what each example on this page prints with its comments, run the demo and the tests in tests/, and have that project pass `stet prove --thorough`.

The tests also compare the package with published counts, and with a model that tries every small combination, on tables of up to 40 steps and 6 items. AGENTS.md says where the code and the tests are, and how to run them.
