# balance
Finds the smallest whole-number combinations of steps that balance, such as a reaction's coefficients, a barter cycle or a production loop. Every other solution is a sum of them, and the package can break one down into those pieces. In mathematical terms, it finds the minimal nonnegative solutions of `Ax = b` and the Hilbert basis of `Ax = 0`. It can also plan for at least what's wanted, show what's left over, and pick the cheapest plan (see Plans).

Add it to a Stet project with `stet add PATH_TO_THIS_FOLDER local/balance`.

```stet
import local/balance { Limits, System }

fn main() {
  // Each step lists what it makes (+) and consumes (-) of each item. Here those are H and O, and
  // the steps are H2, O2 and H2O.
  water = System([[2, 0], [0, 2], [-2, -1]]).solve()
  Console.print("{water.solutions}")  // [[2, 1, 2]]

  // Pay 4 with coins of 3 and 5, taking coins of 2 as change.
  coins = System([[3], [5], [-2]], wanted: [4]).solve_partial(Limits { max_candidates: 1_000_000 })
  if coins.status != :complete { Console.print("there may be more") }
  Console.print("{coins.solutions}")  // [[2, 0, 1], [1, 1, 2], [0, 2, 3]]
  Console.print("{coins.cycles}")  // [[2, 0, 3], [1, 1, 4], [0, 2, 5]]

  for piece in coins.break_down([6, 0, 7]) {
    Console.print("{piece.times} x {piece.counts}")  // 1 x [2, 0, 1], and then 2 x [2, 0, 3]
  }
}
```
demo/main.stet is a longer example.

| Call | What it does |
|-|-|
| `System(steps, wanted)` | Takes the table. Without `wanted`, or if it's all zeros, the steps have to cancel out. It fails with a `ShapeError` if the lists differ in size. |
| `system.solve()` | Returns the complete `Basis`, however long that takes. |
| `system.solve_partial(limits)` | Stops at `max_size`, which limits the sum of a combination's counts, or after trying `max_candidates`. Either can be left out. |
| `system.balances(counts)` | Says whether the counts leave exactly what's wanted, with none negative. |
| `basis.solutions` | The indivisible solutions, smallest first. The combination that runs no step is never listed. |
| `basis.cycles` | The indivisible combinations that cancel out, and so can be added to any solution. If nothing is wanted, they're the same as `solutions`. |
| `basis.status` | `:complete` if no candidates remain, `:reached_max_size` if the lists are only known to be whole up to that size, or `:reached_max_candidates` if anything may be missing but the small solutions for a wanted result (see below). |
| `basis.break_down(counts)` | Returns pieces that add up to a solution: one of `solutions` if something is wanted, and then cycles. It fails with `:not_a_solution`, or with `:missing_piece` if the list is partial and what's left after taking out its cycles isn't in it. That can happen even to a sum of listed pieces. |

Amounts and counts can be any Int, and each item can be counted in any unit, since its common factor is divided out before the search. A call fails with `TooLarge` if a sum of products doesn't fit in 128 bits.

## Plans
A real order seldom comes out exactly. So mark the items that may be left over, by their positions from 0. A *plan* then leaves at least the wanted amount of each marked item, and exactly that of every other. A negative wanted amount of a marked item is a stock, which a plan may use up. A plan is *lean* if no other plan is inside it, which means no higher in any count.

```stet
import local/balance { System }

fn main() {
  // The items are iron, copper, cable and circuit. Cable comes in pairs, and a circuit takes three.
  steps: List<List<Int>> = [[1, 0, 0, 0], [0, 1, 0, 0], [0, -1, 2, 0], [-1, 0, -3, 1]]
  list = System(steps, wanted: [0, 0, 0, 1]).plan(marked: [2])
  for plan in list.plans {
    Console.print("{plan.counts} leaves {plan.leftovers}")  // [1, 2, 2, 1] leaves [0, 0, 1, 0]
  }

  trimmed = list.trim([1, 5, 5, 1])
  Console.print("{trimmed.plan.counts} and {trimmed.dropped}")  // [1, 2, 2, 1] and [0, 3, 3, 0]
}
```

| Call | What it does |
|-|-|
| `system.plan(marked)` | Returns the complete `PlanList`. The order of the marks and their repeats don't matter. It fails with `NoSuchItem`, whose `position` is the first mark that isn't an item. |
| `system.plan_partial(marked, limits)` | Stops at the same limits as `solve_partial`. Leftovers add nothing to a plan's size. |
| `list.plans` | The lean plans, smallest first. Each has its `counts`, and its `leftovers`, which for every item are what it leaves minus what's wanted. If running no step is a plan, it's the only one, and the list is complete under any limits. |
| `list.status` | `:complete` if the list has every lean plan, `:reached_max_size` if it has all up to that size, or `:reached_max_candidates` if any may be missing but the small ones (see below). |
| `list.trim(counts)` | Returns the first listed `plan` that's inside the counts, and the runs that can be `dropped`. It fails with `:not_a_plan`, or with `:no_plan_inside` if the list is partial and has none. |

These calls fail with `TooLarge` too, and so does a search if a listed plan's leftover wouldn't fit in an Int, which has 64 bits.

### A count that's too large
With no limits set, a search fails with `TooLarge` once it finds a lean plan with a count that doesn't fit in an Int. An order that has no plan gets an empty list, and not that error. If each item has just one step that makes it, and no steps form a loop, the refusal takes milliseconds for 20 steps, and seconds for 1,000.

Such a search may still run on:
- If an item has several steps that make it, or steps form a loop. It's often refused all the same.
- If a by-product or a stock isn't marked, and so has to be used up exactly. There may be billions of ways to try.
- If the batches of hundreds of unmarked items in a row all have to come out even.

A search with a limit doesn't look for such a plan. It returns its partial list, which isn't called complete. So an order that's answered at once with no limits may get a partial list with one, however high. `solve` doesn't refuse a solution for its counts either, and goes on until a limit stops it.

### The cheapest plan
Give a list the cost of one run of each step, and it picks the plan to run. The costs are in the table's order, and may be 0. A plan's cost is each count times its step's cost, added up. This doesn't search again, so you can try many sets of costs on one list.

```stet
import local/balance { System }

fn main() {
  // A roll is cut into 2 wide pieces, or 1 wide and 1 narrow, or 3 narrow.
  list = System([[2, 0], [1, 1], [0, 3]], wanted: [3, 4]).plan(marked: [0, 1])
  if list.status != :complete { Console.print("there may be a cheaper plan") }

  if list.cheapest(costs: [5, 1, 4]) is some(best) {
    Console.print("{best.plan.counts} costs {best.cost}")  // [0, 4, 0] costs 4
    Console.print("it leaves {best.plan.leftovers}")  // it leaves [1, 0]
  } else {
    Console.print("the list has no plan")
  }
}
```

| Call | What it does |
|-|-|
| `list.cheapest(costs)` | Returns the listed `plan` that costs least, and its `cost`, or none if the list has no plans. It fails with `:not_one_per_step` if there isn't exactly one cost for each step, or else with `:negative_cost(step)`, which holds the position of the first negative one. Those are a `CostError`, and an empty list gives them too. It fails with `TooLarge` just when the cheapest plan's cost doesn't fit in an Int. |

Of listed plans that cost the same, you get the one that wastes least. To compare waste, each leftover is divided by the greatest common factor of that item's amounts in the steps and rounded down, and those are added up. An item that no step makes or consumes counts for nothing. If waste ties too, you get the first in the list. A plan that isn't lean is never picked, even if it costs the same and wastes less. So the units that you count in never change the choice, and the leftovers that you get are still in your units.

If the list is complete, no plan that meets the order costs less, lean or not. **A partial list answers from the plans that it has, so a cheaper plan may exist,** and there may be a plan even if you get none. Check `list.status` if you set limits.

## What a limit on candidates still lists
When something is wanted, `max_candidates` can't hide the small solutions. In a table of n steps, every indivisible solution of size s is listed once the limit is at least 4 × s × C(n + s, s), unless s is over `max_size`. C(n + s, s) is the number of combinations of size s or less. For 20 steps and a solution of size 2, that's 1,848 candidates. It holds however many cycles the table has, however large they are, and whatever the order of the steps.

For that, up to half of the candidates go to a scout, which looks for the wanted result one size at a time. So such a search may need up to twice as many to finish. If nothing is wanted, there's no scout and no such promise. A higher limit never lists fewer solutions or fewer cycles.

The same goes for lean plans, which have a scout of their own. A higher `max_candidates` lists every plan that a lower one did.

## How long it takes
The search is Contejean and Devie's, which adds one step at a time. Its time grows with the size of the solutions, and can grow exponentially with the number of steps, so set `max_candidates` for a table that you haven't tried. That isn't a limit on time, since a candidate takes longer as more solutions are found. For a deadline, use `tasks.isolated`, which gives you no partial list. A table that leaves no choice, such as production with one step for each item and no loop, isn't searched. Its counts are worked out one from another, unless its solution has more runs than `max_candidates`. test/large.stet runs these, on one core:

| Table | Solutions | Time |
|-|-:|-:|
| A reaction of 9 compounds and 1,028 molecules | 1 | 0.1 s |
| Magic squares of side 4 | 20 | 0.1 s |
| A barter ring of 300 traders | 1 | 0.15 s |
| A production line of 30 steps, for 1,000 | 1 | under 1 ms |
| Equal sums of numbers up to 13 | 37,813 | 0.5 s |
| Change for 500 cents, in four coins | 19,006 | 1.4 s |

A search holds a few copies of the table and of what it has found, and a list of counts for each candidate on the way to the one that it's trying. A table with thousands of steps also fills a cache of up to 512 MB, or 768 MB with the scout.

The search for plans steers only by what's lacking or isn't allowed to be left, so the size of a leftover seldom matters, unless a loop piles it up. Where just one step can supply an item, it adds all those runs as one candidate. Now and then it also weighs the items together, by linear programming, which shows that a recycling step only loses or that a stock can't be stretched. With no limits, it's helped by a second search in numbers of any size. The search for plans always ends, though see above for a count that's too large. It can grow exponentially too, and exact items with large amounts may still take about as many candidates as their plans and loops have runs. It has no cache, but holds a few copies of the table, the loops that it has met, and a few lists of counts and of leftovers for each candidate on its way. test/plans.stet runs these:

| Table | Lean plans | Time |
|-|-:|-:|
| A circuit, with cable in batches of a billion | 1 | under 1 ms |
| A refinery of 7 steps, for 100 plastic | 9 | under 1 ms |
| The same, for 1,000 | 80 | 3 ms |
| 2,000 circuits, with a step that recycles them | 1 | under 1 ms |
| 500 parts from five suppliers, on a tight budget | 18 | under 1 ms |
| A billion from a chain of 1,000 steps | 1 | 25 ms |
| A barter ring of 300 traders | 0 | 0.4 s |
| At least 499 cents, in four coins | 19,016 | 1.2 s |

`cheapest` goes through the list once. For those 19,016 plans, it takes 0.2 ms.

Some small tables are slow:
- `solve` takes over 20 seconds on six unrelated items in packs of 3 and 5, which `plan` with no marks answers at once.
- A reaction of nine compounds can take 15 seconds or more.
- Amounts past about 7 × 10^13, once their common factors are out, can make `solve` over a hundred times slower.
- The time to list plans can grow with the square of the list's length. It takes 2 seconds for 25,001 plans, and 8 for 50,001.
- A million candidates can take minutes even if nothing is found, or gigabytes if much is.

## What's proved
These rules hold whenever a call returns an answer. They don't promise that a search ends, or that a search for plans won't fail with `TooLarge`. Where a rule says that nothing is missing or cheaper, that's proved for combinations whose counts each fit in an Int. The proofs take the claims of Stet's own libraries as given.

Of solutions, for every table:
- Every listed solution and cycle balances exactly, and has no negative count.
- Each is indivisible, even in a partial list: no solution contains any other solution, and no cycle any other cycle. None is listed twice.
- A `:complete` list has every indivisible solution and cycle, and one that `:reached_max_size` has all up to that size. `solve` only returns a complete one.
- If something is wanted, `max_candidates` hides no small solution. Every indivisible one of size s is listed once the limit is 4 × s × C(n + s, s), unless s is over `max_size`.
- The pieces of a breakdown come from the lists, and add up exactly to the original.
- With a complete list, `break_down` refuses no solution, except as `TooLarge`.
- `balances` is true exactly when the counts leave what's wanted, with none negative.
- Both lists are in order of size, and then of their counts. Nothing listed is over `max_size`.
- A search tries at most `max_candidates` in all, counting the scout's, and has tried exactly that many if its status is `:reached_max_candidates`.

Of plans, for every table and any marks:
- Every listed plan meets the order, with no negative count, and its leftovers are exactly what it leaves minus what's wanted.
- Each is lean, even in a partial list. None is listed twice, and they're in order of size, and then of their counts.
- A `:complete` list has every lean plan, and one that `:reached_max_size` has all up to that size. `plan` only returns a complete one, and so does `plan_partial` if running no step is a plan.
- `max_candidates` hides no small lean plan, by the same bound as for solutions.
- Nothing listed is over `max_size`. A search tries at most `max_candidates` in all, and exactly that many if its status is `:reached_max_candidates`.
- `trim` returns the first listed plan that's inside the counts. It and the dropped runs add up exactly to the counts, and no dropped count is negative.
- With a complete list, `trim` refuses no plan, except as `TooLarge`.
- `cheapest` returns the listed plan that costs least, and its exact cost. A tie goes to the plan that wastes least, measured by each item's greatest common factor as above, and then to the first. It gives no plan only if the list is empty.
- With a complete list, no plan that meets the order costs less, lean or not. With a list that `:reached_max_size`, no plan up to that size does.

A call only refuses for these reasons:
- `System` refuses just the tables whose lists differ in size. It names the first uneven step, and blames `wanted` only if there's none.
- `solve` and `solve_partial` never refuse a table if the squares of each step's amounts add up to at most 2^63, and those of `wanted` to at most 2^124. That covers any number of steps with up to 900 items and amounts of up to 100 million.
- `balances`, `break_down` and `trim` give `TooLarge` only if all that the counts make and consume of some item comes to 2^127 or more.
- `:not_a_solution` means that the counts don't balance, and `:missing_piece` that they do, but the list is partial.
- `plan_partial` gives `NoSuchItem` just when a mark isn't an item, and names the first such. Its only other refusal is `TooLarge`.
- `:not_a_plan` means that the counts aren't a plan, and `:no_plan_inside` that they are, but no listed plan is inside them.
- `cheapest` refuses costs that aren't one for each step. Otherwise it refuses a negative cost, and names the first. With good costs, it only fails if the cheapest plan's cost doesn't fit in an Int, and then with `TooLarge`.

No call panics, unless a search tries about 2^63 candidates, which would take centuries. Counting those is the one check left at run time that isn't proved to pass. Running out of memory isn't covered.

## What's only tested
- That the search ends (Contejean and Devie prove this on paper), and how much time and memory it takes.
- That tables with larger numbers than those above are solved too. The tests try amounts of up to 2^59 in small tables, and get no refusal.
- That an item's units don't change the search. That dividing them out keeps the same solutions is proved.
- That a search whose `max_size` no candidate reaches says `:complete`, and that one which needs exactly `max_candidates` does.
- That the scout at most doubles the candidates that a search needs, and doesn't change the status that it finishes with.
- What a list holds at `max_candidates`, beyond the small solutions, and that a higher limit never lists fewer. A table of several items is searched in two forms. That they get equal turns, and that what they've found is passed on, is only tested.
- Which breakdown is given when there are several, and which solutions a partial list breaks down beyond what its status promises.
- That the search for plans ends (planner/loops.stet says why it does), and how much time and memory it takes.
- That a lean plan with a count that doesn't fit is refused, and not left out, and that nothing else is refused for its counts. The tests compare drawn production with counts that are worked out in big integers.
- That small tables with a recycling step that loses, with a tight budget, or with no choice and no loop are answered within 10 seconds, whatever the order of the steps. A list of tens of thousands of plans may take longer. That the shortcuts for them lose nothing is proved, as above.
- What a list of plans holds at `max_candidates`, beyond the small ones.
- That a search for plans doesn't refuse ordinary numbers. The tests mix amounts of up to 100 million with small ones, in small tables with a `max_size`, and get no refusal. Without one, such amounts can multiply along a chain of steps into a leftover that doesn't fit. One such plan fails the whole search, even if the others are small.
- That an item's units change neither the search for plans nor which is the cheapest, and that a higher `max_candidates` loses no plan. That dividing the units out keeps the same plans is proved.
- The wording of errors.
- That another project can use the package. test/new_project.sh adds it to a new one by the command above. There it compares what each example on this page prints with its comments, runs the demo and the tests in tests/, and has that project pass `stet prove --thorough`.

The tests also compare the package with published counts, and with a model that tries every small combination, on tables of up to 40 steps and 6 items. Plans are compared with such a model too, and with the solutions of the same table when it has a step to dump each marked item. The cheapest plan is compared with a ranking of the whole list, and with every small plan, lean or not.
