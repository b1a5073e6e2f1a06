# Notes

## Open questions about the spec
- Should `solve` refuse a solution whose counts don't fit in an Int, as `plan` does? Rule 5 reads that way, but README.md promises, with a proof, that `solve` never refuses amounts of up to 100 million. So on a line of 20 steps that each consume ten, it runs on until a limit stops it.
- Is it enough that a too-large count is refused within 10 seconds in all but two kinds of table with one maker for each item and no loop? One has an unmarked by-product or stock, which can hide a subset sum, so no method is known that's always quick. The other has hundreds of unmarked items in a row whose batches have to come out even. README.md names both.

## Rules that must always hold
1. Every solution that I get balances exactly, and has no negative count.
2. Every solution that I get is indivisible: it contains no other, and isn't listed twice, even when the search hasn't found the cycles yet.
3. A list is called complete only when no candidates remain, and then every solution can be built from it.
4. The pieces of a breakdown come from the list, and add up exactly to what I gave.
5. A number that's too large, a leftover or a lean plan's count included, gets me an error, and never a wrong answer. Ordinary numbers never get that error.
6. A search keeps to the limits that I set.
7. No input makes a call panic.
8. A long, thin table doesn't take memory for each pair of its steps or items, beyond a cache of fixed size.
9. The units that I count an item in change neither the answer, nor the search for it, nor which plan is the cheapest. They only scale that item's leftovers.
10. A limit on candidates never hides a solution for my wanted result, or a lean plan, that's small enough for that limit. In a table of n steps, one of size s is listed at 4 × s × C(n + s, s) candidates, unless s is over `max_size`.
11. Every plan that I get meets my order, and its leftovers are exactly what would be left.
12. Every plan that I get is lean, even in a partial list: no runs can be dropped from it, singly or together.
13. A list of plans keeps to my limits, and is called complete only when it has every lean plan.
14. Without limits, a search for plans always ends, also when steps feed each other in a loop and there's no plan.
15. A trimmed plan comes from the list, and it and the dropped runs add up exactly to what I gave. A complete list trims every plan.
16. A separate project can add the package as README.md says, and use everything that it shows. Each example there prints what it says it does. The package's own checks fail whenever that isn't so.
17. The cheapest plan that I get is from the list, its cost is exact, and no listed plan costs less.
18. If the list is complete, no plan that meets my order costs less than that one, whether it's lean or not.

## Other rules
- Solutions and cycles are two lists, and each is free of containment within itself. For `x - y = 1`, the cycle (1, 1) contains the solution (1, 0), and both are listed.
- There's no limit unless the caller sets one.
- There's no limit on time. A caller with a deadline can use `tasks.isolated`, but gets no partial list from it.
- A partial list needn't break down every sum of its own pieces. It refuses with "no breakdown was found in this partial list, but a complete list would give one".
- A step "reduces the imbalance" if it points against the surpluses, even if one whole step overshoots. Refusing those would miss solutions, such as (3, 2) for `2x = 3y`.
- Solutions of the same size are in order of their counts.
- A wanted result gets a share of `max_candidates`: every second candidate goes to the scout, until it has none left to try. The rest go to the cycles, and then to the solutions of any size. Only those searches can finish the list, and they do within twice the candidates that they'd take alone.
- If the scout's numbers don't fit in 128 bits, the search goes on without it. Should it then reach `max_candidates`, the call fails with `TooLarge`, since a list could break rule 10.
- A table of several items is searched in two forms by turns, and both count toward `max_candidates`. At that limit, the cycles come from the one that has found more, so a higher limit may list other cycles, though never fewer. The solutions for a wanted result are all that either form or the scout has found.
- The second form is left out if the amounts, without their common factors, come to more than about 7 × 10^13. Such a table may take far longer.
- A table leaves no choice if, time after time, some item has just one step whose count isn't known. Working those counts out is part of setting up, so a table of that kind with no solution is complete under any limits.
- `max_candidates` doesn't limit setting up, which takes time in proportion to the table's size, times the number of steps or of items, whichever is less.
- A breakdown takes out each cycle as often as it fits, in the list's order. It needn't have the fewest pieces.
- If nothing is wanted, counts of all zeros balance, and break down into no pieces.
- If running no step is already a plan, it's listed, though it's never listed as a solution. So with nothing wanted, it's the only lean plan.
- `TooLarge` is one error for both limits, 128 bits for a sum of products and 64 for a plan's count, a leftover or the cheapest plan's cost. Its text is always "the numbers are too large to work with", and README.md gives both limits.
- A leftover is an Int. If a plan that would be listed has a larger one, the whole call fails with `TooLarge`. Counts that are given to be trimmed may leave more than that.
- A search for plans gives every second candidate to a scout too, if `max_candidates` is set. A higher `max_candidates` never loses a plan.
- At `max_candidates`, a plan that has been found is held back while a smaller one might still be found inside it. So one more candidate may add many plans to the list.
- Runs that are forced count as one candidate, however many they are. So a plan may be listed that's far larger than `max_candidates`.
- A table of several items is searched for plans in two styles by turns, and both count toward `max_candidates`. The first to finish decides the status, and the scout never does. If the numbers of any of the three don't fit in 128 bits, the call fails with `TooLarge`.
- Such a table is also searched in a slower style that weighs the items together. It gets one candidate in every 32 + 2 × steps × items, and may be the first to finish. A list at `max_candidates` takes no plans from it, and if its numbers don't fit, the search goes on without it.
- Any limit, however high, turns off the refusal of a count that's too large, and the search in numbers of any size that finds it. So an order that's answered at once with no limits may get a partial list with one.
- A tie in cost is settled among the listed plans only. A plan that isn't lean may cost the same and waste less, if a free step uses up leftovers.
