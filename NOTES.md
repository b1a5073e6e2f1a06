# Notes

## Rules that must always hold
1. Every solution that I get balances exactly. Every plan meets my order, and its leftovers are exactly what would be left. Neither has a negative count.
2. Every solution that I get is indivisible, and every plan is lean: no runs can be dropped from it, singly or together. None is listed twice. That holds in a partial list too, even before the search has found the cycles.
3. A list is called complete only when no candidates remain. Then every solution can be built from it, or it has every lean plan and trims every plan.
4. The pieces of a breakdown come from the list, and so does a trimmed plan. The pieces, or that plan and the dropped runs, add up exactly to what I gave.
5. The cheapest plan that I get is from the list, its cost is exact, and no listed plan costs less. If the list is complete, no plan that meets my order costs less, whether it's lean or not.
6. A search keeps to the limits that I set.
7. A limit on candidates never hides a solution for my wanted result, or a lean plan, that's small enough for that limit. In a table of n steps, any list that I get at 4 × s × C(n + s, s) candidates has those of size s, unless s is over `max_size`.
8. A number that's too large never gets me a wrong answer, and ordinary numbers are never refused as too large.
   - A search for plans is refused if a plan that it would list has a leftover that doesn't fit in an Int. With no limits, it's also refused once it finds a lean plan with such a count. Amounts that multiply up to one of those aren't ordinary, however small each is.
   - `solve` doesn't refuse a solution for its counts. It goes on until a limit stops it, and doesn't call that list complete. It never refuses a table of up to 900 items with amounts of up to 100 million.
9. Without limits, a search for plans ends, also when steps feed each other in a loop and there's no plan. The exception is a lean plan with a count that doesn't fit, in the kinds of table that README.md names, where the search may run on and not refuse it.
10. No input makes a call panic.
11. A long, thin table doesn't take memory for each pair of its steps or items, beyond a cache of fixed size.
12. The units that I count an item in change neither the answer, nor the search for it, nor which plan is the cheapest. They only scale that item's leftovers.
13. A separate project can add the package as README.md says, and use everything that it shows. Each example there prints what it says it does. The package's own checks fail whenever that isn't so.

## Other rules
- Solutions and cycles are two lists, and each is free of containment within itself. For `x - y = 1`, the cycle (1, 1) contains the solution (1, 0), and both are listed.
- A step "reduces the imbalance" if it points against the surpluses, even if one whole step overshoots. Refusing those would miss solutions, such as (3, 2) for `2x = 3y`.
- A breakdown takes out each cycle as often as it fits, in the list's order. It needn't have the fewest pieces. If nothing is wanted, counts of all zeros balance, and break down into no pieces.
- Counts that are given to be trimmed may leave more than fits in an Int.
- `TooLarge` always reads "the numbers are too large to work with", and `:missing_piece` reads "no breakdown was found in this partial list, but a complete list would give one".
- A table leaves no choice if, time after time, some item has just one step whose count isn't known. `solve_partial` works those counts out as it sets up, so such a table with no solution is complete under any limits. One whose solution has more runs than `max_candidates` is searched like any other.
- `max_candidates` doesn't limit setting up, which takes time in proportion to the table's size, times the number of steps or of items, whichever is less.
- Several searches take turns, and share `max_candidates`. The first to finish decides the status. Every second candidate goes to a scout for the small answers that rule 7 promises, until it has none left to try. The scout never finishes a list.
- A search for solutions looks for the cycles first, and a table of several items is searched in two forms. At `max_candidates`, the cycles come from the form that has found more, so a higher limit may list other cycles. The solutions for a wanted result are all that either form or the scout has found.
- If the numbers of the scout for solutions don't fit in 128 bits, the search goes on without it. Should it then reach `max_candidates`, the call fails with `TooLarge`, since a list could break rule 7.
- A table of several items is searched for plans in three styles. If the numbers of the scout or of the two quick styles don't fit in 128 bits, the call fails with `TooLarge`. The slow style gets one candidate in every 32 + 2 × steps × items. A list at `max_candidates` takes no plans from it, and if its numbers don't fit, the search goes on without it.
- Runs that a plan has no choice about count as one candidate, however many they are. So a plan may be listed that's far larger than `max_candidates`.
- At `max_candidates`, a plan that has been found is held back while a smaller one might still be found inside it. So one more candidate may add many plans to the list.
