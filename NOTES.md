# Notes

## Open questions about the spec
- **Does "no returned solution contains another" compare a cycle with a solution for a wanted result?** It can't. For `x - y = 1` the one basic solution is (1, 0), and the cycle (1, 1) contains it, yet both are needed to build (2, 1). So they come in two lists, and the rule holds within each. No solution for a wanted result contains a cycle either.
- **When would candidates remain?** SPEC.md gives no limit, so there is none unless the caller sets one.
- **Should a wanted result get a share of `max_candidates`?** Today the cycles are searched for first, and may use it all. `System([[1], [-10_000_000]], wanted: [1])` lists nothing after a million candidates, though one step solves it. Setting `max_size` gets round that. Sharing the limit would find such solutions, but would waste candidates on going round cycles that aren't known yet.
- **Should a partial list break down every sum of its own pieces?** Today it takes out each cycle as often as it fits, and never goes back. `System([[4], [-2], [2], [-3]])` with `max_size: 5` lists (1, 0, 1, 2) and (2, 1, 0, 2), but refuses their sum as `:missing_piece`. Trying other orders can take exponential time, and would need a limit of its own. A complete list isn't affected.
- **Should there be a limit on time?** `max_candidates` only counts candidates. Setting up a ring of 2,000 traders takes 10 s before the first, and each takes longer as solutions pile up: equal sums of numbers up to 40 take 1 s for a million, and 20 s for four million. For now, a caller with a deadline can use `tasks.isolated`, but gets no partial list from it.

## Rules that must always hold
1. Every solution that I get balances exactly, and has no negative count.
2. Every solution that I get is indivisible: it contains no other, and isn't listed twice.
3. A list is called complete only when no candidates remain, and then every solution can be built from it.
4. The pieces of a breakdown come from the list, and add up exactly to what I gave.
5. A number that's too large gets me an error, and never a wrong answer. Ordinary numbers never get that error.
6. A search keeps to the limits that I set.
7. No input makes a call panic.
8. A long, thin table doesn't take memory for each pair of its steps or items, beyond a cache of fixed size.
9. The units that I count an item in change neither the answer nor the search for it.

## Other rules
- A step "reduces the imbalance" if it points against the surpluses, even if one whole step overshoots. Refusing those would miss solutions, such as (3, 2) for `2x = 3y`.
- Solutions of the same size are in order of their counts.
- Cycles are searched for before the solutions for a wanted result, and both count toward `max_candidates`. So a search that stops there may have no solutions yet, and those that it has needn't be the smallest.
- A table of several items is searched in two forms by turns, and both count toward `max_candidates`. At that limit, the list comes from the one that has found more, so a higher limit may list other solutions, though never fewer.
- The second form is left out if the amounts, without their common factors, come to more than about 7 × 10^13. Such a table may take far longer.
- `max_candidates` doesn't limit setting up, which takes time in proportion to the table's size, times the number of steps or of items, whichever is less.
- A breakdown takes out each cycle as often as it fits, in the list's order. It needn't have the fewest pieces.
- If nothing is wanted, counts of all zeros balance, and break down into no pieces.
