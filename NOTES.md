# Notes

## Open questions about the spec
- **Does "no returned solution contains another" compare a cycle with a solution for a wanted result?** It can't. For `x - y = 1` the one basic solution is (1, 0), and the cycle (1, 1) contains it, yet both are needed to build (2, 1). So they come in two lists, and the rule holds within each. No solution for a wanted result contains a cycle either.
- **When would candidates remain?** SPEC.md gives no limit, so there is none unless the caller sets one.

## Rules that must always hold
1. Every solution that I get balances exactly, and has no negative count.
2. Every solution that I get is indivisible: it contains no other, and isn't listed twice.
3. A list is called complete only when no candidates remain, and then every solution can be built from it.
4. The pieces of a breakdown come from the list, and add up exactly to what I gave.
5. A number that's too large gets me an error, and never a wrong answer. Ordinary numbers never get that error.
6. A search keeps to the limits that I set.
7. No input makes a call panic.

## Other rules
- A step "reduces the imbalance" if it points against the surpluses, even if one whole step overshoots. Refusing those would miss solutions, such as (3, 2) for `2x = 3y`.
- Solutions of the same size are in order of their counts.
- Cycles are searched for before the solutions for a wanted result, and both count toward `max_candidates`. So a search that stops there may have no solutions yet, and those that it has needn't be the smallest.
- A table of several items is searched in two forms by turns, and both count toward `max_candidates`. At that limit, the list comes from the one that has found more.
- `max_candidates` doesn't limit setting up, which takes time in proportion to items × (steps + items)².
- A breakdown takes out each cycle as often as it fits, in the list's order. It needn't have the fewest pieces, and with a partial list it may fail where another order would have worked.
- If nothing is wanted, counts of all zeros balance, and break down into no pieces.
