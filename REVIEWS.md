# Reviews

## 2027-01-09, second review, of f3ecfd3
I found no wrong answer and no panic. I found three more searches that take minutes on small, ordinary tables. The code is the same as in the first review, below, so its two bugs are still open.

### What I tried
All of it ran through built callers, in separate projects that added the package.
- 12,000 small tables against a brute-force model, under either limit or both. Some had no steps, no items, or a repeated, reversed or empty step, and a third had amounts at the ends of Int. Each list was given 11 sets of counts for `break_down` or `trim`, good and bad. All lists, pieces, trimmed plans and refusals of counts agreed. 63 searches gave `TooLarge`, all with amounts over 2^30.
- 20,000 searches for plans with no limits, on up to 6 steps, 8,000 of them barter with a stock. Each ended within 3 s, and none was refused.
- Tight stocks, long production lines, markets and lists of 100,000 plans or more, at growing sizes and with the steps in other orders. I measured memory on thin tables of up to 4,000 steps.
- As a caller: a CPU limit from `tasks.isolated` stops both searches on time, four tasks can price one list at once, a `PlanList` or a `System` can't be forged, and `stet prove deps` passes.

### Bugs
README.md warns that a search can grow exponentially. I count these anyway, since each has one answer that can be worked out by hand, and the package gives such an answer in under a millisecond when it's asked a little differently. The times are with up to four searches running on four cores.

**1. `plan` takes minutes to spend a tight budget, on five steps and two items.** Five suppliers sell a part at 2, 3, 4, 5 and 6. I have 1,000 to spend, and want 500 parts.

```stet
steps: List<List<Int>> = [[-2, 1], [-3, 1], [-4, 1], [-5, 1], [-6, 1]]
list = System(steps, wanted: [-1000, 500]).plan(marked: [0, 1])
```

- The right answer is the one plan [500, 0, 0, 0, 0], within seconds, since any dearer part breaks the budget. `solve` with the steps [-1, 0] and [0, -1] added, to dump both items, finds it in 0.1 ms. That's the workaround that plans were meant to replace.
- The program gives that plan after **336 s**. For 200 parts and a budget of 400 it takes 8 s, and for 100 it takes 0.5 s, so it's about the fourth power of the order.
- For 200 parts, two other orders of the steps take 3 to 4 s, and a budget of 405, which has 18 plans, takes 7 s.
- A limit of a million candidates lists no plan, so `cheapest` gives none.

**2. `solve` takes minutes on a plain production line.** Each of 20 steps turns one of an item into one of the next, and I want 1,000 of the last. There's no choice and no loop.

```stet
line = List.filled_by(20, step => {
  List.filled_by(20, item => Int(item == step) - Int(item == step - 1))
})
basis = System(line, wanted: List.filled(19, 0) + [1000]).solve()
```

- The right answer is the one solution that runs each step 1,000 times, and no cycles, within seconds. `plan(marked: [])` gives those counts in 20 µs.
- The program gives it after **230 s**. Lines of 12, 14 and 16 steps take 0.6, 2.4 and 11 s, so each step doubles the time. A line of 30 takes 21 s for an order of just 10.
- Reversing or shuffling the steps changes nothing (22 to 24 s for an order of 100).

**3. `plan` takes minutes on that line if it makes its own power.** Each step uses 1 power, and a generator burns 1 of the first item for 10. Every item has just one step that makes it.

```stet
powered = line.map(step => step + [-1]) + [[-1] + List.filled(19, 0) + [10]]
system = System(powered, wanted: List.filled(19, 0) + [100_000, 0])
list = system.plan(marked: List.filled_by(21, item => item))
```

- The right answer is one plan, within seconds: 322,223 runs of the first step, 100,000 of each of the next 19, and 222,223 of the generator. README.md says that where just one step can supply an item, all those runs are added as one candidate. If the generator needs no fuel, the search takes 38 µs.
- The program gives that plan after **146 s**. The time is in proportion to the order: 1 s for 1,000, and 12 s for 10,000. Reversing the steps or marking only power is no better (10 s for 10,000).
- A limit of a million candidates lists no plan.

### For the owner to decide
README.md names each of these, so I don't count them as bugs. Each could hurt a user who follows its advice to set `max_candidates`, or takes its timings as a guide.
- **A long list of plans takes the square of its length.** Two machines that make the same part, `System([[1], [1]], wanted: [200_000]).plan([0])`, have 200,001 plans, and listing them takes 157 s. For 25,000 it takes 1.7 s. For an order of a million, a limit of a million candidates takes 237 s.
- **A million candidates can take minutes even when nothing is found.** With 100 steps of [2] and 100 of [-2], [1] wanted and no marks, I stopped `plan_partial` after 60 s. README.md only says that candidates slow down as solutions are found. `solve_partial` completes that table in 0.1 s.
- **A million candidates can take 12 GB.** With 800 steps of [2] and 800 of [-2], and [1] wanted, `solve_partial` lists 498,576 cycles of 1,600 counts each. No limit bounds the size of the answer.
- **A plan of three runs can take over five minutes.** 24 sellers ask 5 to 28, as [-5, 1] and so on, and 24 buyers pay 1 to 4, six at each price, as [1, -1] and so on. I want [-15, 3], with both items marked. The only plan buys three at 5. I stopped `plan` after 300 s. With 20 of each it takes 13 to 17 s, and without the buyers, 0.1 ms.

## 2027-01-09, of 7fa1896
I found no wrong answer and no panic. I found two searches that take minutes on small, ordinary tables.

### What I tried
All of it ran through a built caller, in a separate project that added the package.
- 4,000 small tables built around a known answer, against a brute-force model up to size 7: solutions, cycles, plans, leftovers, and `cheapest` with many ties and with costs near 2^63. All agreed.
- 1,500 tables at 12 limits on candidates, each also in finer units and with its marks repeated. No list or status changed with the units, and no higher limit lost a plan or listed fewer solutions or cycles.
- 3,000 small tables searched for plans with no limits. All but one ended within 3 s, and `solve` with steps to dump the marked items didn't end on that one either.
- Some 600,000 tables that mix small amounts with ones of up to 10^8 or 10^9, to look for needless refusals.
- Cut rolls, reactions, pack sizes, and production with loops for power, seed, boxes and recycling, at growing orders. Also a table of 20,000 steps, and one of 100,000 items.

### Bugs
README.md warns that a search can grow exponentially. I count these two anyway, since each has one answer, and the package's other search finds it in about a second or less.

**1. One recycling step makes the README's circuit plan take minutes.** The last step turns 4 circuits back into 1 iron and 3 cable.

```stet
steps: List<List<Int>> = [[1, 0, 0, 0], [0, 1, 0, 0], [0, -1, 2, 0], [-1, 0, -3, 1], [1, 0, 3, -4]]
list = System(steps, wanted: [0, 0, 0, 2000]).plan(marked: [0, 1, 2, 3])
```

- The right answer is the one plan [2000, 3000, 3000, 2000, 0], within seconds. Recycling only loses material, so no lean plan uses it. `solve` on the same table takes 1.2 s, and without the last step, `plan` for 1,000 takes 21 µs.
- The program gives that plan after **464 s**. For 1,000 circuits it takes 59 s, for 500 it takes 9 s, and for 200, 0.6 s. That's about the cube of the order, so 10,000 would take most of a day.
- Marking only cable, as the README does, is no better (68 s for 1,000). Nor is any other order of the steps (0.4 to 0.7 s for 200).
- A limit of a million candidates lists the plan in 0.3 s, but as a partial list, so `cheapest` can't promise that it's the cheapest.

**2. `solve` takes minutes on six items that have nothing to do with each other.** Each comes in packs of 3 and of 5, and I want exactly 22 of each.

```stet
steps = List.filled_by(12, step => {
  List.filled_by(6, item => if item != step / 2 { 0 } else if step % 2 == 0 { 3 } else { 5 })
})
basis = System(steps, wanted: List.filled(6, 22)).solve()
```

- The right answer is the one solution [4, 2, 4, 2, 4, 2, 4, 2, 4, 2, 4, 2] and no cycles, within seconds. `plan(marked: [])` on the same table gives those counts, as a complete list, in 1.5 ms.
- The program gives it after **135 s**. Four items take 0.1 s.

### For the owner to decide
NOTES.md or README.md names each of these, so I don't count them as bugs. Each could hurt a user.
- **One huge plan costs me the whole list.** The steps are [1, 0, 10^8], [-10^4, 1, 0] and [0, 10^8, 0], I want [0, 10^8, 0], and all are marked. [0, 0, 1] meets the order exactly, but the search fails with `TooLarge`, since the other lean plan leaves 10^20. It does so at 1,000 candidates too, where rule 10 promises that small plan. A `max_size` of 5 lists it. Rule 5 says that ordinary numbers never get this error, and I saw it with no amount over 100,000. Should such a plan be left out, under a status that says so?
- **A count that doesn't fit gives a hang, and not an error.** The steps are [1, 0, 0], [-10^8, 1, 0] and [0, -10^8, 1], I want [0, 0, 10^4], and all are marked. The only plan needs 10^20 runs. I stopped `plan` after 60 s, and by NOTES.md it would go on one run at a time. Rules 5 and 14 read as if it gave `TooLarge`. For 100 in place of 10^4, it answers in 19 µs.
- **One very precise item slows a search a thousandfold, without warning.** Add each compound's mass to the ferrocyanide table of test/large.stet, as a ninth item, which changes no solution. With atomic masses to 9 decimal places it takes 0.14 s. With 12, which is past the 7 × 10^13 in NOTES.md, I stopped it after 150 s. README.md doesn't give that threshold.
- **A harder reaction takes far longer than the README's.** [Cr(N2H4CO)6]4[Cr(CN)6]3 + KMnO4 + H2SO4 → K2Cr2O7 + MnSO4 + CO2 + KNO3 + K2SO4 + H2O also has 9 compounds and one solution. `solve` takes 12 to 31 s, by the order of the elements.
- **Units can decide a tie in cost,** as the open question in NOTES.md says. With the costs [1, 1] and both items marked, the steps [2, 1] and [1, 3] for [1, 1] give [1, 0]. The steps [2000, 1] and [1000, 3] for [1000, 1] give [0, 1].
