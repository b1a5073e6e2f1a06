# Reviews

## 2027-01-09, of 7fa1896
I found no wrong answer and no panic. I found two searches that take minutes on small, ordinary tables.

### What I tried
All of it ran through a built caller, in a separate project that added the package.
- 4,000 small tables built around a known answer, against a brute-force model up to size 7: solutions, cycles, plans, leftovers, and `cheapest` with many ties and with costs near 2^63. All agreed.
- 1,500 tables at 12 limits on candidates, each also in finer units and with its marks repeated. No list or status changed with the units, and no higher limit lost a plan or listed fewer solutions or cycles.
- 3,000 small tables searched for plans with no limits. All but one ended within 3 s, and `solve` with steps to dump the marked items didn't end on that one either.
- Some 600,000 tables that mix small amounts with ones of up to 10^8 or 10^9, to look for needless refusals.
- Cut rolls, reactions, pack sizes, and production with loops for power, seed, boxes and recycling, at growing orders. Also a table of 20,000 steps, and one of 100,000 items.

### Bugs
README.md warns that a search can grow exponentially. I count these two anyway, since each has one answer, and the package's other search finds it in about a second or less.

**1. One recycling step makes the README's circuit plan take minutes.** The last step turns 4 circuits back into 1 iron and 3 cable.

```stet
steps: List<List<Int>> = [[1, 0, 0, 0], [0, 1, 0, 0], [0, -1, 2, 0], [-1, 0, -3, 1], [1, 0, 3, -4]]
list = System(steps, wanted: [0, 0, 0, 2000]).plan(marked: [0, 1, 2, 3])
```

- The right answer is the one plan [2000, 3000, 3000, 2000, 0], within seconds. Recycling only loses material, so no lean plan uses it. `solve` on the same table takes 1.2 s, and without the last step, `plan` for 1,000 takes 21 µs.
- The program gives that plan after **464 s**. For 1,000 circuits it takes 59 s, for 500 it takes 9 s, and for 200, 0.6 s. That's about the cube of the order, so 10,000 would take most of a day.
- Marking only cable, as the README does, is no better (68 s for 1,000). Nor is any other order of the steps (0.4 to 0.7 s for 200).
- A limit of a million candidates lists the plan in 0.3 s, but as a partial list, so `cheapest` can't promise that it's the cheapest.

**2. `solve` takes minutes on six items that have nothing to do with each other.** Each comes in packs of 3 and of 5, and I want exactly 22 of each.

```stet
steps = List.filled_by(12, step => {
  List.filled_by(6, item => if item != step / 2 { 0 } else if step % 2 == 0 { 3 } else { 5 })
})
basis = System(steps, wanted: List.filled(6, 22)).solve()
```

- The right answer is the one solution [4, 2, 4, 2, 4, 2, 4, 2, 4, 2, 4, 2] and no cycles, within seconds. `plan(marked: [])` on the same table gives those counts, as a complete list, in 1.5 ms.
- The program gives it after **135 s**. Four items take 0.1 s.

### For the owner to decide
NOTES.md or README.md names each of these, so I don't count them as bugs. Each could hurt a user.
- **One huge plan costs me the whole list.** The steps are [1, 0, 10^8], [-10^4, 1, 0] and [0, 10^8, 0], I want [0, 10^8, 0], and all are marked. [0, 0, 1] meets the order exactly, but the search fails with `TooLarge`, since the other lean plan leaves 10^20. It does so at 1,000 candidates too, where rule 10 promises that small plan. A `max_size` of 5 lists it. Rule 5 says that ordinary numbers never get this error, and I saw it with no amount over 100,000. Should such a plan be left out, under a status that says so?
- **A count that doesn't fit gives a hang, and not an error.** The steps are [1, 0, 0], [-10^8, 1, 0] and [0, -10^8, 1], I want [0, 0, 10^4], and all are marked. The only plan needs 10^20 runs. I stopped `plan` after 60 s, and by NOTES.md it would go on one run at a time. Rules 5 and 14 read as if it gave `TooLarge`. For 100 in place of 10^4, it answers in 19 µs.
- **One very precise item slows a search a thousandfold, without warning.** Add each compound's mass to the ferrocyanide table of test/large.stet, as a ninth item, which changes no solution. With atomic masses to 9 decimal places it takes 0.14 s. With 12, which is past the 7 × 10^13 in NOTES.md, I stopped it after 150 s. README.md doesn't give that threshold.
- **A harder reaction takes far longer than the README's.** [Cr(N2H4CO)6]4[Cr(CN)6]3 + KMnO4 + H2SO4 → K2Cr2O7 + MnSO4 + CO2 + KNO3 + K2SO4 + H2O also has 9 compounds and one solution. `solve` takes 12 to 31 s, by the order of the elements.
- **Units can decide a tie in cost,** as the open question in NOTES.md says. With the costs [1, 1] and both items marked, the steps [2, 1] and [1, 3] for [1, 1] give [1, 0]. The steps [2000, 1] and [1000, 3] for [1000, 1] give [0, 1].
