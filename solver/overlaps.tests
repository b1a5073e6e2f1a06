type Step = Int where 0 <= it < 4

const two_items: List<Equation> = [
  Equation { amounts: [1, -2, 0, 3], wanted: 0 },
  Equation { amounts: [2, 1, -1, 0], wanted: 0 },
]

const all_rows: List<List<i128>> = [[5, 0, -2, 3], [0, 5, -1, -6], [-2, -1, 1, 0], [3, -6, 0, 9]]

test "a row of overlaps is right even after it was dropped, and only so many are kept" (
  asked: List<Step>,
) {
  var overlaps = Overlaps { ..Overlaps(two_items, 4), max_kept: 2 }
  for step in asked {
    overlaps.keep_row(step, proof_only(two_items))
    expect overlaps.rows[step] == all_rows[step]
    expect overlaps.rows.count(row => not row.is_empty()) <= 2
  }
}
