// What each step does to the slopes, which is its dot product with every step.
//
// With many steps and few items, these rows would take far more memory than the table does. So each
// is worked out when it's needed, and only so many are kept.
import ../common/equations { Equation, have_steps }
import ../common/vectors { checked_dot, dot, gross_dot, gross_is_within_squares }
import ./headroom { are_modest }
import ./steering { overlap_of }

// How many more numbers may be kept than the table has. They take 256 MB, which holds every row for
// up to 4,096 steps. With much less, a search for short cycles among 3,000 steps is 7 times as
// slow. Each of a table's two forms has this much, and so has the scout.
const spare_room = 1 << 24

pub type Overlaps {
  steps: List<List<Int>>,
  // A row that isn't kept is empty.
  pub readonly rows: List<List<i128>>,
  kept_count: Size,
  max_kept: Size,
}

pub spec fn Overlaps.is_accurate(self, equations: [Equation], step_count: Int) -> Bool {
  have_steps(equations, step_count)
    and @steps.size == step_count
    and @rows.size == step_count
    and (every step, amounts in @steps { amounts == equations.map(each => each.amount(step)) })
    and every step, row in @rows { row.is_empty() or is_row(row, equations, step_count, step) }
}

pub spec fn is_row(row: [i128], equations: [Equation], step_count: Int, step: Int) -> Bool {
  row.size == step_count
    and every other in 0..step_count { row[other] == overlap_of(equations, step, other) }
}

pub fn Overlaps.new(equations: [Equation], step_count: Size) -> Overlaps {
  proved require have_steps(equations, step_count)
  claim result.is_accurate(equations, step_count)

  Overlaps {
    steps: List.filled_by(step_count, step => equations.map(equation => equation.amounts[step])),
    rows: List.filled(step_count, List<i128>()),
    kept_count: 0,
    max_kept: equations.size + spare_room / max(step_count, 1),
  }
}

// Makes sure that a step's row is kept, which may drop the others.
pub fn Overlaps.keep_row(edit self, step: Size, equations: ProofOnly<List<Equation>>) {
  proved require step < @rows.size and @is_accurate(equations, @rows.size)
  claim if succeeds {
    @is_accurate(equations, old @rows.size) and is_row(@rows[step], equations, @rows.size, step)
  }

  claim if are_modest(equations, old @rows.size) { succeeds }

  if not @rows[step].is_empty() { return }

  // The search stays with a few steps for a long time, so it soon has those rows again.
  if @kept_count >= @max_kept {
    @rows = List.filled(@rows.size, List<i128>())
    @kept_count = 0
  }

  @rows[step] = @work_out_row(step, equations)
  @kept_count += 1
}

fn Overlaps.work_out_row(self, step: Size, equations: ProofOnly<List<Equation>>) -> List<i128> {
  proved require step < @steps.size and @is_accurate(equations, @steps.size)
  claim if succeeds { is_row(result, equations, @steps.size, step) }
  claim if are_modest(equations, @steps.size) { succeeds }

  prove every at in 0..@steps.size {
    every other in 0..@steps.size {
      dot(@steps[at], @steps[other]) == overlap_of(equations, at, other)
    }
  }

  prove every other in 0..@steps.size {
    2 * gross_dot(@steps[step], @steps[other])
      <= overlap_of(equations, step, step) + overlap_of(equations, other, other)
  } by {
    gross_is_within_squares(@steps[step], @steps[other], equations.size)
  }

  @steps.map(other => checked_dot(@steps[step], other))
}
