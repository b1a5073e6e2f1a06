// A combination that's being grown, and the numbers that say which way to grow it.
import ../common/equations { Equation, have_steps }
import ../common/overflow { checked_sum, count_one }
import ../common/vectors { contains, is_one_more }
import ./headroom { are_modest, most_imbalance, start_has_room, step_has_room }
import ./overlaps { Overlaps }
import ./steering { imbalance_after_adding, imbalance_of, slope_after_adding, slope_of }

pub data Candidate {
  counts: List<Int>,
  size: Int,  // The sum of the counts.
  // A frozen step can't be added again, since another candidate covers what that would lead to.
  is_frozen: List<Bool>,
  slopes: List<i128>,
  imbalance: i128,
}

// Whether the numbers that a candidate keeps up to date are those of its counts.
pub spec fn Candidate.is_accurate(self, equations: [Equation], step_count: Int) -> Bool {
  @counts.size == step_count
    and @is_frozen.size == step_count
    and @slopes.size == step_count
    and (every count in @counts { count >= 0 })
    and @size == @counts.sum()
    and @imbalance == imbalance_of(equations, @counts)
    and every step in 0..step_count { @slopes[step] == slope_of(equations, @counts, step) }
}

// Whether the imbalance has grown slowly enough that it can never overflow.
pub spec fn Candidate.has_room(self) -> Bool { @imbalance <= most_imbalance(@size) }

// Whether this is where a search begins, with no step run and none frozen.
pub spec fn Candidate.is_start(self, equations: [Equation], step_count: Int) -> Bool {
  @is_accurate(equations, step_count)
    and (every step in 0..step_count { @counts[step] == 0 and not @is_frozen[step] })
    and (not are_modest(equations, step_count) or @has_room())
}

// The combination that runs no step.
pub fn Candidate.empty(equations: [Equation], step_count: Size) -> Candidate {
  proved require have_steps(equations, step_count)
  claim if succeeds { result.is_start(equations, step_count) }
  claim if are_modest(equations, step_count) { succeeds }

  counts = List.filled(step_count, 0)
  var slopes = List.filled(step_count, i128(0)), imbalance: i128 = 0
  for at, equation in equations {
    surplus = -i128(equation.wanted)
    prove surplus == equation.surplus(counts)
    proof start_has_room(equations, counts, at + 1)

    imbalance = checked_sum(imbalance, surplus * surplus)
    for step in 0..step_count {
      invariant every other in 0..step_count {
        slopes[other]
          == slope_of(equations[..if other < step { at + 1 } else { at }], counts, other)
      }

      prove slope_of(equations[..at + 1], counts, step)
        == slopes[step] + surplus * equation.amounts[step]
      slopes[step] = checked_sum(slopes[step], surplus * equation.amounts[step])
    }
  }

  Candidate { counts, size: 0, is_frozen: List.filled(step_count, false), slopes, imbalance }
}

pub spec fn Candidate.is_helpful(self, step: Int) -> Bool {
  @is_frozen.get(step) == false
    and @slopes.get(step) is some(slope)
    and (slope < 0 or @imbalance == 0)
}

pub spec fn Candidate.is_first_helpful(self, step: Int) -> Bool {
  @is_helpful(step) and every earlier in 0..step { not @is_helpful(earlier) }
}

// Whether the candidate could grow into these counts.
pub spec fn Candidate.leads_to(self, counts: [Int]) -> Bool {
  contains(counts, @counts)
    and every step, count in counts { @is_frozen.get(step) != true or count == @counts[step] }
}

// Returns the last step before this position that isn't frozen and works against the imbalance.
pub fn Candidate.helpful_step_before(self, end: Size) -> Size? {
  proved require end <= @slopes.size == @is_frozen.size
  claim if result is some(step) { step < end and @is_helpful(step) }
  claim every step in (result else -1) + 1..end { not @is_helpful(step) }

  for step in reverse 0..end {
    if @points_back(step) and not @is_frozen[step] { return step }
  }

  none
}

pub fn Candidate.freeze_helpful_steps_before(edit self, end: Size) {
  proved require end <= @slopes.size == @is_frozen.size
  claim @is_frozen_from(old self, end)

  for step in 0..end {
    if @points_back(step) { @is_frozen[step] = true }
  }
}

// Whether this is the other candidate, with its helpful steps before this position frozen.
pub spec fn Candidate.is_frozen_from(self, other: Candidate, end: Int) -> Bool {
  identical(self, Candidate { ..other, is_frozen: @is_frozen })
    and @is_frozen.size == other.is_frozen.size
    and every step, is_frozen in @is_frozen {
      is_frozen == (other.is_frozen[step] or (step < end and other.is_helpful(step)))
    }
}

// When nothing is wanted there's no imbalance at first, so then any step will do.
inline fn Candidate.points_back(self, step: Size) -> Bool {
  require step < @slopes.size

  @slopes[step] < 0 or @imbalance == 0
}

pub fn Candidate.add(
  edit self,
  step: Size,
  edit overlaps: Overlaps,
  equations: ProofOnly<List<Equation>>,
) {
  proved require step < @counts.size and @is_accurate(equations, @counts.size)
  proved require overlaps.is_accurate(equations, @counts.size)
  claim if succeeds {
    @is_accurate(equations, @counts.size) and @is_frozen == old @is_frozen
  }

  claim if succeeds { is_one_more(@counts, old @counts, step) }
  claim if succeeds { overlaps.is_accurate(equations, @counts.size) }

  spec is_safe = are_modest(equations, old @counts.size)
    and (old self).has_room()
    and (old self).is_helpful(step)
  claim if is_safe { succeeds and @has_room() }

  proof if is_safe { step_has_room(equations, @counts, @size, step) }
  slope_before = @slopes[step]
  overlaps.keep_row(step, equations)
  for other, overlap in overlaps.rows[step] {
    invariant every at in 0..@slopes.size {
      @slopes[at] == old @slopes[at] + if at < other { overlaps.rows[step][at] } else { 0 }
    }

    @slopes[other] = checked_sum(@slopes[other], overlap)
  }

  // This is (r + a)² - r² = r·a + (r + a)·a, where r is the surpluses and a is the step.
  @imbalance = checked_sum(@imbalance, checked_sum(slope_before, @slopes[step]))
  count_one(edit @counts[step])
  count_one(edit @size)

  proof imbalance_after_adding(equations, old @counts, @counts, step)
  prove every other in 0..@counts.size {
    @slopes[other] == slope_of(equations, @counts, other)
  } by {
    slope_after_adding(equations, old @counts, @counts, step, other)
  }
}
