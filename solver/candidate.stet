// A combination that's being grown, and the numbers that say which way to grow it.
//
// A combination's imbalance is the sum of the squares of each item's surplus. A step's slope is the
// dot product of what it makes with those surpluses, so it's negative if the step works against
// them.
import ./equations { Equation }
import ./vectors { checked_dot, checked_sum }

pub data Candidate {
  counts: List<Int>,
  size: Int,  // The sum of the counts.
  // A frozen step can't be added again, since another candidate covers what that would lead to.
  is_frozen: List<Bool>,
  slopes: List<i128>,
  imbalance: i128,
}

// What each step does to the slopes: the dot product of every step with every other.
pub type Overlaps { rows: List<List<i128>> }

pub fn Overlaps.new(equations: [Equation], step_count: Size) -> Overlaps {
  steps = List.filled_by(step_count, step => equations.map(equation => equation.amounts[step]))
  Overlaps { rows: steps.map(step => steps.map(other => checked_dot(step, other))) }
}

// The combination that runs no step.
pub fn Candidate.empty(equations: [Equation], step_count: Size) -> Candidate {
  var slopes = List.filled(step_count, i128(0)), imbalance: i128 = 0
  for equation in equations {
    surplus = -i128(equation.wanted)
    imbalance = checked_sum(imbalance, surplus * surplus)
    for step in 0..step_count {
      slopes[step] = checked_sum(slopes[step], surplus * equation.amounts[step])
    }
  }

  counts = List.filled(step_count, 0)
  Candidate { counts, size: 0, is_frozen: List.filled(step_count, false), slopes, imbalance }
}

// Returns the first step, from this one on, that isn't frozen and works against the imbalance.
// When nothing is wanted there's no imbalance at first, so then any step will do.
pub fn Candidate.helpful_step(self, from: Size) -> Size? {
  for step in from..@slopes.size {
    if (@slopes[step] < 0 or @imbalance == 0) and not @is_frozen[step] { return step }
  }

  none
}

pub fn Candidate.add(edit self, step: Size, overlaps: Overlaps) {
  slope_before = @slopes[step]
  for other, overlap in overlaps.rows[step] {
    @slopes[other] = checked_sum(@slopes[other], overlap)
  }

  // This is (r + a)² - r² = r·a + (r + a)·a, where r is the surpluses and a is the step.
  @imbalance = checked_sum(@imbalance, checked_sum(slope_before, @slopes[step]))
  @counts[step] += 1
  @size += 1
}
