// The solutions that have been found, with an index for asking whether a candidate contains one.
import ./vectors { check_contains }

const lane_count = 16

// A summary of some counts that fits in one vector register. The steps are dealt out to the lanes,
// and each lane has the largest of its counts, or 255 if that's larger. If one combination contains
// another, none of its lanes is smaller, so most comparisons needn't look at the counts.
type Sketch = [u8; lane_count]

fn sketch_of(counts: [Int]) -> Sketch {
  var sketch = [u8(0); lane_count]
  for step, count in counts {
    sketch[step % lane_count] = max(sketch[step % lane_count], u8(min(count, 255)))
  }

  sketch
}

inline fn may_contain(whole: Sketch, part: Sketch) -> Bool {
  var excess: u8 = 0
  for lane in 0..lane_count { excess |= part[lane].saturating_sub(whole[lane]) }
  excess == 0
}

type Entry { sketch: Sketch, position: Size }

pub type Known {
  pub readonly solutions: List<List<Int>> = [],
  // For a step and a positive count, the solutions that run it just that often.
  by_count: Map<(Size, Int), List<Entry>> = Map(),
}

pub fn Known.new() -> Known { Known {} }

pub fn Known.add(edit self, take solution: List<Int>) {
  entry = Entry { sketch: sketch_of(solution), position: @solutions.size }
  for step, count in solution {
    if count > 0 { @by_count.get_or_insert((step, count), []).push(entry) }
  }

  @solutions.push(solution)
}

// Whether counts contains a solution, given that it contained none before this step was last added.
// Any that it contains now must run the step exactly as often as it does.
pub simd fn Known.has_part_of(self, counts: [Int], added_step: Size) -> Bool {
  entries = @by_count.get((added_step, counts[added_step])) else return false
  sketch = sketch_of(counts)

  // The search found the latest ones close to this candidate, so they're the likeliest.
  for entry in reverse entries {
    if may_contain(sketch, entry.sketch) and check_contains(counts, @solutions[entry.position]) {
      return true
    }
  }

  false
}
