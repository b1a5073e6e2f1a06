// The combinations that a search has found, which may be solutions, cycles or plans, with an index
// for asking whether a candidate contains one.
import ./vectors { check_contains, contains, contains_any }

const lane_count = 16

// A summary of some counts that fits in one vector register. The steps are dealt out to the lanes,
// and each lane has the largest of its counts, or 255 if that's larger. If one combination contains
// another, none of its lanes is smaller, so most comparisons needn't look at the counts.
type Sketch = [u8; lane_count]

spec fn lane_value(counts: [Int], lane: Int) -> Int {
  last = counts.last() else return 0
  before = lane_value(counts[..counts.size - 1], lane)
  if (counts.size - 1) % lane_count == lane { max(before, min(last, 255)) } else { before }
}

spec fn is_sketch_of(sketch: Sketch, counts: [Int]) -> Bool {
  every lane in 0..lane_count { sketch[lane] == lane_value(counts, lane) }
}

proof fn lanes_keep_order(whole: [Int], part: [Int], lane: Int) {
  require contains(whole, part)
  claim lane_value(part, lane) <= lane_value(whole, lane)

  if whole.size > 0 {
    lanes_keep_order(whole[..whole.size - 1], part[..part.size - 1], lane)
  }
}

proof fn sketches_keep_order(whole: [Int], whole_sketch: Sketch, part: [Int], part_sketch: Sketch) {
  require is_sketch_of(whole_sketch, whole), is_sketch_of(part_sketch, part)
  claim if contains(whole, part) {
    every lane in 0..lane_count { part_sketch[lane] <= whole_sketch[lane] }
  } by {
    prove every lane in 0..lane_count { part_sketch[lane] <= whole_sketch[lane] } by {
      lanes_keep_order(whole, part, lane)
    }
  }
}

fn sketch_of(counts: [Int]) -> Sketch {
  proved require every count in counts { count >= 0 }
  claim is_sketch_of(result, counts)

  var sketch = [u8(0); lane_count]
  for step, count in counts {
    sketch[step % lane_count] = max(sketch[step % lane_count], u8(min(count, 255)))
  }

  sketch
}

inline fn may_contain(whole: Sketch, part: Sketch) -> Bool {
  claim if every lane in 0..lane_count { part[lane] <= whole[lane] } { result }

  var excess: u8 = 0
  for lane in 0..lane_count { excess |= part[lane].saturating_sub(whole[lane]) }
  excess == 0
}

type Entry { sketch: Sketch, position: Size }

pub type Known {
  pub readonly combinations: List<List<Int>> = [],
  // For a step and a positive count, the combinations that run it just that often.
  by_count: Map<(Size, Int), List<Entry>> = Map(),
  sketches: List<Sketch> = [],
}
  claim @sketches.size == @combinations.size and every position, combination in @combinations {
    is_sketch_of(@sketches[position], combination)
  }

  claim every position, combination in @combinations {
    every step, count in combination { count <= 0 or is_filed(@by_count, step, count, position) }
  }

  claim every _, entries in @by_count {
    every entry in entries {
      entry.position < @combinations.size
        and is_sketch_of(entry.sketch, @combinations[entry.position])
    }
  }

spec fn is_filed(
  by_count: Map<(Size, Int), List<Entry>>,
  step: Size,
  count: Int,
  position: Int,
) -> Bool {
  by_count.get((step, count)) is some(entries)
    and any entry in entries { entry.position == position }
}

pub fn Known.new() -> Known {
  claim result.combinations.is_empty()

  Known {}
}

pub fn Known.add(edit self, take combination: List<Int>) {
  proved require every count in combination { count >= 0 }
  claim @combinations == old @combinations + [old combination]

  entry = Entry { sketch: sketch_of(combination), position: @combinations.size }
  @combinations.push(combination)
  @sketches.push(entry.sketch)
  for step, count in @combinations[entry.position] {
    invariant every position, each in @combinations {
      every at, n in each {
        n <= 0
          or (position == entry.position and at >= step)
          or is_filed(@by_count, at, n, position)
      }
    }

    invariant every _, entries in @by_count {
      every filed in entries {
        filed.position < @combinations.size
          and is_sketch_of(filed.sketch, @combinations[filed.position])
      }
    }

    if count > 0 { @by_count.get_or_insert((step, count), []).push(entry) }
  }
}

// Whether counts contains a known combination, given that it contained none before this step was
// last added. Any that it contains now must run the step exactly as often as it does.
pub simd fn Known.has_part_of(self, counts: [Int], added_step: Size) -> Bool {
  require added_step < counts.size
  proved require every count in counts { count >= 0 }
  proved require every combination in @combinations { combination.size == counts.size }
  claim if result { contains_any(counts, @combinations) }
  claim result or every combination in @combinations {
    not (contains(counts, combination) and combination[added_step] == counts[added_step] > 0)
  }

  entries = @by_count.get((added_step, counts[added_step])) else return false
  sketch = sketch_of(counts)

  // The search found the latest ones close to this candidate, so they're the likeliest.
  for entry in reverse entries {
    proof sketches_keep_order(counts, sketch, @combinations[entry.position], entry.sketch)
    if may_contain(sketch, entry.sketch) and check_contains(counts, @combinations[entry.position]) {
      return true
    }
  }

  false
}

// The position of the latest combination that counts contains. It assumes nothing about how the
// counts were reached, so it can't use the index.
pub simd fn Known.find_last_part_of(self, counts: [Int]) -> Size? {
  proved require every count in counts { count >= 0 }
  proved require every combination in @combinations { combination.size == counts.size }
  claim if result is some(at) {
    at < @combinations.size and contains(counts, @combinations[at])
  }

  claim every at in (result else -1) + 1..@combinations.size {
    not contains(counts, @combinations[at])
  }

  sketch = sketch_of(counts)
  for at in reverse 0..@combinations.size {
    proof sketches_keep_order(counts, sketch, @combinations[at], @sketches[at])
    if may_contain(sketch, @sketches[at]) and check_contains(counts, @combinations[at]) {
      return at
    }
  }

  none
}
