// Arithmetic on lists of whole numbers.
import ./overflow { TooLarge, checked_sum }

// The dot product, with no limit on its size.
pub spec fn dot(a: [Int], b: [Int]) -> Int {
  range_list(0, a.size).sum(i => (a.get(i) else 0) * (b.get(i) else 0))
}

// The same sum, with no product counted as negative. No running total of the dot product is larger.
pub spec fn gross_dot(a: [Int], b: [Int]) -> Int {
  range_list(0, a.size).sum(i => magnitude((a.get(i) else 0) * (b.get(i) else 0)))
}

pub spec fn magnitude(n: Int) -> Int { max(n, -n) }

proof fn product_is_within_squares(x: Int, y: Int) {
  claim 2 * magnitude(x * y) <= x * x + y * y

  // Multiplied out, these are the claim for each sign of the product.
  prove (x - y) * (x - y) >= 0 and (x + y) * (x + y) >= 0
}

pub proof fn gross_is_within_squares(a: [Int], b: [Int], n: Int) {
  require n >= 0
  claim 2 * gross_of_first(a, b, n) <= dot_of_first(a, a, n) + dot_of_first(b, b, n)
  claim if n == a.size == b.size { 2 * gross_dot(a, b) <= dot(a, a) + dot(b, b) }

  if n > 0 {
    gross_is_within_squares(a, b, n - 1)
    product_is_within_squares(a.get(n - 1) else 0, b.get(n - 1) else 0)
  }
}

proof fn running_total_is_within_gross(a: [Int], b: [Int], n: Int) {
  require 0 <= n <= a.size
  claim magnitude(range_list(0, n).sum(i => (a.get(i) else 0) * (b.get(i) else 0)))
    <= gross_dot(a, b)

  prove every k in 0..=a.size { magnitude(dot_of_first(a, b, k)) <= gross_of_first(a, b, k) }

  prove every k in n..=a.size { gross_of_first(a, b, n) <= gross_of_first(a, b, k) }
}

spec fn gross_of_first(a: [Int], b: [Int], n: Int) -> Int {
  claim result == range_list(0, n).sum(i => magnitude((a.get(i) else 0) * (b.get(i) else 0)))

  if n <= 0 {
    0
  } else {
    gross_of_first(a, b, n - 1) + magnitude((a.get(n - 1) else 0) * (b.get(n - 1) else 0))
  }
}

pub proof fn dot_after_runs(a: [Int], before: [Int], after: [Int], at: Int, runs: Int) {
  require 0 <= at < a.size, before.size == a.size
  require after == before.with_item_at(at, before[at] + runs)
  claim dot(a, after) == dot(a, before) + runs * a[at]

  sum_differs_at(
    range_list(0, a.size),
    at,
    i => (a.get(i) else 0) * (after.get(i) else 0),
    i => (a.get(i) else 0) * (before.get(i) else 0),
  )
}

// Going from part to whole only raises a dot product through the positive numbers whose counts
// rise, and only lowers it through the negative ones.
pub proof fn dot_after_growing(a: [Int], part: [Int], whole: [Int]) {
  require a.size == part.size, contains(whole, part)
  claim dot(a, whole) <= dot(a, part) or any at in 0..a.size { a[at] > 0 and whole[at] > part[at] }
  claim dot(a, whole) >= dot(a, part) or any at in 0..a.size { a[at] < 0 and whole[at] > part[at] }
}

// Whether total is a + times * b.
pub spec fn is_sum(total: [Int], a: [Int], times: Int, b: [Int]) -> Bool {
  total.size == a.size
    and b.size == a.size
    and every at in 0..a.size { total[at] == a[at] + times * b[at] }
}

pub proof fn dot_of_sum(total: [Int], a: [Int], times: Int, b: [Int], other: [Int]) {
  require is_sum(total, a, times, b)
  claim dot(total, other) == dot(a, other) + times * dot(b, other)
  claim dot(other, total) == dot(other, a) + times * dot(other, b)

  prove every n in 0..=a.size {
    dot_of_first(total, other, n) == dot_of_first(a, other, n) + times * dot_of_first(b, other, n)
  }

  prove every n in 0..=other.size {
    dot_of_first(other, total, n) == dot_of_first(other, a, n) + times * dot_of_first(other, b, n)
  }
}

pub spec fn dot_of_first(a: [Int], b: [Int], n: Int) -> Int {
  claim result == range_list(0, n).sum(i => (a.get(i) else 0) * (b.get(i) else 0))

  if n <= 0 {
    0
  } else {
    dot_of_first(a, b, n - 1) + (a.get(n - 1) else 0) * (b.get(n - 1) else 0)
  }
}

pub fn checked_dot(a: [Int], b: [Int]) -> i128 fails TooLarge {
  require a.size == b.size
  claim if succeeds { result == dot(a, b) } else { gross_dot(a, b) >= 1 << 127 }

  var total: i128 = 0
  for at in 0..a.size {
    proof running_total_is_within_gross(a, b, at + 1)
    total = checked_sum(total, i128(a[at]) * b[at])
  }

  total
}

// Whether whole runs every step at least as often as part does.
pub spec fn contains(whole: [Int], part: [Int]) -> Bool {
  whole.size == part.size and every step in 0..part.size { part[step] <= whole[step] }
}

pub spec fn contains_any(whole: [Int], parts: [List<Int>]) -> Bool {
  any part in parts { contains(whole, part) }
}

// Whether after is before with one more of a step.
pub spec fn is_one_more(after: [Int], before: [Int], step: Int) -> Bool {
  0 <= step < before.size and after == before.with_item_at(step, before[step] + 1)
}

// Whether no count is negative, and some count is positive.
pub spec fn runs_a_step(counts: [Int]) -> Bool {
  (every count in counts { count >= 0 }) and any count in counts { count > 0 }
}

pub spec fn has_no_repeats(list: [List<Int>]) -> Bool {
  every later in 0..list.size {
    every earlier in 0..later { list[earlier] != list[later] }
  }
}

pub spec fn difference(whole: [Int], part: [Int]) -> List<Int> {
  claim result.size == whole.size
  claim every step, count in result { count == whole[step] - (part.get(step) else 0) }

  range_list(0, whole.size).map(step => (whole.get(step) else 0) - (part.get(step) else 0))
}

// Whether a program could hold this list. A proof's lists and numbers have no limits.
pub spec fn fits(counts: [Int]) -> Bool {
  counts.size <= 1 << 48 and every count in counts { Int.min_value() <= count <= Int.max_value() }
}

pub proof fn a_part_is_smaller(whole: [Int], part: [Int]) {
  require contains(whole, part)
  claim part == whole or part.sum() < whole.sum()

  if whole.size > 0 {
    a_part_is_smaller(whole[..whole.size - 1], part[..part.size - 1])
  }
}

pub fn check_contains(whole: [Int], part: [Int]) -> Bool {
  require whole.size == part.size
  claim result == contains(whole, part)

  for step in 0..part.size {
    if part[step] > whole[step] { return false }
  }

  true
}

// Takes part out of whole as many times as it fits, and returns how many that was.
pub fn take_out_all(edit whole: List<Int>, part: [Int]) -> Int {
  require whole.size == part.size
  proved require runs_a_step(part) and every count in whole { count >= 0 }
  claim result >= 0 and is_sum(old whole, whole, result, part)
  claim (every count in whole { count >= 0 }) and not contains(whole, part)

  var fewest: Int? = none
  for step, count in part {
    invariant every at in 0..step {
      part[at] == 0 or (fewest is some(most) and most <= whole[at] / part[at])
    }

    invariant if fewest is some(most) {
      any at in 0..step { part[at] > 0 and most == whole[at] / part[at] }
    }

    if count > 0 {
      fewest = min(whole[step] / count, fewest else Int.max_value())
    }
  }

  times = fewest else never
  for step, count in part { whole[step] -= times * count }
  times
}
