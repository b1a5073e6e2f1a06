// Arithmetic on lists of whole numbers.

// A number that the work needed didn't fit in 128 bits.
pub data TooLarge {}

TooLarge is Shown {
  fn text(self) -> Text { "the numbers are too large to work with in 128 bits" }
}

// The dot product, with no limit on its size.
pub spec fn dot(a: [Int], b: [Int]) -> Int {
  range_list(0, a.size).sum(i => (a.get(i) else 0) * (b.get(i) else 0))
}

pub fn checked_dot(a: [Int], b: [Int]) -> i128 fails TooLarge {
  require a.size == b.size
  claim if succeeds { result == dot(a, b) }

  var total: i128 = 0
  for at in 0..a.size {
    invariant total == range_list(0, at).sum(i => (a.get(i) else 0) * (b.get(i) else 0))

    total = total.checked_add(i128(a[at]) * b[at]) else fail TooLarge {}
  }

  total
}
