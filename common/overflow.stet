// The error for numbers that don't fit, and arithmetic that gives it instead of panicking.

// A number that the work needed didn't fit in 128 bits, or a plan's count, leftover or cost
// didn't fit in an Int.
pub data TooLarge {}

TooLarge is Shown {
  fn text(self) -> Text { "the numbers are too large to work with" }
}

pub fn checked_sum(a: i128, b: i128) -> i128 fails TooLarge {
  claim if succeeds { result == a + b }

  a.checked_add(b) else fail TooLarge {}
}

pub fn checked_difference(a: i128, b: i128) -> i128 fails TooLarge {
  claim if succeeds { result == a - b }

  a.checked_sub(b) else fail TooLarge {}
}

pub fn checked_product(a: i128, b: i128) -> i128 fails TooLarge {
  claim if succeeds { result == a * b }

  a.checked_mul(b) else fail TooLarge {}
}

// Everything that's counted goes up by one for each candidate at most, so it would take centuries
// to overflow. It's the only place where the package can panic.
pub inline fn count_one(edit count: Int) { count += 1 }
