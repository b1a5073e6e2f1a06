import ./factors { extended_gcd }

// Up to 256 bits, of either sign.
fn drawn(digits: [Int; 4], size: u8) -> Integer {
  var number = Integer.from_int(0)
  for digit in digits[..size % 5] { number = number.shl(64).add_int(digit) }
  number
}

test "products, quotients and common factors of any size agree with the library's" (
  digits: [[Int; 4]; 2],
  sizes: [u8; 2],
) {
  (a, b) = (drawn(digits[0], sizes[0]), drawn(digits[1], sizes[1]))
  expect product(a, b) == a.mul(b)
  expect extended_gcd(a.abs(), b.abs()).factor == a.magnitude.gcd(b.magnitude).to_integer()
  if not b.is_zero() { expect divide(a, b.abs()) == a.div_rem_floor(b.abs()) }
}
