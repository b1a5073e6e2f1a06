type Small = Int where 0 <= it <= 12

test "a congruence is solved by just the numbers that meet it" (
  amount: Small,
  gap: i8,
  modulus: Small,
) {
  if amount == 0 { return }

  found =
    solve_congruence(Integer.from_int(amount), Integer.from_int(gap), Integer.from_int(modulus))
  for times in 0..130 {
    is_listed = found is some(each)
      and each.first.to_int() is some(first)
      and each.stride.to_int() is some(stride)
      and times >= first
      and is_multiple(times - first, stride)
    expect is_listed == is_multiple(times * amount - gap, modulus)
  }
}

fn is_multiple(number: Int, factor: Int) -> Bool {
  if factor == 0 { number == 0 } else { number % factor == 0 }
}
