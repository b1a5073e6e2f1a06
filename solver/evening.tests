import ../common/rows { equations_of }
import ./search { Search }

type Amount = Int where -4 <= it <= 4

fn solve(equations: [Equation]) -> List<List<Int>> {
  var search = Search(equations, 4, [], 10)
  while not search.is_finished() { search.advance() }
  search.solutions().sorted()
}

// A race usually has the same winner on small tables, so this tries the two forms separately.
test "evened equations have the same solutions" (rows: [[Amount; 5]; 3]) {
  equations = equations_of(rows.map(row => row.map(amount => Int(amount))))
  evened = evened_out(equations, 4) else panic("small numbers fit")
  expect solve(evened) == solve(equations)
}

test "evened equations are about as long as each other, and at about right angles" {
  evened = evened_out(
    [
      Equation { amounts: [1000, 2000, -500], wanted: 0 },
      Equation { amounts: [2, 5, -1], wanted: 0 },
    ],
    3,
  )
  [a, b] = (evened else []).map(equation => equation.amounts.map(amount => F64(amount)))
    else panic("there are two")
  expect (length(a) / length(b) - 1.0).abs() < 0.02
  expect math.dot(a, b).abs() < 0.02 * length(a) * length(b)
}

test "an equation is never lost to a weight of zero, or wrapped by a large one" {
  equations = [Equation { amounts: [1], wanted: 0 }, Equation { amounts: [2], wanted: 0 }]
  expect mix(equations, [1, 0], 1) is none and mix(equations, [1, 1 << 62], 1) is none
}
