// What a search finds by itself, when it's given this many turns.
fn found_alone(equations: [Equation], turns: Int) -> List<List<Int>> {
  var search = Search(equations, equations[0].amounts.size, [], none)
  for _ in 0..turns { search.advance() }
  copy search.solutions()
}

const uneven_units: List<Equation> = [
  Equation { amounts: [20, -30, 5, -14, 1], wanted: 0 },
  Equation { amounts: [1, 2, -3, 1, -1], wanted: 0 },
]

const sparse: List<Equation> = [
  Equation { amounts: [1, -1, 0, 0, 2, 0, -1], wanted: 0 },
  Equation { amounts: [0, 1, -1, 0, -1, 2, 0], wanted: 0 },
  Equation { amounts: [0, 0, 1, -1, 0, -1, -1], wanted: 0 },
]

test "at max_candidates, the searches have had equal turns, and the one with most is returned" {
  var plain_leads = 0, evened_leads = 0
  for equations in [uneven_units, sparse] {
    step_count = equations[0].amounts.size
    evened = evened_out(equations, step_count) else panic("small numbers fit")
    for turns in 0..100 {
      var progress = Progress { limits: Limits { max_candidates: 2 * turns } }
      found = progress.search_both_forms(equations, step_count, [])
      if progress.status == :complete { break }

      (by_plain, by_evened) = (found_alone(equations, turns), found_alone(evened, turns))
      expect found.size == max(by_plain.size, by_evened.size)
      expect found == by_plain or found == by_evened
      plain_leads += Int(by_plain.size > by_evened.size)
      evened_leads += Int(by_evened.size > by_plain.size)
    }
  }

  // Always returning the same one mustn't pass.
  expect plain_leads > 0 and evened_leads > 0
}

const ordinary: List<Equation> = [Equation { amounts: [1, -40], wanted: 0 }]

// The imbalance only just fits at the start, and the first candidate's doesn't.
const overflowing: List<Equation> = [
  Equation { amounts: [1, 0], wanted: Int.max_value() },
  Equation { amounts: [0, 0], wanted: Int.max_value() },
  Equation { amounts: [1 << 62, 0], wanted: 0 },
]

test "a race goes on without its second search if that overflows, but not without its first" {
  var progress = Progress { limits: Limits {} }
  var searches: List<Search> = [Search(ordinary, 2, [], none), Search(overflowing, 2, [], none)]
  winner = progress.race(edit searches)
  expect searches.size == 1 and searches[winner].solutions() == [[40, 1]]
  expect progress.status == :complete

  searches = [Search(overflowing, 2, [], none), Search(ordinary, 2, [], none)]
  expect progress.race(edit searches) fails TooLarge {}
}

test "a race goes on if the scout overflows, but then fails if it reaches the limit" {
  // The scout overflows on its first candidate, and the search takes 42.
  too_large = List.filled(3, Equation { amounts: [Int.max_value(), -1], wanted: 1 })
  var progress = Progress { limits: Limits { max_candidates: 43 } }
  progress.send_scout(too_large, 2)
  expect progress.search_both_forms(ordinary, 2, []) == [[40, 1]] and progress.status == :complete

  progress = Progress { limits: Limits { max_candidates: 42 } }
  progress.send_scout(too_large, 2)
  expect progress.search_both_forms(ordinary, 2, []) fails TooLarge {}
}
