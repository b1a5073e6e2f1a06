import ./helpers { order_of }

// The first few turns of a search, which mustn't finish within them.
fn turns(count: Int, order: Order, limits: Limits) -> List<Turn> {
  var team = Team(order, limits, styles_for(order)), schedule = Schedule(order, limits)
  var taken = List<Turn>()
  for _ in 0..count {
    turn = schedule.next_turn(team, order)
    team.take(turn, order, proof_only(limits))
    taken.push(turn)
  }

  taken
}

// Two machines make the same part, so there are a million plans. Each item is a kind of part.
fn long_order(item_count: Int) -> Order {
  order_of(List.filled(item_count, [1, 1, 1_000_000]), marked: [])
}

test "the quick planners alternate, but for the bounding planner's one turn in each period" {
  taken = turns(200, long_order(item_count: 2), Limits { max_size: 1_000_000 })
  for at, turn in taken { expect (turn == :planner(:bounding)) == (at % 40 == 38) }
  for at, turn in taken.filter(turn => turn != :planner(:bounding)) {
    expect turn == :planner(if at % 2 == 0 { :leaping } else { :stepping })
  }
}

test "a table of one item only has a leaping planner" {
  taken = turns(200, long_order(item_count: 1), Limits { max_size: 1_000_000 })
  expect taken.all(turn => turn == :planner(:leaping))
}

test "a limit on candidates gives every second turn to the scout, and none to the survey" {
  taken = turns(200, long_order(item_count: 2), Limits { max_candidates: 200 })
  for at, turn in taken {
    expect (turn is :scout) == (at % 2 == 1) and turn is not :survey
  }

  expect taken.count(turn => turn == :planner(:bounding)) == 5
}

test "with no limits, the survey begins after a short search, with few turns if there's a choice" {
  taken = turns(4000, long_order(item_count: 2), Limits {})
  expect taken.find(:survey) == 32 and not taken.has(:scout)
  expect 10 < taken.count(turn => turn is :survey) < 400
}
