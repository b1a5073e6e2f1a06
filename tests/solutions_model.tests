// Compares solutions and cycles with a model that tries every combination up to a size.
import balance { Basis, BreakdownError, Limits, Piece, System, TooLarge }
import random
import ./helpers/brute_force { combinations, enough_for, is_part_of, left_by }

const max_size = 9

type Amount = Int where -3 <= it <= 3
type Wanted = Int where -6 <= it <= 6
type Steps = List<[Amount; 2]> where it.size <= 5

fn lists(steps: Steps) -> List<List<Int>> { steps.map(step => [Int(step[0]), Int(step[1])]) }

fn leaves(steps: [List<Int>], counts: [Int], wanted: [Int]) -> Bool {
  left_by(steps, counts, wanted.size) == wanted.map(amount => i128(amount))
}

// The indivisible solutions of up to this size, smallest first.
fn model(steps: [List<Int>], wanted: [Int], largest: Int) -> List<List<Int>> {
  var found = List<List<Int>>()
  for size in 1..=largest {
    for counts in combinations(steps.size, size) {
      if leaves(steps, counts, wanted) and not found.any(part => is_part_of(part, counts)) {
        found.push(counts)
      }
    }
  }

  found
}

// The model can't reach the larger solutions, so those are held to the rules instead.
fn expect_agreement(steps: [List<Int>], wanted: [Int], solutions: [List<Int>]) {
  expect solutions.filter(counts => counts.sum() <= max_size) == model(steps, wanted, max_size)
  for counts in solutions {
    expect leaves(steps, counts, wanted) and counts.all(count => count >= 0)
    expect solutions.count(part => is_part_of(part, counts)) == 1
  }
}

test "the solutions and cycles are those that the model finds" (
  drawn: Steps,
  a: Wanted,
  b: Wanted,
) {
  steps = lists(drawn)
  basis = System(steps, wanted: [a, b]).solve()
  expect basis.status == :complete
  expect_agreement(steps, [0, 0], basis.cycles)
  expect_agreement(steps, [a, b], basis.solutions)
}

type SmallLimit = Int where 0 <= it <= 30

test "a limit only leaves solutions out, and the status says so" (
  drawn: Steps,
  a: Wanted,
  b: Wanted,
  size: SmallLimit?,
  candidates: SmallLimit?,
) {
  system = System(lists(drawn), wanted: [a, b])
  full = system.solve()
  part = system.solve_partial(Limits {
    max_size: size.map(n => Size(n)),
    max_candidates: candidates.map(n => Size(n)),
  })

  for (all, listed) in [(full.solutions, part.solutions), (full.cycles, part.cycles)] {
    small = all.filter(counts => counts.sum() <= (size else Int.max_value()))
    match part.status {
      :complete => expect listed == all
      :reached_max_size => expect size is not none and listed == small
      :reached_max_candidates =>
        expect candidates is not none and listed.all(counts => small.has(counts))
    }
  }
}

// No candidate is larger than the number that have been tried.
test "a max_size that no candidate reaches changes no solution, cycle or status" (
  drawn: Steps,
  a: Wanted,
  b: Wanted,
) {
  system = System(lists(drawn), wanted: [a, b])
  for most in [3, 30, 300, 30_000] {
    free = system.solve_partial(Limits { max_candidates: most })
    limited = system.solve_partial(Limits { max_candidates: most, max_size: most + 1 })
    expect limited.status == free.status
    expect limited.solutions == free.solutions and limited.cycles == free.cycles
  }
}

// So a list at the limit can't be held back, or it would jump when the search is complete.
test "each candidate that's allowed adds at most one solution or cycle" (seed: u64) {
  var rng = random.new(seed)
  planted = plant(edit rng, step_count: 4, item_count: rng.between(1, 2), most: 2, size: 3)
  for wanted in [planted.wanted, planted.wanted.map(_ => 0)] {
    system = System(planted.steps, wanted)
    var listed_before = 0
    for most in 0..200 {
      basis = system.solve_partial(Limits { max_candidates: most })
      listed = Set.of(basis.solutions + basis.cycles).size
      expect listed_before <= listed <= listed_before + 1
      if basis.status == :complete { break }
      listed_before = listed
    }
  }
}

// These tables have enough solutions for the scout and the two forms to find different ones.
test "a higher limit keeps every solution for a wanted result, and as many cycles" (seed: u64) {
  set_time_limit(120s)
  var rng = random.new(seed)
  planted = plant(edit rng, step_count: 5, item_count: 2, most: 2, size: 8)
  if planted.wanted == [0, 0] { return }

  system = System(planted.steps, planted.wanted)
  full = system.solve()
  var before = system.solve_partial(Limits { max_candidates: 0 })
  for most in 10..2000 by 10 {
    basis = system.solve_partial(Limits { max_candidates: most })
    expect basis.solutions == full.solutions.filter(counts => basis.solutions.has(counts))
    expect before.solutions.all(counts => basis.solutions.has(counts))
    expect before.cycles.size <= basis.cycles.size
    if basis.status == :complete { break }
    before = basis
  }
}

type Unit = Int where 1 <= it <= 1 << 60

test "the units that items are counted in change no solution, even at a limit" (
  drawn: Steps,
  a: Wanted,
  b: Wanted,
  units: [Unit; 2],
) {
  steps = lists(drawn)
  scaled_steps = steps.map(step => List.filled_by(2, item => step[item] * units[item]))
  for most in [3, 30, 300, 30_000] {
    limits = Limits { max_candidates: most }
    plain = System(steps, wanted: [a, b]).solve_partial(limits)
    scaled = System(scaled_steps, wanted: [a * units[0], b * units[1]]).solve_partial(limits)
    expect scaled.status == plain.status
    expect scaled.solutions == plain.solutions and scaled.cycles == plain.cycles
  }
}

type Count = Int where 0 <= it <= 3

test "any counts break down, as a solution for what they leave" (drawn: Steps, runs: [Count; 5]) {
  steps = lists(drawn)
  counts = List.filled_by(steps.size, step => Int(runs[step]))
  var wanted: List<Int> = [0, 0]
  for step, count in counts {
    for item in 0..2 { wanted[item] += count * steps[step][item] }
  }

  basis = System(steps, wanted).solve()
  var total = List.filled(steps.size, 0)
  for at, piece in basis.break_down(counts) {
    listed = if at == 0 { basis.solutions[..] } else { basis.cycles[..] }
    expect piece.times > 0 and listed.has(piece.counts)
    for step, count in piece.counts { total[step] += piece.times * count }
  }

  expect total == counts
}

type Shift = Int where 0 <= it < 64

// These tables are far beyond the model, so they're searched only a little way.
test "a table of any numbers gives true solutions, or is refused as too large" (
  rows: [[Int; 3]; 4],
  wanted: [Int; 3],
  shift: Shift,
) {
  steps = rows.map(row => row.map(amount => amount >> shift))
  system = System(steps, wanted.map(amount => amount >> shift))
  basis = system.solve_partial(Limits { max_candidates: 200 }) catch TooLarge(_) {
    expect shift < 8
    return
  }

  for counts in basis.solutions { expect system.balances(counts) }
}

// A table that was built around a solution and a cycle, since one that's drawn freely seldom has
// either.
data Planted { steps: List<List<Int>>, wanted: List<Int> }

// The solution runs some steps, and the cycle runs one less and then a step that undoes them.
fn plant(edit rng: random.Rng, step_count: Int, item_count: Int, most: Int, size: Int) -> Planted {
  var steps = List.filled_by(step_count - 1, _ => {
    List.filled_by(item_count, _ => rng.between(-most, most))
  })

  wanted = left_by_some_runs(edit rng, steps, size)
  undoing = left_by_some_runs(edit rng, steps, size - 1).map(amount => -amount)
  steps.push(undoing)
  rng.shuffle(edit steps)
  Planted { steps, wanted }
}

fn left_by_some_runs(edit rng: random.Rng, steps: [List<Int>], runs: Int) -> List<Int> {
  var counts = List.filled(steps.size, 0)
  for _ in 0..runs { counts[rng.below(steps.size)] += 1 }
  left_by(steps, counts, steps[0].size).map(amount => Int(amount))
}

fn expect_agreement_up_to(size: Size, planted: Planted) {
  basis = System(planted.steps, planted.wanted).solve_partial(Limits { max_size: size })
  expect basis.status != :reached_max_candidates
  expect not basis.solutions.is_empty() and not basis.cycles.is_empty()
  expect basis.solutions == model(planted.steps, planted.wanted, size)
  expect basis.cycles == model(planted.steps, planted.wanted.map(_ => 0), size)
}

test "large amounts give the model's solutions, and aren't refused" (seed: u64) {
  var rng = random.new(seed)
  for bits in [8, 20, 31, 32, 40, 43, 46, 50, 53, 56, 59] {
    planted = plant(edit rng, step_count: 4, item_count: 3, most: 1 << bits, size: 5)
    expect_agreement_up_to(5, planted)
  }
}

type ItemCount = Int where 1 <= it <= 6

// Past 16 steps, several share each lane of the index's sketches.
test "tables of many steps and items give the model's solutions" (seed: u64, items: ItemCount) {
  var rng = random.new(seed)
  for (step_count, size) in [(6, 7), (7, 6), (9, 5), (12, 4), (19, 3), (40, 2)] {
    expect_agreement_up_to(size, plant(edit rng, step_count, items, most: 2, size))
  }
}

fn expect_small_solutions(planted: Planted, largest: Size) {
  system = System(planted.steps, planted.wanted)
  small = model(planted.steps, planted.wanted, largest)
  for size in 1..=largest {
    max_candidates = enough_for(planted.steps.size, size)
    for cap in [none, size - 1, size, size + 1] {
      basis = system.solve_partial(Limits { max_size: cap.map(n => Size(n)), max_candidates })
      expect basis.solutions.filter(counts => counts.sum() <= size)
        == small.filter(counts => counts.sum() <= min(size, cap else size))
    }
  }
}

// One step is so large that a search which follows it, for a cycle or a solution, never comes back.
test "a limit lists every solution that's small enough for it" (seed: u64, items: ItemCount) {
  set_time_limit(120s)
  var rng = random.new(seed)
  for (step_count, size) in [(2, 6), (3, 5), (5, 4), (8, 3), (19, 2)] {
    var planted = plant(edit rng, step_count, items, most: 4, size: rng.between(1, size))
    if planted.wanted.all(amount => amount == 0) { continue }

    expect_small_solutions(planted, size)
    huge = planted.steps[rng.below(step_count)].map(amount => -10_000_000 * amount)
    planted.steps.insert(rng.below(step_count + 1), huge)
    expect_small_solutions(planted, size)
  }
}

// Each trade gives up some of one good for some of another.
fn draw_market(edit rng: random.Rng, good_count: Int, trade_count: Int) -> List<List<Int>> {
  List.filled_by(trade_count, _ => {
    var trade = List.filled(good_count, 0)
    given = rng.below(good_count)
    trade[given] = -rng.between(1, 4)
    trade[(given + rng.between(1, good_count - 1)) % good_count] = rng.between(1, 4)
    trade
  })
}

test "a market lists every deal of two trades, however many cycles it has" (seed: u64) {
  var rng = random.new(seed)
  steps = draw_market(edit rng, good_count: 8, trade_count: 20)
  wanted = left_by_some_runs(edit rng, steps, 2)
  if wanted.any(amount => amount != 0) { expect_small_solutions(Planted { steps, wanted }, 2) }
}

// A listed solution and a few cycles, each run a number of times that has up to this many bits.
fn build_from(edit rng: random.Rng, basis: Basis, bits: Int) -> List<Int> {
  var counts = rng.choice(basis.solutions) else panic("one was planted")
  for cycle in rng.sample(basis.cycles, min(basis.cycles.size, 4)) {
    times = rng.below(1 << bits)
    for step, count in cycle { counts[step] += times * count }
  }

  counts
}

// Takes out each cycle as often as it fits, and returns none if what's left isn't listed.
fn model_breakdown(basis: Basis, counts: [Int]) -> List<Piece>? {
  var rest = copy counts, pieces = List<Piece>()
  for cycle in basis.cycles {
    var times = 0
    for bit in reverse 0..52 {
      part = cycle.map(count => count << bit)
      if is_part_of(part, rest) {
        rest = List.filled_by(rest.size, step => rest[step] - part[step])
        times += 1 << bit
      }
    }

    if times > 0 { pieces.push(Piece { counts: cycle, times }) }
  }

  if rest.sum() == 0 { return pieces }
  if basis.solutions.has(rest) { [Piece { counts: rest, times: 1 }] + pieces } else { none }
}

test "large counts break down as the model's do, by a whole list or a partial one" (seed: u64) {
  var rng = random.new(seed)
  planted = plant(edit rng, step_count: 5, item_count: 2, most: 2, size: 3)
  system = System(planted.steps, planted.wanted)
  full = system.solve()
  parts = [system.solve_partial(Limits { max_size: 4 }), one_candidate_short(system)]
  for bits in [1, 11, 33, 40] {
    counts = build_from(edit rng, full, bits)
    expect full.break_down(counts) == model_breakdown(full, counts)
    for part in parts {
      if model_breakdown(part, counts) is some(pieces) {
        expect part.break_down(counts) == pieces
      } else {
        expect part.break_down(counts) fails BreakdownError.missing_piece
      }
    }
  }
}

// The list from the largest max_candidates that doesn't let the search finish.
fn one_candidate_short(system: System) -> Basis {
  var most = 0
  for bit in reverse 0..16 {
    basis = system.solve_partial(Limits { max_candidates: most + (1 << bit) })
    if basis.status != :complete { most += 1 << bit }
  }

  system.solve_partial(Limits { max_candidates: most })
}
