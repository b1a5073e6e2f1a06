// Finds the smallest combinations of steps that balance, from which all others can be built.
//
// A step is a list with a number for each item: positive for what it makes, and negative for what
// it consumes. A combination is a list of counts, which say how many times to run each step.

pub module

import ./solver/equations { Equation, all_hold, check_all }
import ./solver/progress as search_progress { Progress }
import ./solver/vectors { dot, take_out_all }

pub type Limits = search_progress.Limits
pub type Status = search_progress.Status
pub type TooLarge = vectors.TooLarge

// A step, or the wanted result, lists a different number of items than the first step does.
pub type ShapeError = uneven_step(Size) | uneven_wanted

ShapeError is Shown {
  fn text(self) -> Text {
    match self {
      :uneven_step(step) => "step {step} doesn't list as many items as step 0"
      :uneven_wanted => "the wanted result doesn't list as many items as the steps"
    }
  }
}

// A table of steps, and the net amount of each item that they should leave.
pub type System { pub readonly steps: List<List<Int>>, pub readonly wanted: List<Int> }
  claim every step in @steps { step.size == @wanted.size }

// If wanted is left out, the steps have to cancel out.
pub fn System.new(steps: [List<Int>], wanted: [Int] = []) -> System fails ShapeError {
  claim succeeds == every step in steps {
    step.size == steps[0].size and (wanted.is_empty() or step.size == wanted.size)
  }

  claim if succeeds { result.steps == steps }
  claim if succeeds {
    if wanted.is_empty() {
      result.wanted.all(amount => amount == 0)
    } else {
      result.wanted == wanted
    }
  }

  item_count = steps.first()?.size else wanted.size
  if steps.find_where(step => step.size != item_count) is some(step) { fail :uneven_step(step) }
  if wanted.is_empty() {
    return System { steps: copy steps, wanted: List.filled(item_count, 0) }
  }

  if wanted.size != item_count { fail :uneven_wanted }
  System { steps: copy steps, wanted: copy wanted }
}

// Whether there is a count for each step, none is negative, and they leave exactly what's wanted.
pub fn System.balances(self, counts: [Int]) -> Bool fails TooLarge {
  claim if succeeds { result == @leaves(counts, @wanted) }

  counts.size == @steps.size
    and counts.all(count => count >= 0)
    and check_all(@equations(@wanted), counts)
}

// The indivisible solutions of a system. Both lists have the smallest first.
pub type Basis {
  pub readonly system: System,
  // The combinations that leave what's wanted. The one that runs no step is never listed.
  pub readonly solutions: List<List<Int>>,
  // The combinations that cancel out, which can be added to any solution. If nothing is wanted,
  // they're the same as the solutions.
  pub readonly cycles: List<List<Int>>,
  pub readonly status: Status,
}

// Searches until no candidates remain, which can take a very long time for a large table.
pub fn System.solve(self) -> Basis fails TooLarge { @solve_partial(Limits {}) }

// Searches until no candidates remain within the limits. All that it returns is indivisible, but
// some solutions may be missing unless the status is :complete.
pub fn System.solve_partial(self, limits: Limits) -> Basis fails TooLarge {
  var progress = Progress { limits }
  nothing = List.filled(@wanted.size, 0)
  cycles = @find(nothing, [], edit progress)
  solutions = if @wanted == nothing { copy cycles } else { @find(@wanted, cycles, edit progress) }
  Basis { system: self, solutions, cycles, status: progress.status }
}

// An indivisible combination, and how many times it's used.
pub data Piece { counts: List<Int>, times: Int }

pub type BreakdownError = not_a_solution | missing_piece

BreakdownError is Shown {
  fn text(self) -> Text {
    match self {
      :not_a_solution => "the counts have to be one for each step, not negative, and balanced"
      :missing_piece => "the search stopped before it found a piece that the breakdown needs"
    }
  }
}

// Splits a solution into pieces that add up to it. If something is wanted, the first piece is one
// of the solutions, used once, and the others are cycles. There may be other ways to split it.
pub fn Basis.break_down(self, counts: [Int]) -> List<Piece> fails BreakdownError | TooLarge {
  if not @system.balances(counts) { fail BreakdownError.not_a_solution }

  var rest = copy counts, pieces = List<Piece>()
  for cycle in @cycles {
    times = take_out_all(edit rest, cycle)
    if times > 0 { pieces.push(Piece { counts: cycle, times }) }
  }

  if rest.all(count => count == 0) { return pieces }
  if not @solutions.has(rest) { fail BreakdownError.missing_piece }
  [Piece { counts: rest, times: 1 }] + pieces
}

fn System.find(self, net: [Int], cycles: [List<Int>], edit progress: Progress) -> List<List<Int>> {
  smallest_first(progress.find(@equations(net), @steps.size, cycles))
}

// Sorts by the total number of steps, and then by the counts.
fn smallest_first(take solutions: List<List<Int>>) -> List<List<Int>> {
  solutions.sort_by(counts => (counts.sum(), counts[..]))
  solutions
}

fn System.equations(self, net: [Int]) -> List<Equation> {
  require net.size == @wanted.size

  List.filled_by(net.size, item => Equation { amounts: @amounts_of(item), wanted: net[item] })
}

// How much of an item each step makes.
fn System.amounts_of(self, item: Size) -> List<Int> {
  require item < @wanted.size

  @steps.map(step => step[item])
}

// Whether running each step this many times leaves exactly this much of each item.
pub spec fn System.leaves(self, counts: [Int], net: [Int]) -> Bool {
  counts.size == @steps.size
    and (every count in counts { count >= 0 })
    and every item, amount in net {
      dot(@steps.map(step => step.get(item) else 0), counts) == amount
    }
}
