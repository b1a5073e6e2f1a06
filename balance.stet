// Finds the smallest combinations of steps that balance, from which all others can be built.
//
// A step is a list with a number for each item: positive for what it makes, and negative for what
// it consumes. A combination is a list of counts, which say how many times to run each step.

pub module

must only panic explicitly

part plans, costs, balance_proof

import ./common/equations { Equation, have_steps }
import ./common/factors { greatest_factor, is_greatest_factor }
import ./common/limits as search_limits { exceeds, is_within }
import ./common/overflow { count_one }
import ./common/vectors {
  check_contains, checked_dot, contains, contains_any, difference, dot, fits, gross_dot,
  has_no_repeats, runs_a_step, take_out_all,
}
import ./planner/order { Order }
import ./planner/race { find_lean_plans }
import ./planner/team { drafts_tried }
import ./solver/headroom { are_modest }
import ./solver/progress { Progress, candidates_tried }
import ./solver/solutions { all_hold, check_all }
import ./solver/steering
import ./solver/substitution { Substitution, solve_by_substitution }

pub type Limits = search_limits.Limits
pub type Status = search_limits.Status
pub type TooLarge = overflow.TooLarge

// A step, or the wanted result, lists a different number of items than the first step does.
pub type ShapeError = uneven_step(Size) | uneven_wanted

ShapeError is Shown {
  fn text(self) -> Text {
    match self {
      :uneven_step(step) => "step {step} doesn't list as many items as step 0"
      :uneven_wanted => "the wanted result doesn't list as many items as the steps"
    }
  }
}

// A table of steps, and the net amount of each item that they should leave.
pub type System { pub readonly steps: List<List<Int>>, pub readonly wanted: List<Int> }
  claim every step in @steps { step.size == @wanted.size }

// If wanted is left out, the steps have to cancel out.
pub fn System.new(steps: [List<Int>], wanted: [Int] = []) -> System fails ShapeError {
  claim never panics
  claim succeeds == every step in steps {
    step.size == steps[0].size and (wanted.is_empty() or step.size == wanted.size)
  }

  // The error names the first uneven step, and only blames what's wanted if there's none.
  claim if fails :uneven_step(at) {
    at < steps.size
      and steps[at].size != steps[0].size
      and every step in steps[..at] { step.size == steps[0].size }
  }

  claim if fails :uneven_wanted {
    every step in steps { step.size == steps[0].size }
  }

  claim if succeeds { result.steps == steps }
  claim if succeeds {
    if wanted.is_empty() {
      result.wanted.all(amount => amount == 0)
    } else {
      result.wanted == wanted
    }
  }

  item_count = steps.first()?.size else wanted.size
  if steps.find_where(step => step.size != item_count) is some(step) { fail :uneven_step(step) }
  if wanted.is_empty() {
    return System { steps: copy steps, wanted: List.filled(item_count, 0) }
  }

  if wanted.size != item_count { fail :uneven_wanted }
  System { steps: copy steps, wanted: copy wanted }
}

// Whether there is a count for each step, none is negative, and they leave exactly what's wanted.
pub fn System.balances(self, counts: [Int]) -> Bool fails TooLarge {
  claim never panics
  claim if succeeds { result == @leaves(counts, @wanted) } else { @is_too_large(counts) }

  counts.size == @steps.size
    and counts.all(count => count >= 0)
    and check_all(@equations(@wanted), counts)
}

// The indivisible solutions of a system. Both lists have the smallest first.
pub type Basis {
  pub readonly system: System,
  // The combinations that leave what's wanted. The one that runs no step is never listed.
  pub readonly solutions: List<List<Int>>,
  // The combinations that cancel out, which can be added to any solution. If nothing is wanted,
  // they're the same as the solutions.
  pub readonly cycles: List<List<Int>>,
  pub readonly limits: Limits,
  pub readonly status: Status,
}
  // All that's listed balances, has no negative count, is indivisible and is listed once.
  claim every counts in @solutions { @system.is_indivisible(counts, @system.wanted) }
  claim every counts in @cycles { @system.is_indivisible(counts, @system.nothing()) }
  claim has_no_repeats(@solutions) and has_no_repeats(@cycles)
  claim @system.wanted != @system.nothing() or @solutions == @cycles
  claim is_smallest_first(@solutions) and is_smallest_first(@cycles)
  claim every counts in @solutions + @cycles { is_within(counts, @limits.max_size) }

  // As far as the status says, every solution and every cycle contains something that's listed.
  claim @system.is_covered(@system.nothing(), @cycles, @status, @limits)
  claim @system.is_covered(@system.wanted, @cycles + @solutions, @status, @limits)

  // At max_candidates, that still goes for the small solutions for a wanted result.
  claim if @status == :reached_max_candidates and @system.wanted != @system.nothing() {
    @system.has_small_covered(@system.wanted, @solutions, @limits)
  }

// Searches until no candidates remain, which can take a very long time for a large table.
pub fn System.solve(self) -> Basis fails TooLarge {
  claim never panics except [count_one]
  claim if succeeds { result.system == self and result.status == :complete }
  claim if @is_modest() { succeeds }

  @solve_partial(Limits {})
}

// Searches until no candidates remain within the limits. All that it returns is indivisible, but
// some solutions may be missing unless the status is :complete.
pub fn System.solve_partial(self, limits: Limits) -> Basis fails TooLarge {
  claim never panics except [count_one]
  claim if @is_modest() { succeeds }
  claim if succeeds { result.system == self and result.limits == limits }
  claim if succeeds and result.status == :reached_max_size { limits.max_size is not none }

  // It tries no more candidates than it's allowed, and doesn't give up any sooner.
  claim if limits.max_candidates is some(most) { candidates_tried() <= most }
  claim if succeeds and result.status == :reached_max_candidates {
    limits.max_candidates is some(most) and candidates_tried() == most
  }

  // A solution that's worked out keeps to the limits as if a search had found it, which would have
  // taken a candidate for each of its runs.
  (solutions, status): (List<List<Int>>, Status) = match @substitute() {
    :needs_search => return @search(limits)
    :only_solution(counts) if exceeds(counts, limits.max_candidates) => return @search(limits)
    :only_solution(counts) if exceeds(counts, limits.max_size) => ([], :reached_max_size)
    :only_solution(counts) => ([counts], :complete)
    :no_solution => ([], :complete)
  }

  Basis { system: self, solutions, cycles: [], limits, status }
}

// No indivisible solution or cycle is left out, as far as the status says.
pub proof fn nothing_is_left_out(basis: Basis, counts: [Int]) {
  require fits(counts), basis.status.reaches(counts, basis.limits)
  claim if basis.system.is_indivisible(counts, basis.system.wanted) { basis.solutions.has(counts) }
  claim if basis.system.is_indivisible(counts, basis.system.nothing()) { basis.cycles.has(counts) }

  if basis.system.is_indivisible(counts, basis.system.wanted)
      and basis.system.wanted != basis.system.nothing() {
    prove every cycle in basis.cycles { not contains(counts, cycle) } by {
      holds_no_cycle(basis.system, counts, cycle)
    }
  }
}

// Whatever the status, the limits hide no solution for a wanted result that's small enough.
pub proof fn small_solutions_are_listed(basis: Basis, counts: [Int]) {
  require basis.system.wanted != basis.system.nothing()
  require fits(counts), basis.system.is_indivisible(counts, basis.system.wanted)
  require basis.limits.promise(counts)
  claim basis.solutions.has(counts)

  if basis.status != :reached_max_candidates { nothing_is_left_out(basis, counts) }
}

// An indivisible combination, and how many times it's used.
pub data Piece { counts: List<Int>, times: Int }

pub type BreakdownError = not_a_solution | missing_piece

BreakdownError is Shown {
  fn text(self) -> Text {
    match self {
      :not_a_solution => "the counts have to be one for each step, not negative, and balanced"
      :missing_piece =>
        "no breakdown was found in this partial list, but a complete list would give one"
    }
  }
}

// Splits a solution into pieces that add up to it. If something is wanted, the first piece is one
// of the solutions, used once, and the others are cycles. There may be other ways to split it.
pub fn Basis.break_down(self, counts: [Int]) -> List<Piece> fails BreakdownError | TooLarge {
  spec is_balanced = @system.leaves(counts, @system.wanted)

  claim never panics
  claim if succeeds {
    is_balanced and every step, count in counts { total_runs(result, step) == count }
  }

  claim if succeeds and @system.wanted == @system.nothing() { @are_cycles(result) }
  claim if succeeds and @system.wanted != @system.nothing() {
    result.first() is some(first)
      and first.times == 1
      and @solutions.has(first.counts)
      and @are_cycles(result[1..])
  }

  // Every solution can be built from a complete list.
  claim if is_balanced and @status.reaches(counts, @limits) { succeeds or fails TooLarge }

  // Each refusal gives its true reason.
  claim if fails TooLarge { @system.is_too_large(counts) }
  claim if fails BreakdownError.not_a_solution { not is_balanced }
  claim if fails BreakdownError.missing_piece { is_balanced }

  if not @system.balances(counts) { fail BreakdownError.not_a_solution }

  var rest = copy counts, pieces = List<Piece>()
  for at, cycle in @cycles {
    // What's left only shrinks, so a cycle that has been taken out never fits again.
    invariant every done in 0..at { not contains(rest, @cycles[done]) }
    invariant every step, count in counts { total_runs(pieces, step) + rest[step] == count }

    spec before = rest
    times = take_out_all(edit rest, cycle)
    proof after_taking_out_cycle(@system, before, times, cycle, rest)
    if times > 0 { pieces.push(Piece { counts: cycle, times }) }
  }

  proof if @system.wanted != @system.nothing() { something_takes_a_step(@system, rest) }
  if rest.all(count => count == 0) { return pieces }

  proof if @status.reaches(counts, @limits) { what_is_left_is_listed(self, counts, rest) }
  if not @solutions.has(rest) { fail BreakdownError.missing_piece }
  [Piece { counts: rest, times: 1 }] + pieces
}

// Works the solution out if the table leaves no choice. It only answers for a table with no cycles.
fn System.substitute(self) -> Substitution {
  cycles = solve_by_substitution(@equations(List.filled(@wanted.size, 0)), @steps.size)
  if cycles is not :no_solution { return :needs_search }
  solve_by_substitution(@equations(@wanted), @steps.size)
}

// Searches for the cycles, and then for the solutions that hold none of them.
fn System.search(self, limits: Limits) -> Basis fails TooLarge {
  claim if @is_modest() { succeeds }
  claim if succeeds { result.system == self and result.limits == limits }
  claim if succeeds and result.status == :reached_max_size { limits.max_size is not none }
  claim if limits.max_candidates is some(most) { candidates_tried() <= most }
  claim if succeeds and result.status == :reached_max_candidates {
    limits.max_candidates is some(most) and candidates_tried() == most
  }

  var progress = Progress { limits }
  nothing = List.filled(@wanted.size, 0)
  if @wanted != nothing {
    equations = @equations(@wanted)
    proof modest_table_has_modest_equations(self, @wanted, equations)
    progress.send_scout(equations, @steps.size)
  }

  cycles = @sorted_solutions_for(nothing, [], edit progress)
  if @wanted == nothing {
    return Basis { system: self, solutions: cycles, cycles, limits, status: progress.status }
  }

  solutions = @sorted_solutions_for(@wanted, cycles, edit progress)
  Basis { system: self, solutions, cycles, limits, status: progress.status }
}

// The indivisible combinations that leave this net result, smallest first. It only puts a search of
// equations in the table's terms, and Progress.search_both_forms does the searching.
fn System.sorted_solutions_for(
  self,
  net: [Int],
  cycles: [List<Int>],
  edit progress: Progress,
) -> List<List<Int>> {
  require net.size == @wanted.size
  proved require every cycle in cycles { cycle.size == @steps.size and runs_a_step(cycle) }
  proved require progress.keeps_to_limit() and progress.has_sound_scout()
  proved require if net != @nothing() and progress.scouting is :on(scout) {
    scout.is_for(@equations(net), @steps.size)
  }

  claim progress.keeps_to_limit() and progress.limits == old progress.limits
  claim progress.tried == old progress.tried + candidates_tried()
  claim if @has_modest_steps() and is_modest_net(net) and (old progress.scouting).is_modest() {
    succeeds
  }

  claim if succeeds {
    progress.follows(old progress) and progress.has_sound_scout() and has_no_repeats(result)
  }

  claim if succeeds { is_smallest_first(result) }
  claim if succeeds {
    every counts in result {
      @is_indivisible(counts, net) and is_within(counts, progress.limits.max_size)
    }
  }

  claim if succeeds {
    @is_covered(net, cycles + result, progress.status, progress.limits)
  }

  claim if succeeds
      and progress.status == :reached_max_candidates
      and net != @nothing()
      and progress.scouting is not :off {
    @has_small_covered(net, result, progress.limits)
  }

  equations = @equations(net)
  proof modest_table_has_modest_equations(self, net, equations)
  smallest_first(progress.search_both_forms(equations, @steps.size, cycles))
}

// Sorts by the total number of steps, and then by the counts.
fn smallest_first(take solutions: List<List<Int>>) -> List<List<Int>> {
  claim is_permutation(old solutions, result) and is_smallest_first(result)
  claim if has_no_repeats(old solutions) { has_no_repeats(result) }

  solutions.sort_by(counts => (counts.sum(count => i128(count)), counts[..]))

  // Without this step the search is so long that it fails in a project that adds the package.
  prove solutions.sorted((a, b) => {
    (a.sum(count => i128(count)), a[..]) < (b.sum(count => i128(count)), b[..])
  })

  solutions
}

fn System.equations(self, net: [Int]) -> List<Equation> {
  require net.size == @wanted.size
  claim have_steps(result, @steps.size) and result.size == net.size
  claim every item, equation in result {
    equation.amounts == @steps.map(step => step.get(item) else 0) and equation.wanted == net[item]
  }

  claim every counts: List<Int> {
    all_hold(result, counts) == every item, amount in net { @net_amount(counts, item) == amount }
  }

  List.filled_by(net.size, item => Equation { amounts: @amounts_of(item), wanted: net[item] })
}

// How much of an item each step makes.
fn System.amounts_of(self, item: Size) -> List<Int> {
  require item < @wanted.size
  claim result == @steps.map(step => step.get(item) else 0)

  @steps.map(step => step[item])
}

// The claims above are written in terms of these definitions, which are never compiled.

// How much of an item is left by running each step this many times.
pub spec fn System.net_amount(self, counts: [Int], item: Int) -> Int {
  dot(@steps.map(step => step.get(item) else 0), counts)
}

// Whether all that these counts make and consume of some item comes to more than 128 bits hold.
pub spec fn System.is_too_large(self, counts: [Int]) -> Bool {
  any item in 0..@wanted.size {
    gross_dot(@steps.map(step => step.get(item) else 0), counts) >= 1 << 127
  }
}

// Whether the table's numbers are small enough that no search of it can overflow, however long.
pub spec fn System.is_modest(self) -> Bool { @has_modest_steps() and is_modest_net(@wanted) }

pub spec fn System.has_modest_steps(self) -> Bool {
  every step in @steps { step.sum(amount => amount * amount) <= 1 << 63 }
}

pub spec fn is_modest_net(net: [Int]) -> Bool { net.sum(amount => amount * amount) <= 1 << 124 }

pub spec fn System.nothing(self) -> List<Int> { @wanted.map(_ => 0) }

pub spec fn System.leaves(self, counts: [Int], net: [Int]) -> Bool {
  counts.size == @steps.size
    and (every count in counts { count >= 0 })
    and every item, amount in net { @net_amount(counts, item) == amount }
}

pub spec fn System.is_solution(self, counts: [Int], net: [Int]) -> Bool {
  @leaves(counts, net) and any count in counts { count > 0 }
}

pub spec fn System.is_indivisible(self, counts: [Int], net: [Int]) -> Bool {
  @is_solution(counts, net) and every part: List<Int> {
    if @is_solution(part, net) and contains(counts, part) { part == counts }
  }
}

pub spec fn System.is_covered(
  self,
  net: [Int],
  parts: [List<Int>],
  status: Status,
  limits: Limits,
) -> Bool {
  every counts: List<Int> {
    if @is_solution(counts, net) and status.reaches(counts, limits) { contains_any(counts, parts) }
  }
}

pub spec fn System.has_small_covered(self, net: [Int], parts: [List<Int>], limits: Limits) -> Bool {
  every counts: List<Int> {
    if @is_solution(counts, net) and limits.promise(counts) { contains_any(counts, parts) }
  }
}

// Whether the lists are in order of their sums, and those with the same sum in order of their
// counts.
pub spec fn is_smallest_first(list: [List<Int>]) -> Bool {
  every later in 0..list.size {
    every earlier in 0..later {
      list[earlier].sum() < list[later].sum()
        or (list[earlier].sum() == list[later].sum() and list[earlier] <= list[later])
    }
  }
}

// How many times these pieces run a step, between them.
pub spec fn total_runs(pieces: [Piece], step: Int) -> Int {
  pieces.sum(piece => piece.times * (piece.counts.get(step) else 0))
}

pub spec fn Basis.are_cycles(self, pieces: [Piece]) -> Bool {
  every piece in pieces { piece.times > 0 and @cycles.has(piece.counts) }
}
