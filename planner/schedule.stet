// Which of the searches for plans runs when, and why.
//
// No one search is quick on every table, and there's no telling beforehand which will be. So they
// take turns, and the first to finish gives the list.
// - The leaping and the stepping planner alternate. Leaping speeds a chain of production up
//   enormously. But in a dense table it can open other items' gaps so wide that the search spreads
//   out for hours, and stepping doesn't.
// - The bounding planner has a turn now and then. It needs few candidates for recycling or a tight
//   budget, but each is slow.
// - If max_candidates is set, the scout has every second candidate, until it has none left to try.
//   The proof that the limit hides no small plan needs that share.
// - With no limits, the survey runs between the candidates. It may finish first, or find a lean
//   plan that's too large, which the planners would never reach. Its work isn't counted in
//   candidates, so no limit could hold it.
//
// The turns go by guesses at time and not by a clock, so a call always gives the same answer. Each
// number below is a rough guess at what its comment says, and is a power of two since only its
// order of size matters. The proofs hold for others, but bounding_period and the order of the turns
// decide what a list holds at max_candidates. test/plans.stet shows what a change does to the
// times.
import math
import ../common/huge { length }
import ../common/limits { Limits }
import ../common/overflow { count_one }
import ./order { Order }
import ./planner { Style }
import ./survey/region { Region }
import ./survey/rulebook { Rulebook }
import ./survey/rules { Rule }
import ./survey/survey { Survey }
import ./team { Team, Turn }

// A candidate copies a draft and goes through the table. Allocating the copy takes about as long as
// going through this many of the table's amounts, which is most of the time in a small table.
const candidate_overhead = 16

// An operation on numbers of any size allocates its result, and takes about as long as going
// through this many amounts. The survey's time is counted in those operations.
const amounts_per_operation = 64.0

// A plain table has one maker for each item and no loop. The survey seldom finishes any other, so
// there the planners get this many times as long as it does. In a plain table, they get the same.
const planners_lead = 8.0

// A search that ends within this many candidates is over before a survey could repay setting it up.
const short_search = 32

// Taking a step out of a rule scales it, adds another, takes remainders and divides by a factor.
const passes_to_mix = 4.0

// An amount of zero is only looked at, so this many take as long as one operation.
const zeros_per_operation = 16.0

// A count is mostly added to or multiplied by a small amount, which takes one operation's time for
// about this many of its words.
const words_per_operation = 8.0

pub type Schedule {
  pub readonly limits: Limits,
  // How many candidates have been given out.
  pub readonly tried: Int = 0,
  // Which of the two quick styles had the last turn between them.
  last_style: Style = :stepping,
  bounding_period: i128,
  survey_start: Int,
  // How much time the survey may still take, and whether it has had its share for the next
  // candidate.
  credit: F64 = 0.0,
  is_credited: Bool = false,
}
  claim @bounding_period > 0 and @tried >= 0

// With one item, no leap can open another's gap, and there are no items to weigh together.
pub fn styles_for(order: Order) -> List<Style> {
  claim result.first() == :leaping

  if order.equations.size > 1 { [:leaping, :stepping, :bounding] } else { [:leaping] }
}

pub fn Schedule.new(order: Order, limits: Limits) -> Schedule {
  claim result.limits == limits and result.tried == 0

  Schedule { limits, bounding_period: bounding_period(order), survey_start: survey_start(order) }
}

// The bounding planner gets one candidate in this many. Its linear program goes through the table
// many times, and more often in a larger one, so this keeps it to little of the time where it's no
// help. The number is even, which keeps its turns apart from the scout's.
fn bounding_period(order: Order) -> i128 {
  claim result >= 2 and result % 2 == 0

  2 * (candidate_overhead + i128(order.step_count) * order.equations.size)
}

// How many candidates are tried before the survey is set up. That sorts the steps, which may take
// time for each pair of them, where a candidate takes it for each step and item.
fn survey_start(order: Order) -> Int {
  short_search + order.step_count / (order.equations.size + 1)
}

pub fn Schedule.next_turn(edit self, team: Team, order: Order) -> Turn {
  proved require team.is_sound(order, @limits)
  claim team.can_take(result, @limits) and @limits == old @limits
  claim @tried == old @tried + Int(result is not :survey)
  claim if @limits.max_candidates is not none and @tried % 2 == 0 and not team.scout.is_finished() {
    result is :scout
  }

  if @limits == Limits {} and @pays_for_survey(team.survey, order) { return :survey }

  count_one(edit @tried)
  @is_credited = false
  if @tried % 2 == 0 and @limits.max_candidates is not none and not team.scout.is_finished() {
    return :scout
  }

  if @tried % @bounding_period == @bounding_period - 1 and team.has(:bounding) {
    return :planner(:bounding)
  }

  @last_style = if @last_style == :leaping and team.has(:stepping) { :stepping } else { :leaping }
  :planner(@last_style)
}

// Whether the survey has a turn before the next candidate, which is then charged to its credit.
fn Schedule.pays_for_survey(edit self, survey: Survey?, order: Order) -> Bool {
  proved require if survey is some(running) { running.is_sound(order) }
  claim @limits == old @limits and @tried == old @tried

  running = survey else return @tried == @survey_start
  if not @is_credited {
    @credit += share_per_candidate(order, running.book.is_plain)
    @is_credited = true
  }

  can_afford = @credit > 0.0
  if can_afford { @credit -= time_to_advance(running, proof_only(order)) }
  can_afford
}

// The survey's time for each candidate of the planners'. In a table that isn't plain, it goes by
// the least that a candidate takes, which is to copy a number for each step and each item.
//
// By the guesses, that's half of all the time in a plain table, and a ninth in any other. Real
// candidates often go through the table many times, so it may get far less. It runs under a tenth
// of the instructions on a line of 200 steps, and about a hundredth on the tests' refinery.
fn share_per_candidate(order: Order, is_plain: Bool) -> F64 {
  (steps, items) = (F64(order.step_count), F64(order.equations.size))
  if is_plain {
    (F64(candidate_overhead) + steps * items) / amounts_per_operation
  } else {
    (F64(candidate_overhead) + steps + items) / (amounts_per_operation * planners_lead)
  }
}

// A guess at the time of the survey's next turn. It follows the cases of Survey.advance.
fn time_to_advance(survey: Survey, order: ProofOnly<Order>) -> F64 {
  proved require survey.is_sound(order)

  book = survey.book
  if not book.is_finished() { return 1.0 + passes_to_mix * time_to_take_out(book, order) }

  region = survey.region else return 1.0 + F64(book.turns.size)
  rule = survey.next_rule(order)
    else return slowdown_in(region) * math.sum(book.rules.map(each => time_for(each)))
  slowdown_in(region) * time_for(rule)
}

// One pass through each rule that has the next step in it.
fn time_to_take_out(book: Rulebook, order: ProofOnly<Order>) -> F64 {
  proved require book.is_for(order)

  step = book.steps.last() else return 1.0
  math.sum(book.remaining.filter_map(rule => if rule.amounts[step].is_zero() {
    none
  } else {
    time_for(rule)
  }))
}

// One pass through a rule. Multiplying or dividing takes the square of a number's length.
fn time_for(rule: Rule) -> F64 {
  var total = 1.0 + F64(rule.amounts.size) / zeros_per_operation
  for amount in rule.amounts { total += length(amount).powi(2) }
  total
}

// How many times longer a region's numbers take to work with than small ones.
fn slowdown_in(region: Region) -> F64 {
  var most = 1.0
  for step, count in region.least {
    most = max(most, length(count) / words_per_operation + length(region.strides[step]).powi(2))
  }

  most
}
