// A search for the lean plans in which counts may have any size. The planners can't tell a plan
// that's too large from no plan at all, and would go toward it one run at a time.
//
// It narrows a region by each rule in turn, and then splits it by which step closes a gap. That
// suits production with no choice and no loop. Elsewhere it may never end, and leaves the answer to
// the planners.

part survey_proof

import ../../common/huge { as_ints, values }
import ../../common/known { Known }
import ../../common/overflow { TooLarge }
import ../../common/vectors { contains, fits, has_no_repeats }
import ../order { Order }
import ./region { Region, some_closer_is_raised }
import ./rulebook { Rulebook }
import ./rules { Rule }

// A region that's waiting to be raised by each of these steps, last first. The earlier ones are
// frozen meanwhile, so no plan is found before one that's inside it.
type Branch { region: Region, steps: List<Size> }

pub type Survey {
  pub readonly book: Rulebook,
  found: Known,
  branches: List<Branch>,
  // The region that's being narrowed, and the positions of the rules that may still narrow it.
  pub readonly region: Region?,
  waiting: List<Size>,
}

pub fn Survey.new(order: Order) -> Survey {
  claim result.is_sound(order)

  book = Rulebook(order)
  waiting = all_positions(book.rules.size)
  Survey { book, found: Known(), branches: [], region: Region.all(order.step_count), waiting }
}

fn all_positions(count: Size) -> List<Size> { List.filled_by(count, at => Size(at)) }

pub fn Survey.is_finished(self) -> Bool { @region is none and @branches.is_empty() }

pub fn Survey.lean_plans(self, order: ProofOnly<Order>) -> List<List<Int>> {
  proved require @is_sound(order) and @is_finished()
  claim has_no_repeats(result) and every plan in result { order.is_lean(plan) }
  claim every plan: List<Int> { not order.is_lean(plan) or result.has(plan) }

  copy @found.combinations
}

// The rule that will narrow the region next, unless it's ready to be split.
pub fn Survey.next_rule(self, order: ProofOnly<Order>) -> read Rule? {
  proved require @is_sound(order)

  @book.rules[try @waiting.first()]
}

// Does a little more of the search. It fails if that finds a lean plan whose counts don't fit.
pub fn Survey.advance(edit self, order: Order) fails TooLarge {
  proved require @is_sound(order) and not @is_finished()
  claim if succeeds { @is_sound(order) }

  if not @book.is_finished() {
    @book.advance(order)
    @waiting = all_positions(@book.rules.size)
    return
  }

  region = @region.take() else return @take_branch(proof_only(order))

  if @waiting.is_empty() {
    @split(region, proof_only(order))
  } else {
    @narrow(region, proof_only(order))
  }
}

// Raises the top branch by its last step, and leaves its other steps on the stack.
fn Survey.take_branch(edit self, order: ProofOnly<Order>) {
  proved require @is_sound(order) and @region is none and not @branches.is_empty()
  claim @is_sound(order)

  var branch = @branches.pop() else never
  step = branch.steps.pop() else return
  @region = branch.region.raising(step, branch.steps)
  @waiting = all_positions(@book.rules.size)
  if not branch.steps.is_empty() { @branches.push(branch) }
}

fn Survey.narrow(edit self, take region: Region, order: ProofOnly<Order>) {
  proved require @region is none and @is_sound_with(region, order) and not @waiting.is_empty()
  claim @is_sound(order)

  match region.narrow(@book.rules[@waiting.remove(0)]) {
    :no_plan => return
    :unchanged => {}
    :narrowed(step) => {
      for at, rule in @book.rules {
        if not rule.amounts[step].is_zero() { @waiting.push_unique(at) }
      }
    }
  }

  @region = region
}

// Branches on the first rule that the least counts don't meet. If there's none, they're a lean
// plan.
fn Survey.split(edit self, take region: Region, order: ProofOnly<Order>) fails TooLarge {
  proved require @region is none and @is_sound_with(region, order)
  claim if succeeds { @is_sound(order) }

  // Capping the counts makes no difference to which plans are inside them.
  capped = region.least.map(count => count.to_int() else Int.max_value())
  if @found.find_last_part_of(capped) is not none { return }

  for rule in @book.rules {
    steps = region.closers(rule) else continue
    proof some_closer_is_raised(region, rule, steps)

    // The step that's furthest upstream is tried first, since it can always meet its own rule.
    // The index in this key is why the proofs rest on sorted_by's assumed claim, as README.md says.
    @branches.push(Branch { region, steps: steps.sorted_by(step => -@book.turns[step]) })
    return
  }

  plan = as_ints(region.least) else fail TooLarge {}
  proof least_plan_is_lean(self, region, plan, order)
  @found.add(plan)
}
