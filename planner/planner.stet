// A depth-first search for the lean plans. Like the search for solutions, it adds one step at a
// time, and only one that works against what's still wrong.
import /solver/known { Known }
import /solver/vectors { TooLarge, check_contains }
import ./draft { Draft }
import ./order { Order }

// A draft that's waiting to be grown by each of these steps, last first. Each is frozen until its
// turn, so no counts are tried twice. With no steps, the draft is waiting to be tried as it is.
type Branch { draft: Draft, steps: List<Size> = [] }

pub type Planner {
  // The plans that have been found. One may turn out to contain a later one.
  found: Known,
  branches: List<Branch>,
  max_size: Size?,
  // Whether a draft was dropped only because it would have grown past max_size.
  pub readonly was_cut: Bool,
}

pub fn Planner.new(order: Order, max_size: Size?) -> Planner {
  var planner = Planner { found: Known(), branches: [], max_size, was_cut: false }
  start = Draft.empty(order)
  if start.is_plan(order) {
    planner.found.add(start.counts)
  } else {
    planner.branches.push(Branch { draft: start })
  }

  planner
}

pub fn Planner.is_finished(self) -> Bool { @branches.is_empty() }

// The plans that are known to be lean, as no other that has been found, or may yet be, is inside.
pub fn Planner.lean_plans(self) -> List<List<Int>> {
  var lean = List<List<Int>>()
  for at, plan in @found.solutions {
    if @found.find_last_part_of(plan) == at
        and not @branches.any(branch => branch.may_lead_inside(plan)) {
      lean.push(plan)
    }
  }

  lean
}

fn Branch.may_lead_inside(self, plan: [Int]) -> Bool {
  check_contains(plan, @draft.counts)
    and (@steps.is_empty() or @steps.any(step => plan[step] > @draft.counts[step]))
}

// Tries the next candidate.
pub fn Planner.advance(edit self, order: Order) fails TooLarge {
  require not @is_finished()

  draft = @take_draft(order)
  if @found.find_last_part_of(draft.counts) is not none { return }
  if @max_size is some(most) and draft.size > most {
    @was_cut = true
  } else if draft.is_plan(order) {
    @found.add(draft.counts)
  } else {
    @branch_from(draft, order)
  }
}

// Grows the top branch by its last step, and leaves its other steps on the stack.
fn Planner.take_draft(edit self, order: Order) -> Draft fails TooLarge {
  Branch { draft, steps } = @branches.pop() else never
  var grown = draft, others = steps
  step = others.pop() else return grown
  grown.is_frozen[step] = false
  if not others.is_empty() { @branches.push(Branch { draft: grown, steps: others }) }
  grown.add(step, 1, order)
  grown
}

// Puts a draft on the stack, unless no step helps it or it's already as large as allowed.
fn Planner.branch_from(edit self, take draft: Draft, order: Order) fails TooLarge {
  steps = draft.helpful_steps(order)
  if steps.is_empty() { return }
  if @max_size is some(most) and draft.size >= most {
    @was_cut = true
    return
  }

  for step in steps { draft.is_frozen[step] = true }
  @branches.push(Branch { draft, steps })
}
