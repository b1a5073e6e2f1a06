// A depth-first search for the lean plans. Like the search for solutions, it adds one step at a
// time, and only one that works against what's still wrong. It also adds any runs that are forced.
import /solver/known { Known }
import /solver/vectors { TooLarge, check_contains }
import ./draft { Draft }
import ./forcing { with_forced_runs }
import ./loops { Loop, Trail }
import ./order { Order }

// A draft that's waiting to be grown by each of these steps, last first. Each is frozen until its
// turn, so no counts are tried twice. With no steps, the draft is waiting to be tried as it is.
type Branch { draft: Draft, steps: List<Size> = [], trail: Trail = Trail() }

pub type Planner {
  // The plans that have been found. One may turn out to contain a later one.
  found: Known,
  branches: List<Branch>,
  // A search that doesn't mind loops only ends because of max_size.
  minds_loops: Bool,
  loops: List<Loop>,
  max_size: Size?,
  // Whether a draft was dropped only because it would have grown past max_size.
  pub readonly was_cut: Bool,
}

pub fn Planner.new(order: Order, max_size: Size?, minds_loops: Bool = true) -> Planner {
  var planner = Planner {
    found: Known(),
    branches: [],
    minds_loops,
    loops: [],
    max_size,
    was_cut: false,
  }

  start = Draft.empty(order)
  if start.is_plan(order) {
    planner.found.add(start.counts)
  } else {
    planner.branches.push(Branch { draft: start })
  }

  planner
}

pub fn Planner.is_finished(self) -> Bool { @branches.is_empty() }

// The plans that are known to be lean, as no other that has been found, or may yet be, is inside.
pub fn Planner.lean_plans(self) -> List<List<Int>> {
  var lean = List<List<Int>>()
  for at, plan in @found.solutions {
    if @found.find_last_part_of(plan) == at
        and not @branches.any(branch => branch.may_lead_inside(plan)) {
      lean.push(plan)
    }
  }

  lean
}

fn Branch.may_lead_inside(self, plan: [Int]) -> Bool {
  check_contains(plan, @draft.counts)
    and (@steps.is_empty() or @steps.any(step => plan[step] > @draft.counts[step]))
}

// Tries the next candidate.
pub fn Planner.advance(edit self, order: Order) fails TooLarge {
  require not @is_finished()

  Branch { draft, trail, .. } = @take_branch(order)
  forced = with_forced_runs(draft, order) else return
  if @found.find_last_part_of(forced.counts) is not none { return }
  if @max_size is some(most) and forced.size > most {
    @was_cut = true
  } else if forced.is_plan(order) {
    @found.add(forced.counts)
  } else {
    // Forced runs needn't work against the gaps as a whole. If they were kept partway along a
    // trail, it might never come back to a checkpoint.
    @go_on_from(if trail.is_empty() { forced } else { draft }, trail, order)
  }
}

fn Planner.go_on_from(edit self, take draft: Draft, take trail: Trail, order: Order) {
  if @minds_loops and @find_open_loop(draft, trail, order) is some(at) {
    @split(draft, at)
  } else {
    @branch_from(draft, trail, order)
  }
}

// Grows the top branch by its last step, and leaves its other steps on the stack.
fn Planner.take_branch(edit self, order: Order) -> Branch fails TooLarge {
  var branch = @branches.pop() else never
  step = branch.steps.pop() else return branch
  branch.draft.is_frozen[step] = false
  if not branch.steps.is_empty() {
    draft = branch.draft
    @branches.push(branch)
    branch = Branch { draft }
  }

  branch.draft.add(step, 1, order)
  branch
}

// Returns the position of the known loop that the draft needs for the fewest items, or else that of
// a new one which it has just gone round.
fn Planner.find_open_loop(edit self, draft: Draft, trail: Trail, order: Order) -> Size? {
  var open = List<(Size, Size)>()
  for at, known in @loops {
    if known.is_open(draft) { open.push((known.needed_for(draft).size, at)) }
  }

  if open.min() is some((_, at)) { return at }
  @loops.push(try trail.find_loop(draft, order))
  @loops.size - 1
}

// Puts a draft back on the stack with a ceiling on the first item that it may need a loop for. If
// there are others, it also goes back with a floor on that item, so that they get their turn.
fn Planner.split(edit self, take draft: Draft, loop_at: Size) {
  items = @loops[loop_at].needed_for(draft)
  item = items.first() else return
  gain = @loops[loop_at].gains[item]
  if items.size > 1 {
    var raised = copy draft
    raised.ranges[item].least = gain
    @branches.push(Branch { draft: raised })
  }

  draft.ranges[item].most = gain - 1
  @branches.push(Branch { draft })
}

// Puts a draft on the stack, unless no step helps it or it's already as large as allowed.
fn Planner.branch_from(edit self, take draft: Draft, take trail: Trail, order: Order) {
  steps = draft.helpful_steps(order)
  if steps.is_empty() { return }
  if @max_size is some(most) and draft.size >= most {
    @was_cut = true
    return
  }

  if @minds_loops { trail.extend(draft) }
  for step in steps { draft.is_frozen[step] = true }
  @branches.push(Branch { draft, steps, trail })
}
