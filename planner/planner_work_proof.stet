// Why a scouting planner that has a max_size tries no more candidates than there are combinations
// of that size or less. Nothing here is compiled.
//
// Each branch stands for the combinations that lie ahead of it, and trying a candidate uses at
// least one of them up.
part of planner

// How many combinations within max_size a draft could grow into, counting itself.
spec fn reach(draft: Draft, max_size: Int?) -> Int {
  combination_count(draft.free_count(), (max_size else 0) - draft.size)
}

// The same, for all that a branch's steps lead to. Each turn leaves one more step free.
spec fn reach_of_turns(turns: Int, free: Int, room: Int) -> Int {
  claim result >= max(turns, 0)

  if turns <= 0 { return 0 }
  combination_count(free + 1, room - 1) + reach_of_turns(turns - 1, free + 1, room)
}

proof fn turns_share_out_reach(turns: Int, free: Int, room: Int) {
  require turns >= 0, free >= 0, room > 0
  claim reach_of_turns(turns, free, room) < combination_count(free + turns, room)
  claim reach_of_turns(turns, free, room) + combination_count(free, room)
    == combination_count(free + turns, room)

  if turns > 0 { turns_share_out_reach(turns - 1, free + 1, room) }
}

proof fn fewer_free_reach_less(turns: Int, fewer: Int, more: Int, room: Int) {
  require 0 <= fewer <= more
  claim reach_of_turns(turns, fewer, room) <= reach_of_turns(turns, more, room)

  if turns > 0 {
    more_steps_make_more(fewer + 1, more + 1, room - 1)
    fewer_free_reach_less(turns - 1, fewer + 1, more + 1, room)
  }
}

spec fn Branch.work(self, max_size: Int?) -> Int {
  claim result >= 1

  if @steps.is_empty() { return reach(@draft, max_size) }
  reach_of_turns(@steps.size, @draft.free_count(), (max_size else 0) - @draft.size)
}

spec fn work_in(branches: [Branch], max_size: Int?) -> Int {
  branches.sum(branch => branch.work(max_size))
}

// At most how many more candidates it will try, if it's a scout with a max_size.
pub spec fn Planner.work_left(self) -> Int {
  claim result >= @branches.size

  work_in(@branches, @max_size)
}

pub spec fn Planner.is_bounded(self) -> Bool { @max_size is not none and @style == :scouting }

// The draft that's taken from a branch has one more step free, at most, and so has what's left.
proof fn taking_shares_work(top: Branch, thawed: Draft, max_size: Int?) {
  require not top.steps.is_empty(), thawed.size == top.draft.size
  require thawed.free_count() <= top.draft.free_count() + 1

  spec room = (max_size else 0) - thawed.size
  claim combination_count(thawed.free_count(), room - 1)
      + reach_of_turns(top.steps.size - 1, thawed.free_count(), room)
    <= top.work(max_size)

  more_steps_make_more(thawed.free_count(), top.draft.free_count() + 1, room - 1)
  fewer_free_reach_less(top.steps.size - 1, thawed.free_count(), top.draft.free_count() + 1, room)
}

proof fn growing_shortens_reach(draft: Draft, grown: Draft, max_size: Int?) {
  require grown.is_grown_from(draft)
  claim reach(grown, max_size) <= reach(draft, max_size)

  spec most = max_size else 0
  more_room_makes_more(draft.free_count(), most - grown.size, most - draft.size)
}
