// The words that the claims on moves use. None of this runs.
part of essentials

pub spec fn after_moves(roster: [Holder], moves: [Move]) -> [Holder] {
  claim result.size == roster.size

  last = moves.last() else return roster
  after_move(after_moves(roster, moves[..moves.size - 1]), last)
}

spec fn after_move(roster: [Holder], move: Move) -> [Holder] {
  emptied = without(roster, move.given_up)
  if move.slot < roster.size { emptied.with_item_at(move.slot, some(move.who)) } else { emptied }
}

spec fn without(roster: [Holder], slots: [Size]) -> [Holder] {
  opaque

  claim result.size == roster.size
  claim every at: Size {
    if at < roster.size {
      result[at] == if slots.has(at) { none } else { roster[at] }
    }
  }

  last = slots.last() else return roster
  before = without(roster, slots[..slots.size - 1])
  if last < before.size { before.with_item_at(last, none) } else { before }
}

pub spec fn has_at_most(roster: [Holder], max_holes: Size?) -> Bool {
  if max_holes is some(most) { rules.hole_count(roster) <= most }
}

// The slot that's taken is essential, and those that are given up are ordinary.
pub spec fn is_to_essential(plan: Plan, move: Move) -> Bool {
  rules.is_essential(plan, move.slot)
    and every at in move.given_up { not rules.is_essential(plan, at) }
}

spec fn are_theirs_to_give_up(plan: Plan, roster: [Holder], who: Size, slots: [Size]) -> Bool {
  roster.size == plan.slots.size and rules.has_no_repeats(slots) and every at in slots {
    at < roster.size
      and roster[at] == who
      and plan.slots[at].pinned_to is none
      and not rules.is_essential(plan, at)
  }
}

spec fn is_allowed(plan: Plan, roster: [Holder], move: Move) -> Bool {
  move.slot < roster.size
    and roster[move.slot] is none
    and are_theirs_to_give_up(plan, roster, move.who, move.given_up)
    and rules.may_hold(plan, without(roster, move.given_up), move.slot, move.who)
}

proof fn swapper_could_work(plan: Plan, roster: [Holder], hole: Size, who: Size) {
  require rules.fits(plan, roster), hole < roster.size, roster[hole] is none, who < plan.staff.size
  claim if rules.could_swap(plan, roster, hole, who) {
    rules.could_work(plan.staff[who], plan.slots[hole], plan.rest)
  }

  prove every held in 0..roster.size {
    if rules.may_hold(plan, roster.with_item_at(held, none), hole, who) {
      rules.could_work(plan.staff[who], plan.slots[hole], plan.rest)
    }
  } by {
    limit_lemmas.is_within_limits_alone(plan, roster.with_item_at(held, none), hole, who)
  }
}
