// The words that the search's claims use. None of this runs.
part of chains

pub spec fn after_chains(roster: [Holder], chains: [Chain]) -> [Holder] {
  claim result.size == roster.size

  last = chains.last() else return roster
  after_trades(after_chains(roster, chains[..chains.size - 1]), last)
}

pub spec fn after_trades(roster: [Holder], trades: [Trade]) -> [Holder] {
  claim result.size == roster.size

  last = trades.last() else return roster
  before = after_trades(roster, trades[..trades.size - 1])
  if last.slot < before.size { before.with_item_at(last.slot, some(last.to)) } else { before }
}

pub spec fn is_in_plan(plan: Plan, trades: [Trade]) -> Bool {
  every trade in trades { trade.slot < plan.slots.size and trade.to < plan.staff.size }
}

spec fn is_eligible(plan: Plan, slot: Slot, who: Int) -> Bool {
  0 <= who < plan.staff.size and rules.could_work(plan.staff[who], slot, plan.rest)
}

spec fn lists_candidates(plan: Plan, slot: Slot, listed: [Size]) -> Bool {
  (every who in listed { is_eligible(plan, slot, who) }) and every who in 0..plan.staff.size {
    if is_eligible(plan, slot, who) { listed.has(who) }
  }
}

spec fn keeps_all_but_hours(plan: Plan, roster: [Holder]) -> Bool {
  roster.size == plan.slots.size
    and (every at, slot in plan.slots { slot.pinned_to is none or roster[at] == slot.pinned_to })
    and (every at, slot in plan.slots {
      if roster[at] is some(who) { is_eligible(plan, slot, who) }
    })
    and every at in 0..roster.size {
      every other in 0..roster.size {
        if other != at and roster[at] is not none and roster[other] == roster[at] {
          rules.gap(plan.slots[at].span, plan.slots[other].span) >= plan.rest
        }
      }
    }
}

// No chain is in progress, and everyone is within their hours.
spec fn is_settled(board: Board) -> Bool {
  board.trail.is_empty() and every workload in board.workloads { workload.spare >= 0 }
}

// Each entry's slot is a hole, and they're in order.
spec fn are_holes(roster: [Holder], entries: [OpenHole]) -> Bool {
  every index, entry in entries {
    entry.slot < roster.size
      and roster[entry.slot] is none
      and every earlier in 0..index { entries[earlier].slot < entry.slot }
  }
}

// Every hole is blocked, except perhaps those that have an entry.
spec fn others_are_blocked(board: Board, entries: [OpenHole]) -> Bool {
  every at, holder in board.roster {
    if holder is none {
      rules.is_blocked(board.plan, board.roster, at) or any entry in entries { entry.slot == at }
    }
  }
}

// These slots have been filled, and there's no other change in which slots are empty.
spec fn fills_just(before: [Holder], after: [Holder], slots: [Size]) -> Bool {
  after.size == before.size and every at, holder in after {
    (holder is none) == (before[at] is none and not slots.has(at))
  }
}

// The changes since `earlier` fill these slots, and put nobody else over their hours.
spec fn has_covered(board: Board, earlier: Board, slots: [Size]) -> Bool {
  board.follows(earlier)
    and fills_just(earlier.roster, board.roster, slots)
    and (every index in earlier.trail.size..board.trail.size {
      board.roster[board.trail[index].slot] is not none
    })
    and every who, workload in board.workloads {
      workload.spare >= 0 or earlier.workloads[who].spare < 0
    }
}

// The changes since `earlier` just empty these slots, which were this person's.
spec fn has_emptied(board: Board, earlier: Board, who: Size, emptied: [Size]) -> Bool {
  board.follows(earlier)
    and rules.has_no_repeats(emptied)
    and (every slot in emptied { slot < earlier.roster.size and earlier.roster[slot] == who })
    and (every slot, holder in board.roster {
      holder == if emptied.has(slot) { none } else { earlier.roster[slot] }
    })
    and (every index in earlier.trail.size..board.trail.size {
      emptied.has(board.trail[index].slot)
    })
    and every other, workload in board.workloads {
      workload.spare >= earlier.workloads[other].spare
    }
}

// The changes since `earlier` empty some of a person's slots, and give them another.
spec fn has_displaced(board: Board, earlier: Board, who: Size, at: Size, emptied: [Size]) -> Bool {
  board.follows(earlier)
    and rules.has_no_repeats(emptied)
    and (every slot in emptied { slot < earlier.roster.size and earlier.roster[slot] == who })
    and (every slot, holder in board.roster {
      holder
        == if slot == at {
          some(who)
        } else if emptied.has(slot) {
          none
        } else {
          earlier.roster[slot]
        }
    })
    and (every index in earlier.trail.size..board.trail.size {
      board.trail[index].slot == at or emptied.has(board.trail[index].slot)
    })
    and every other, workload in board.workloads {
      other == who or workload.spare >= earlier.workloads[other].spare
    }
}

spec fn is_undone(board: Board, earlier: Board) -> Bool {
  board.plan == earlier.plan
    and board.roster == earlier.roster
    and board.trail == earlier.trail
    and board.history == earlier.history
}

proof fn chains_add_up(roster: [Holder], first: [Chain], then: [Chain]) {
  claim after_chains(roster, first + then) == after_chains(after_chains(roster, first), then)
}

proof fn one_hole_fewer(before: [Holder], after: [Holder], hole: Size) {
  require hole < before.size, before[hole] is none, fills_just(before, after, [hole])
  claim rules.hole_count(after) == rules.hole_count(before) - 1
}
