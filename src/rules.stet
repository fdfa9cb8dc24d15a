// The rules of a roster, in the words that the claims use. None of this runs: audit.stet is the
// code that tests a roster, and it's proved to agree with these.
import ./plan { Holder, Person, Plan, Slot, Span }

// There's an entry for each slot, and each holder is on the staff.
pub spec fn fits(plan: Plan, roster: [Holder]) -> Bool {
  roster.size == plan.slots.size and every holder in roster {
    if holder is some(who) { who < plan.staff.size }
  }
}

pub spec fn keeps_rules(plan: Plan, roster: [Holder]) -> Bool {
  fits(plan, roster) and every at in 0..roster.size { slot_keeps_rules(plan, roster, at) }
}

pub spec fn slot_keeps_rules(plan: Plan, roster: [Holder], at: Int) -> Bool {
  if not fits(plan, roster) or not 0 <= at < roster.size { return false }
  (plan.slots[at].pinned_to is none or roster[at] == plan.slots[at].pinned_to)
    and if roster[at] is some(who) { may_hold(plan, roster, at, who) }
}

// Whether a person may hold this slot, along with all that the roster gives them.
pub spec fn may_hold(plan: Plan, roster: [Holder], at: Int, who: Int) -> Bool {
  if not fits(plan, roster) or not 0 <= at < roster.size or not 0 <= who < plan.staff.size {
    return false
  }

  slot = plan.slots[at]
  person = plan.staff[who]
  added = if holds(roster[at], who) { 0 } else { slot.span.end - slot.span.start }

  person.skills.has(slot.skill)
    and is_clear_of_leave(person, slot.span)
    and is_rested_from_last_month(person, slot.span, plan.rest)
    and worked(plan, roster, who, roster.size) + added <= person.contracted
    and every other in 0..roster.size {
      if other != at and holds(roster[other], who) {
        gap(slot.span, plan.slots[other].span) >= plan.rest
      }
    }
}

// Nobody could take this slot without a trade.
pub spec fn is_blocked(plan: Plan, roster: [Holder], at: Int) -> Bool {
  every who in 0..plan.staff.size { not may_hold(plan, roster, at, who) }
}

pub spec fn every_hole_is_blocked(plan: Plan, roster: [Holder]) -> Bool {
  every at, holder in roster {
    if holder is none { is_blocked(plan, roster, at) }
  }
}

// Whether a person may hold this slot if they have no other.
pub spec fn could_work(person: Person, slot: Slot, rest: Int) -> Bool {
  person.skills.has(slot.skill)
    and is_clear_of_leave(person, slot.span)
    and is_rested_from_last_month(person, slot.span, rest)
    and slot.span.end - slot.span.start <= person.contracted
}

pub spec fn holds(holder: Holder, who: Int) -> Bool { holder is some(person) and person == who }

pub spec fn is_clear_of_leave(person: Person, shift: Span) -> Bool {
  every leave in person.leave { gap(shift, leave) >= 0 }
}

pub spec fn is_rested_from_last_month(person: Person, shift: Span, rest: Int) -> Bool {
  if person.last_shift_ended is some(ended) { shift.start - ended >= rest }
}

// The time between two spans, which is negative if they overlap.
pub spec fn gap(a: Span, b: Span) -> Int { max(a.start, b.start) - min(a.end, b.end) }

// The total length of a person's shifts, among the first `count` slots.
pub spec fn worked(plan: Plan, roster: [Holder], who: Int, count: Int) -> Int {
  if count <= 0 or count > roster.size or count > plan.slots.size { return 0 }
  span = plan.slots[count - 1].span
  worked(plan, roster, who, count - 1)
    + if holds(roster[count - 1], who) { span.end - span.start } else { 0 }
}

pub spec fn weekend_shifts(plan: Plan, roster: [Holder], who: Int) -> Int {
  range_list(0, min(roster.size, plan.slots.size))
    .count(at => plan.slots[at].is_weekend and holds(roster[at], who))
}

pub spec fn has_no_repeats(positions: [Size]) -> Bool {
  every second in 0..positions.size {
    every first in 0..second { positions[first] != positions[second] }
  }
}

pub spec fn hole_count(roster: [Holder]) -> Int { roster.count(holder => holder is none) }

// The lemmas below say what the rules come to for the people who rely on them.

pub proof fn nobody_works_during_leave(
  plan: Plan,
  roster: [Holder],
  at: Size,
  who: Size,
  now: Int,
) {
  require keeps_rules(plan, roster), at < roster.size, roster[at] == who
  require plan.slots[at].span.start <= now < plan.slots[at].span.end
  claim not any leave in plan.staff[who].leave { leave.start <= now < leave.end }
}

// From the start of a shift until the rest after it is over, its holder starts no other.
pub proof fn nobody_is_called_back_early(plan: Plan, roster: [Holder], at: Size, next: Size) {
  require keeps_rules(plan, roster), at < roster.size, next < roster.size, next != at
  require roster[at] is not none, roster[next] == roster[at]
  claim not plan.slots[at].span.start
    <= plan.slots[next].span.start
    < plan.slots[at].span.end + plan.rest
}

// A pinned slot is held by the person that the supervisor named.
pub proof fn pins_never_change_hands(plan: Plan, roster: [Holder], at: Size, who: Size) {
  require keeps_rules(plan, roster), at < roster.size, plan.slots[at].pinned_to == who
  claim roster[at] == who
}
