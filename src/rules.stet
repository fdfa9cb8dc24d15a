// The rules of a roster, in the words that the claims use. None of this runs: audit.stet is the
// code that tests a roster, and it's proved to agree with these.
import ./plan { Duty, Holder, Length, Limits, Measure, Person, Plan, Slot, Span, diary_pages }

// There's an entry for each slot, and each holder is on the staff.
pub spec fn fits(plan: Plan, roster: [Holder]) -> Bool {
  roster.size == plan.slots.size and every holder in roster {
    if holder is some(who) { who < plan.staff.size }
  }
}

pub spec fn keeps_rules(plan: Plan, roster: [Holder]) -> Bool {
  fits(plan, roster) and every at in 0..roster.size { slot_keeps_rules(plan, roster, at) }
}

pub spec fn slot_keeps_rules(plan: Plan, roster: [Holder], at: Int) -> Bool {
  if not fits(plan, roster) or not 0 <= at < roster.size { return false }
  (plan.slots[at].pinned_to is none or roster[at] == plan.slots[at].pinned_to)
    and if roster[at] is some(who) { may_hold(plan, roster, at, who) }
}

// Whether a person may hold this slot, along with all that the roster gives them.
pub spec fn may_hold(plan: Plan, roster: [Holder], at: Int, who: Int) -> Bool {
  if not fits(plan, roster) or not 0 <= at < roster.size or not 0 <= who < plan.staff.size {
    return false
  }

  slot = plan.slots[at]
  person = plan.staff[who]
  added = if holds(roster[at], who) { 0 } else { slot.span.end - slot.span.start }

  person.skills.has(slot.skill)
    and is_clear_of_leave(person, slot.span)
    and is_rested_from_last_month(person, slot.span, plan.rest)
    and worked(plan, roster, who, roster.size) + added <= person.contracted
    and is_within_limits(plan, roster, at, who)
    and every other in 0..roster.size {
      if other != at and holds(roster[other], who) {
        gap(slot.span, plan.slots[other].span) >= plan.rest
      }
    }
}

// Nobody could take this slot without a trade.
pub spec fn is_blocked(plan: Plan, roster: [Holder], at: Int) -> Bool {
  every who in 0..plan.staff.size { not may_hold(plan, roster, at, who) }
}

pub spec fn every_hole_is_blocked(plan: Plan, roster: [Holder]) -> Bool {
  every at, holder in roster {
    if holder is none { is_blocked(plan, roster, at) }
  }
}

// Whether a person may hold this slot if they have no other.
pub spec fn could_work(person: Person, slot: Slot, rest: Int) -> Bool {
  person.skills.has(slot.skill)
    and is_clear_of_leave(person, slot.span)
    and is_rested_from_last_month(person, slot.span, rest)
    and slot.span.end - slot.span.start <= person.contracted
    and keeps_limits(person.limits, person.last_month, slot.duty())
}

pub spec fn holds(holder: Holder, who: Int) -> Bool { holder is some(person) and person == who }

pub spec fn is_clear_of_leave(person: Person, shift: Span) -> Bool {
  every leave in person.leave { gap(shift, leave) >= 0 }
}

pub spec fn is_rested_from_last_month(person: Person, shift: Span, rest: Int) -> Bool {
  if person.last_shift_ended is some(ended) { shift.start - ended >= rest }
}

// The time between two spans, which is negative if they overlap.
pub spec fn gap(a: Span, b: Span) -> Int { max(a.start, b.start) - min(a.end, b.end) }

// The total length of a person's shifts, among the first `count` slots.
pub spec fn worked(plan: Plan, roster: [Holder], who: Int, count: Int) -> Int {
  if count <= 0 or count > roster.size or count > plan.slots.size { return 0 }
  span = plan.slots[count - 1].span
  worked(plan, roster, who, count - 1)
    + if holds(roster[count - 1], who) { span.end - span.start } else { 0 }
}

pub spec fn is_within_limits(plan: Plan, roster: [Holder], at: Int, who: Int) -> Bool {
  slot = plan.slots.get(at) else return false
  person = plan.staff.get(who) else return false
  keeps_limits(person.limits, other_duties(plan, roster, at, who), slot.duty())
}

// Whether someone may work a duty as well as those others. This is only asked of this month's
// shifts, so no limit is broken by a run, or by seven days, that includes none of them.
pub spec fn keeps_limits(limits: Limits, others: [Duty], duty: Duty) -> Bool {
  opaque

  is_within(limits, daily(others, false), daily(others, true), duty)
}

pub spec fn is_within(limits: Limits, times: [Int], night_times: [Int], duty: Duty) -> Bool {
  not exceeds(figure_in(times, night_times, :days, duty), limits.days)
    and not exceeds(figure_in(times, night_times, :nights, duty), limits.nights)
    and not exceeds(figure_in(times, night_times, :hours, duty), limits.hours)
}

pub spec fn exceeds(figure: Int, limit: Length?) -> Bool { limit is some(most) and figure > most }

// A person's shifts from last month, and then those among the first `count` slots.
pub spec fn duties(plan: Plan, roster: [Holder], who: Int, count: Int) -> [Duty] {
  person = plan.staff.get(who) else return []
  if count <= 0 or count > roster.size or count > plan.slots.size { return person.last_month }
  before = duties(plan, roster, who, count - 1)
  if holds(roster[count - 1], who) { before + [plan.slots[count - 1].duty()] } else { before }
}

// All of a person's shifts, in both months, apart from this slot.
pub spec fn other_duties(plan: Plan, roster: [Holder], at: Int, who: Int) -> [Duty] {
  if not 0 <= at < roster.size { return [] }
  duties(plan, roster.with_item_at(at, none), who, roster.size)
}

// The whole run, or the worst seven days, that a duty is part of along with those others.
pub spec fn figure(others: [Duty], measure: Measure, duty: Duty) -> Int {
  figure_in(daily(others, false), daily(others, true), measure, duty)
}

pub spec fn figure_in(times: [Int], night_times: [Int], measure: Measure, duty: Duty) -> Int {
  match measure {
    :days => run_through(times, duty.page())
    :nights => if duty.is_night { run_through(night_times, duty.page()) } else { 0 }
    :hours => busiest_week(times, duty.page()) + duty.span.end - duty.span.start
  }
}

// The time worked on each page of a diary.
pub spec fn daily(duties: [Duty], nights_only: Bool) -> [Int] {
  opaque

  claim result.size == diary_pages
  claim every page in 0..diary_pages { result[page] == time_on(duties, page, nights_only) }

  range_list(0, diary_pages).map(page => time_on(duties, page, nights_only))
}

pub spec fn time_on(duties: [Duty], page: Int, nights_only: Bool) -> Int {
  claim result >= 0

  duties.sum(duty => share(duty, page, nights_only))
}

pub spec fn share(duty: Duty, page: Int, nights_only: Bool) -> Int {
  is_counted = duty.page() == page and (duty.is_night or not nights_only)
  if is_counted { duty.span.end - duty.span.start } else { 0 }
}

// How many days in a row are worked, if this page's is.
pub spec fn run_through(times: [Int], page: Int) -> Int {
  run_end(times, page) - run_start(times, page) + 1
}

pub spec fn run_start(times: [Int], page: Int) -> Int {
  claim result <= page
  claim if 0 <= page < times.size {
    result >= 0
      and (result == 0 or times[result - 1] <= 0)
      and every before in result..page { times[before] > 0 }
  }

  if 0 < page <= times.size and times[page - 1] > 0 { run_start(times, page - 1) } else { page }
}

pub spec fn run_end(times: [Int], page: Int) -> Int {
  claim result >= page
  claim if 0 <= page < times.size {
    result < times.size
      and (result == times.size - 1 or times[result + 1] <= 0)
      and every after in page + 1..result + 1 { times[after] > 0 }
  }

  decreases times.size - page

  if 0 <= page + 1 < times.size and times[page + 1] > 0 { run_end(times, page + 1) } else { page }
}

// The most time in any seven days that include this page's.
pub spec fn busiest_week(times: [Int], page: Int) -> Int {
  claim every first in page - 6..page + 1 { week_from(times, first) <= result }
  claim any first in page - 6..page + 1 { week_from(times, first) == result }

  var most = week_from(times, page)
  for back in 1..7 { most = max(most, week_from(times, page - back)) }

  most
}

pub spec fn week_from(times: [Int], first: Int) -> Int {
  if 0 <= first <= times.size - 7 { times[first..first + 7].sum() } else { 0 }
}

pub spec fn weekend_shifts(plan: Plan, roster: [Holder], who: Int) -> Int {
  range_list(0, min(roster.size, plan.slots.size))
    .count(at => plan.slots[at].is_weekend and holds(roster[at], who))
}

pub spec fn has_no_repeats(positions: [Size]) -> Bool {
  every second in 0..positions.size {
    every first in 0..second { positions[first] != positions[second] }
  }
}

pub spec fn hole_count(roster: [Holder]) -> Int { roster.count(holder => holder is none) }

pub spec fn is_essential(plan: Plan, at: Int) -> Bool {
  plan.slots.get(at) is some(slot) and any skill in plan.essential_skills { skill == slot.skill }
}

pub spec fn essential_holes(plan: Plan, roster: [Holder]) -> Int {
  claim result >= 0

  if roster.is_empty() { return 0 }
  last = roster.size - 1
  essential_holes(plan, roster[..last]) + Int(roster[last] is none and is_essential(plan, last))
}

// Every essential slot that was filled is still filled.
pub spec fn keeps_essentials(plan: Plan, before: [Holder], after: [Holder]) -> Bool {
  after.size == before.size and every at, holder in before {
    if holder is not none and is_essential(plan, at) { after[at] is not none }
  }
}

// Whether a person could take a hole by giving up just one slot, an ordinary one with no pin.
pub spec fn could_swap(plan: Plan, roster: [Holder], hole: Int, who: Int) -> Bool {
  roster.size == plan.slots.size and any held in 0..roster.size {
    holds(roster[held], who)
      and plan.slots[held].pinned_to is none
      and not is_essential(plan, held)
      and may_hold(plan, roster.with_item_at(held, none), hole, who)
  }
}

pub spec fn nobody_could_swap(plan: Plan, roster: [Holder], hole: Int) -> Bool {
  every who in 0..plan.staff.size { not could_swap(plan, roster, hole, who) }
}

pub spec fn no_swap_fills_an_essential(plan: Plan, roster: [Holder]) -> Bool {
  every at, holder in roster {
    if holder is none and is_essential(plan, at) { nobody_could_swap(plan, roster, at) }
  }
}

// The lemmas below say what the rules come to for the people who rely on them.

pub proof fn nobody_works_during_leave(
  plan: Plan,
  roster: [Holder],
  at: Size,
  who: Size,
  now: Int,
) {
  require keeps_rules(plan, roster), at < roster.size, roster[at] == who
  require plan.slots[at].span.start <= now < plan.slots[at].span.end
  claim not any leave in plan.staff[who].leave { leave.start <= now < leave.end }
}

// From the start of a shift until the rest after it is over, its holder starts no other.
pub proof fn nobody_is_called_back_early(plan: Plan, roster: [Holder], at: Size, next: Size) {
  require keeps_rules(plan, roster), at < roster.size, next < roster.size, next != at
  require roster[at] is not none, roster[next] == roster[at]
  claim not plan.slots[at].span.start
    <= plan.slots[next].span.start
    < plan.slots[at].span.end + plan.rest
}

// A pinned slot is held by the person that the supervisor named.
pub proof fn pins_never_change_hands(plan: Plan, roster: [Holder], at: Size, who: Size) {
  require keeps_rules(plan, roster), at < roster.size, plan.slots[at].pinned_to == who
  claim roster[at] == who
}
