// Why the search only has to test the limits for the slot that it's giving out, and what keeping
// them means for the staff. None of this runs.
import ./plan { Day, Duty, Holder, Limits, Page, Plan, Span, day_zero, diary_pages }
import ./rules { daily, duties, holds, keeps_limits, other_duties, share, time_on }

pub spec fn all_keep_limits(plan: Plan, roster: [Holder]) -> Bool {
  opaque

  rules.fits(plan, roster) and every at in 0..roster.size {
    if roster[at] is some(who) { rules.is_within_limits(plan, roster, at, who) }
  }
}

// These duties take up the same time as `before`, with one counted that many more times.
pub spec fn has_more(after: [Duty], before: [Duty], duty: Duty, count: Int) -> Bool {
  every page in 0..diary_pages {
    time_on(after, page, false) == time_on(before, page, false) + share_of(duty, page, false, count)
      and time_on(after, page, true)
        == time_on(before, page, true) + share_of(duty, page, true, count)
  }
}

pub spec fn share_of(duty: Duty, page: Int, nights_only: Bool, count: Int) -> Int {
  if count > 0 {
    share(duty, page, nights_only)
  } else if count < 0 {
    -share(duty, page, nights_only)
  } else {
    0
  }
}

spec fn is_no_more(fewer: [Duty], more: [Duty]) -> Bool {
  every page in 0..diary_pages {
    time_on(fewer, page, false) <= time_on(more, page, false)
      and time_on(fewer, page, true) <= time_on(more, page, true)
  }
}

// Whoever held a slot, or is given it, loses or gains just that duty.
pub proof fn duty_moves_with_slot(
  plan: Plan,
  roster: [Holder],
  at: Size,
  holder: Holder,
  who: Int,
) {
  require roster.size == plan.slots.size, at < roster.size, 0 <= who < plan.staff.size

  spec before = duties(plan, roster, who, roster.size)
  spec after = duties(plan, roster.with_item_at(at, holder), who, roster.size)
  spec count = Int(holds(holder, who)) - Int(holds(roster[at], who))
  claim has_more(after, before, plan.slots[at].duty(), count)

  prove every page in 0..diary_pages {
    time_on(after, page, false)
        == time_on(before, page, false) + share_of(plan.slots[at].duty(), page, false, count)
      and time_on(after, page, true)
        == time_on(before, page, true) + share_of(plan.slots[at].duty(), page, true, count)
  } by {
    time_moves_with_slot(plan, roster, at, holder, who, roster.size, page, false)
    time_moves_with_slot(plan, roster, at, holder, who, roster.size, page, true)
  }
}

proof fn time_moves_with_slot(
  plan: Plan,
  roster: [Holder],
  at: Size,
  holder: Holder,
  who: Int,
  count: Int,
  page: Int,
  nights_only: Bool,
) {
  require roster.size == plan.slots.size, at < roster.size, 0 <= count <= roster.size
  require 0 <= who < plan.staff.size

  spec time = if at < count { share(plan.slots[at].duty(), page, nights_only) } else { 0 }
  claim time_on(duties(plan, roster.with_item_at(at, holder), who, count), page, nights_only)
    == time_on(duties(plan, roster, who, count), page, nights_only)
      + (if holds(holder, who) { time } else { 0 })
      - (if holds(roster[at], who) { time } else { 0 })

  if count > 0 {
    time_moves_with_slot(plan, roster, at, holder, who, count - 1, page, nights_only)
  }
}

pub proof fn no_slots_leave_last_month(plan: Plan, roster: [Holder], who: Int, count: Int) {
  require 0 <= who < plan.staff.size, every holder in roster { holder is none }
  claim duties(plan, roster, who, count) == plan.staff[who].last_month
}

// Someone who may work a slot along with their others could work it alone.
pub proof fn is_within_limits_alone(plan: Plan, roster: [Holder], at: Size, who: Int) {
  require rules.fits(plan, roster), at < roster.size, 0 <= who < plan.staff.size
  require rules.is_within_limits(plan, roster, at, who)

  spec person = plan.staff[who]
  claim keeps_limits(person.limits, person.last_month, plan.slots[at].duty())

  prove person.last_month.is_prefix_of(other_duties(plan, roster, at, who)) by {
    last_month_comes_first(plan, roster.with_item_at(at, none), who, roster.size)
  }

  others = other_duties(plan, roster, at, who)
  less_work_keeps_limits(person.limits, person.last_month, others, plan.slots[at].duty())
}

proof fn last_month_comes_first(plan: Plan, roster: [Holder], who: Int, count: Int) {
  require 0 <= who < plan.staff.size
  claim plan.staff[who].last_month.is_prefix_of(duties(plan, roster, who, count))
}

// Emptying a slot breaks no limit, and nor does filling one with someone whose limits allow it.
pub proof fn change_keeps_limits(plan: Plan, roster: [Holder], at: Size, holder: Holder) {
  require all_keep_limits(plan, roster), at < roster.size
  require if holder is some(who) {
    who < plan.staff.size and roster[at] is none and rules.is_within_limits(plan, roster, at, who)
  }

  spec after = roster.with_item_at(at, holder)
  claim all_keep_limits(plan, after)

  prove every other in 0..roster.size {
    if after[other] is some(who) { rules.is_within_limits(plan, after, other, who) }
  } by {
    if other != at and roster[other] is some(keeper) {
      change_keeps_other(plan, roster, at, holder, other, keeper)
    }
  }
}

proof fn change_keeps_other(
  plan: Plan,
  roster: [Holder],
  at: Size,
  holder: Holder,
  other: Size,
  who: Size,
) {
  require rules.fits(plan, roster), at < roster.size, other < roster.size, other != at
  require roster[other] == who, rules.is_within_limits(plan, roster, other, who)
  require if holder == who {
    roster[at] is none and rules.is_within_limits(plan, roster, at, who)
  }

  claim rules.is_within_limits(plan, roster.with_item_at(at, holder), other, who)

  limits = plan.staff[who].limits
  without = roster.with_item_at(other, none)
  before = other_duties(plan, roster, other, who)
  after = other_duties(plan, roster.with_item_at(at, holder), other, who)
  duty_moves_with_slot(plan, without, at, holder, who)
  if holder == who {
    duty_moves_with_slot(plan, without, other, some(who), who)
    either_may_come_last(
      limits,
      before,
      after,
      other_duties(plan, roster, at, who),
      plan.slots[at].duty(),
      plan.slots[other].duty(),
    )
  } else {
    less_work_keeps_limits(limits, after, before, plan.slots[other].duty())
  }
}

proof fn less_work_keeps_limits(limits: Limits, fewer: [Duty], more: [Duty], duty: Duty) {
  require is_no_more(fewer, more), keeps_limits(limits, more, duty)
  claim keeps_limits(limits, fewer, duty)

  less_is_no_more(daily(fewer, false), daily(more, false), duty.page())
  less_is_no_more(daily(fewer, true), daily(more, true), duty.page())
}

proof fn less_is_no_more(less: [Int], more: [Int], page: Page) {
  require less.size == diary_pages, more.size == diary_pages
  require every each_page in 0..diary_pages { less[each_page] <= more[each_page] }
  claim rules.run_through(less, page) <= rules.run_through(more, page)
  claim rules.busiest_week(less, page) <= rules.busiest_week(more, page)

  prove every first in page - 6..page + 1 {
    rules.week_from(less, first) <= rules.week_from(more, first)
  }
}

proof fn week_adds_up(times: [Int], first: Int) {
  require 0 <= first <= times.size - 7
  claim rules.week_from(times, first)
    == times[first]
      + times[first + 1]
      + times[first + 2]
      + times[first + 3]
      + times[first + 4]
      + times[first + 5]
      + times[first + 6]
}

// A run or a week that has both duties in it was measured for the new one, and any other is as it
// was.
proof fn either_may_come_last(
  limits: Limits,
  base: [Duty],
  with_new: [Duty],
  with_held: [Duty],
  new: Duty,
  held: Duty,
) {
  require has_more(with_new, base, new, 1), has_more(with_held, base, held, 1)
  require keeps_limits(limits, base, held), keeps_limits(limits, with_held, new)
  claim keeps_limits(limits, with_new, held)

  run_is_shared(
    daily(base, false),
    daily(with_new, false),
    daily(with_held, false),
    new.page(),
    held.page(),
  )
  week_is_shared(
    daily(base, false),
    daily(with_new, false),
    daily(with_held, false),
    new.page(),
    held.page(),
    new.span.length(),
    held.span.length(),
  )
  if new.is_night and held.is_night {
    run_is_shared(
      daily(base, true),
      daily(with_new, true),
      daily(with_held, true),
      new.page(),
      held.page(),
    )
  } else if held.is_night {
    less_is_no_more(daily(with_new, true), daily(base, true), held.page())
  }
}

spec fn is_raised(after: [Int], before: [Int], page: Int) -> Bool {
  after.size == diary_pages and before.size == diary_pages and every each_page in 0..diary_pages {
    if each_page == page { after[each_page] > 0 } else { after[each_page] == before[each_page] }
  }
}

proof fn run_is_shared(base: [Int], with_new: [Int], with_held: [Int], new: Page, held: Page) {
  require is_raised(with_new, base, new), is_raised(with_held, base, held)
  claim rules.run_through(with_new, held) <= rules.run_through(base, held)
    or rules.run_through(with_new, held) <= rules.run_through(with_held, new)
}

proof fn week_is_shared(
  base: [Int],
  with_new: [Int],
  with_held: [Int],
  new: Page,
  held: Page,
  new_time: Int,
  held_time: Int,
) {
  require is_raised(with_new, base, new), is_raised(with_held, base, held)
  require with_new[new] == base[new] + new_time, with_held[held] == base[held] + held_time
  claim rules.busiest_week(with_new, held) <= rules.busiest_week(base, held)
    or rules.busiest_week(with_new, held) + held_time
      <= rules.busiest_week(with_held, new) + new_time

  prove every first in held - 6..held + 1 {
    if first <= new < first + 7 {
      rules.week_from(with_new, first) + held_time == rules.week_from(with_held, first) + new_time
    } else {
      rules.week_from(with_new, first) == rules.week_from(base, first)
    }
  } by {
    // Each week is just its seven pages, of which the three diaries differ in one.
    week_adds_up(base, first)
    week_adds_up(with_new, first)
    week_adds_up(with_held, first)
  }
}

// The lemmas below say what the limits come to for the staff, by dates and with no diary.

spec fn works_on(plan: Plan, roster: [Holder], who: Int, day: Int, nights_only: Bool) -> Bool {
  person = plan.staff.get(who) else return false
  (any past in person.last_month { past.day == day and (past.is_night or not nights_only) })
    or any at, slot in plan.slots {
      at < roster.size
        and holds(roster[at], who)
        and slot.date.day == day
        and (slot.is_night or not nights_only)
    }
}

// If someone works on each of some dates in a row, and one of those shifts is this month's, there
// are no more of them than their limit. The same goes for nights.
pub proof fn nobody_works_too_long_a_run(
  plan: Plan,
  roster: [Holder],
  at: Size,
  who: Size,
  first: Day,
  last: Day,
  nights_only: Bool,
) {
  require rules.keeps_rules(plan, roster), at < roster.size, roster[at] == who
  require first <= plan.slots[at].date.day <= last, plan.slots[at].is_night or not nights_only
  require every day in first..last + 1 { works_on(plan, roster, who, day, nights_only) }

  spec limits = plan.staff[who].limits
  claim if (if nights_only { limits.nights } else { limits.days }) is some(limit) {
    last - first + 1 <= limit
  }

  others = other_duties(plan, roster, at, who)
  prove every page in first + day_zero..last + day_zero + 1 {
    page == plan.slots[at].duty().page() or daily(others, nights_only)[page] > 0
  } by {
    worked_day_has_time(plan, roster.with_item_at(at, none), who, page - day_zero, nights_only)
  }
}

proof fn worked_day_has_time(plan: Plan, roster: [Holder], who: Size, day: Int, nights_only: Bool) {
  require rules.fits(plan, roster), who < plan.staff.size
  claim if works_on(plan, roster, who, day, nights_only) {
    time_on(duties(plan, roster, who, roster.size), day + day_zero, nights_only) > 0
  }

  duties_are_all_there(plan, roster, who, roster.size)
}

proof fn duties_are_all_there(plan: Plan, roster: [Holder], who: Size, count: Int) {
  require rules.fits(plan, roster), who < plan.staff.size, 0 <= count <= roster.size
  claim every past in plan.staff[who].last_month { duties(plan, roster, who, count).has(past) }
  claim every at in 0..count {
    if holds(roster[at], who) { duties(plan, roster, who, count).has(plan.slots[at].duty()) }
  }
}

spec fn time_in_week(span: Span, day: Int, first: Int) -> Int {
  if first <= day < first + 7 { span.end - span.start } else { 0 }
}

// The time in those of the first `count` slots that are this person's, and start in seven days.
spec fn rostered_in_week(plan: Plan, roster: [Holder], who: Int, first: Int, count: Int) -> Int {
  if count <= 0 or count > roster.size or count > plan.slots.size { return 0 }
  slot = plan.slots[count - 1]
  rostered_in_week(plan, roster, who, first, count - 1)
    + if holds(roster[count - 1], who) { time_in_week(slot.span, slot.date.day, first) } else { 0 }
}

// In any seven dates that have one of someone's shifts this month, their shifts from both months
// add up to no more than their limit.
pub proof fn nobody_works_too_long_a_week(
  plan: Plan,
  roster: [Holder],
  at: Size,
  who: Size,
  first: Day,
) {
  require rules.keeps_rules(plan, roster), at < roster.size, roster[at] == who
  require first <= plan.slots[at].date.day < first + 7

  spec person = plan.staff[who]
  claim if person.limits.hours is some(limit) {
    person.last_month.sum(past => time_in_week(past.span, past.day, first))
        + rostered_in_week(plan, roster, who, first, roster.size)
      <= limit
  }

  others = other_duties(plan, roster, at, who)
  all = duties(plan, roster, who, roster.size)
  prove keeps_limits(person.limits, others, plan.slots[at].duty())
  duty_moves_with_slot(plan, roster, at, none, who)
  week_adds_up(daily(others, false), first + day_zero)
  week_has_its_days(all, first)
  week_has_both_months(plan, roster, who, first, roster.size)
  prove rules.week_from(daily(others, false), first + day_zero) + plan.slots[at].span.length()
    == all.sum(duty => time_in_week(duty.span, duty.day, first))
}

proof fn week_has_its_days(listed: [Duty], first: Int) {
  claim listed.sum(duty => time_in_week(duty.span, duty.day, first))
    == time_on(listed, first + day_zero, false)
      + time_on(listed, first + day_zero + 1, false)
      + time_on(listed, first + day_zero + 2, false)
      + time_on(listed, first + day_zero + 3, false)
      + time_on(listed, first + day_zero + 4, false)
      + time_on(listed, first + day_zero + 5, false)
      + time_on(listed, first + day_zero + 6, false)
}

proof fn week_has_both_months(plan: Plan, roster: [Holder], who: Size, first: Int, count: Int) {
  require rules.fits(plan, roster), who < plan.staff.size, 0 <= count <= roster.size
  claim duties(plan, roster, who, count).sum(duty => time_in_week(duty.span, duty.day, first))
    == plan.staff[who].last_month.sum(past => time_in_week(past.span, past.day, first))
      + rostered_in_week(plan, roster, who, first, count)
}
