// What a plan's file means, in the words that the claims on reading it use. None of this runs.
part of plan_file

spec fn has_no_slips(file: PlanFile) -> Bool {
  // The rules know people by their place in the list, and the roster shows them by name.
  has_distinct_names(file.staff)
    and (every employee in file.staff { employee_has_no_slips(employee, file) })
    // No need is for no day of the month, which would hide all of its holes.
    and (every shift in file.shifts {
      every need in shift.needs { applies_in(need, file.month) }
    })
    // A limit on nights is never quietly left with nothing to count.
    and has_nights_if_limited(file)
    // No place is taken for ordinary because its skill was misspelled in the list.
    and every skill in file.essential_skills { is_named_by_a_need(skill, file.shifts) }
}

spec fn has_distinct_names(staff: [Employee]) -> Bool {
  every second, employee in staff {
    every first in 0..second { name_key(staff[first].name) != name_key(employee.name) }
  }
}

spec fn employee_has_no_slips(employee: Employee, file: PlanFile) -> Bool {
  // Nobody is kept off the roster by a skill that matches no need.
  (every skill in employee.skills { is_named_by_a_need(skill, file.shifts) })
    // Nobody is kept off it by resting from a shift that can't have been last month's.
    and ended_in_time(employee, file.month)
    // No shift of last month's is counted twice, or lost.
    and are_distinct(employee.last_month)
    and every past in employee.last_month { is_last_months(past, file) }
}

spec fn is_plan(plan: Plan, file: PlanFile, clocks: zone.Zone) -> Bool {
  plan.month == file.month
    and is_length(plan.rest, file.rest_hours)
    and has_staff(plan.staff, file, clocks)
    and has_slots(plan.slots, file, clocks)
    and has_pins(plan, file.pins)
    and plan.essential_skills == file.essential_skills
    and plan.sets_limits
      == (sets_any(file.limits) or any employee in file.staff { sets_any(employee.limits) })
}

spec fn sets_any(written: WrittenLimits) -> Bool {
  written.days_in_a_row is not none
    or written.nights_in_a_row is not none
    or written.hours_in_7_days is not none
}

// The staff are the file's, in order, each with all of their skills, hours, leave and limits.
spec fn has_staff(staff: [Person], file: PlanFile, clocks: zone.Zone) -> Bool {
  staff.size == file.staff.size
    and every who in 0..staff.size { is_person(staff[who], file.staff[who], file, clocks) }
}

spec fn is_person(person: Person, employee: Employee, file: PlanFile, clocks: zone.Zone) -> Bool {
  person.name == employee.name
    and person.skills.size == employee.skills.size
    and (every at in 0..person.skills.size { person.skills[at] == employee.skills[at] })
    and is_length(person.contracted, employee.contracted_hours)
    and person.leave.size == employee.leave.size
    and (every at in 0..person.leave.size {
      is_leave(person.leave[at], employee.leave[at], clocks)
    })
    and person.last_month.size == employee.last_month.size
    and (every at in 0..person.last_month.size {
      is_past_duty(person.last_month[at], employee.last_month[at], file, clocks)
    })
    and is_last_end(person.last_shift_ended, employee, person.last_month, clocks)
    and are_limits(person.limits, employee.limits, file.limits)
}

// A person's own limits replace the ward's field by field, whether higher or lower.
spec fn are_limits(applied: Limits, own: WrittenLimits, ward: WrittenLimits) -> Bool {
  days = if own.days_in_a_row is none { ward.days_in_a_row } else { own.days_in_a_row }
  nights = if own.nights_in_a_row is none { ward.nights_in_a_row } else { own.nights_in_a_row }
  hours = if own.hours_in_7_days is none { ward.hours_in_7_days } else { own.hours_in_7_days }
  applied.days == days and applied.nights == nights and match hours {
    some(written) => applied.hours is some(seconds) and is_length(seconds, written)
    none => applied.hours is none
  }
}

spec fn has_nights_if_limited(file: PlanFile) -> Bool {
  is_limited = file.limits.nights_in_a_row is not none
    or any employee in file.staff { employee.limits.nights_in_a_row is not none }
  if is_limited {
    any shift in file.shifts { shift.night }
  }
}

// It names one of the plan's shifts, and a day of the month before.
spec fn is_last_months(past: PastShift, file: PlanFile) -> Bool {
  past.date.year * 12 + past.date.month + 1 == file.month.year * 12 + file.month.month
    and any shift in file.shifts { shift.name == past.shift }
}

// The duty is that shift, at its present times, on that day.
spec fn is_past_duty(duty: Duty, past: PastShift, file: PlanFile, clocks: zone.Zone) -> Bool {
  is_last_months(past, file)
    and duty.day == past.date.day_number() - file.month.first_day().day_number() + 1
    and any shift in file.shifts {
      shift.name == past.shift
        and duty.is_night == shift.night
        and is_span(duty.span, past.date, shift, clocks)
    }
}

// Rest is owed from the latest of the ends that are given, in either way.
spec fn is_last_end(last: Seconds?, employee: Employee, listed: [Duty], clocks: zone.Zone) -> Bool {
  ended = last else return employee.last_shift_ended is none and listed.is_empty()
  (every duty in listed { duty.span.end <= ended })
    and (if employee.last_shift_ended is some(end) { end_of(end.wall, clocks) <= ended })
    and ((employee.last_shift_ended is some(end) and is_end(ended, end.wall, clocks))
      or any duty in listed { duty.span.end == ended })
}

spec fn are_distinct(listed: [PastShift]) -> Bool {
  every second in 0..listed.size {
    every first in 0..second { listed[first] != listed[second] }
  }
}

spec fn is_length(seconds: Int, hours: Hours) -> Bool { seconds * 100 == hours.units * 60 * 60 }

// Leave runs from midnight on its first day to midnight after its last.
spec fn is_leave(span: Span, leave: Leave, clocks: zone.Zone) -> Bool {
  zero = time.TimeOfDay { hour: 0, minute: 0, second: 0, ms: 0 }
  is_start(span.start, zone.LocalTime { date: leave.first, time: zero }, clocks)
    and leave.last.plus_days(1) is some(back)
    and is_end(span.end, zone.LocalTime { date: back, time: zero }, clocks)
}

// If the clocks skip or repeat a time, a start takes the earlier reading, and an end the later.
spec fn is_start(second: Int, wall: zone.LocalTime, clocks: zone.Zone) -> Bool {
  match clocks.to_moment(wall) {
    :unique(only) => second == only.seconds()
    :ambiguous(a, b) | :skipped(a, b) => second == min(a.seconds(), b.seconds())
  }
}

spec fn is_end(second: Int, wall: zone.LocalTime, clocks: zone.Zone) -> Bool {
  second == end_of(wall, clocks)
}

spec fn end_of(wall: zone.LocalTime, clocks: zone.Zone) -> Int {
  match clocks.to_moment(wall) {
    :unique(only) => only.seconds()
    :ambiguous(a, b) | :skipped(a, b) => max(a.seconds(), b.seconds())
  }
}

// Every slot has its shift's times, and the month has just as many as the file asks for. A slot
// that was left out would be a hole that's never listed.
spec fn has_slots(slots: [Slot], file: PlanFile, clocks: zone.Zone) -> Bool {
  meets_needs(slots, file.month, file.shifts)
    and every slot in slots { is_on_a_shift(slot, file.shifts, clocks) }
}

// The slots as they are before any pin is placed.
spec fn are_new(slots: [Slot], shifts: [Shift], clocks: zone.Zone) -> Bool {
  every slot in slots {
    slot.pinned_to is none and is_on_a_shift(slot, shifts, clocks)
  }
}

spec fn is_on_a_shift(slot: Slot, shifts: [Shift], clocks: zone.Zone) -> Bool {
  any shift in shifts { is_on_shift(slot, shift, clocks) }
}

spec fn is_on_shift(slot: Slot, shift: Shift, clocks: zone.Zone) -> Bool {
  slot.shift == shift.name
    and slot.starts_at == shift.start
    and slot.ends_at == shift.end
    and slot.is_weekend == (slot.date.weekday() >= 6)
    and slot.is_night == shift.night
    and is_span(slot.span, slot.date, shift, clocks)
}

// A shift belongs to the day on which it starts. If its end isn't after its start, it ends the
// next.
spec fn is_span(span: Span, first_day: time.Date, shift: Shift, clocks: zone.Zone) -> Bool {
  last_day = if shift.end <= shift.start { first_day.plus_days(1) } else { some(first_day) }
  is_start(span.start, zone.LocalTime { date: first_day, time: shift.start }, clocks)
    and last_day is some(date)
    and is_end(span.end, zone.LocalTime { date, time: shift.end }, clocks)
}

// One skill on one day's shift, which may need several people.
data Post { date: time.Date, shift: Text, skill: Text }

spec fn meets_needs(slots: [Slot], month: time.YearMonth, shifts: [Shift]) -> Bool {
  every post: Post {
    places(slots, post) == if post.date.year_month() == month { needed(shifts, post) } else { 0 }
  }
}

spec fn places(slots: [Slot], post: Post) -> Int {
  slots.count(
    slot => slot.date == post.date and slot.shift == post.shift and slot.skill == post.skill
  )
}

spec fn needed(shifts: [Shift], post: Post) -> Int { shifts.sum(shift => needed_on(shift, post)) }

spec fn needed_on(shift: Shift, post: Post) -> Int {
  if shift.name == post.shift { asked_for(shift.needs, post) } else { 0 }
}

spec fn asked_for(needs: [Need], post: Post) -> Int {
  needs.sum(need => if need.skill == post.skill and applies_on(need, post.date) {
    Int(need.count)
  } else {
    0
  })
}

spec fn applies_on(need: Need, date: time.Date) -> Bool {
  if need.days is some(days) {
    any day in days { Int(day) + 1 == date.weekday() }
  }
}

spec fn applies_in(need: Need, month: time.YearMonth) -> Bool {
  any date: time.Date { date.year_month() == month and applies_on(need, date) }
}

spec fn has_days(need: Need) -> Bool {
  if need.days is some(days) { not days.is_empty() }
}

// Whichever day of the week a need lists, it comes in the month's first week.
proof fn every_weekday_comes(need: Need, month: time.YearMonth) {
  require has_days(need)
  claim applies_in(need, month)

  weekday = if need.days is some(days) { Int(days[0]) + 1 } else { 1 }
  first = month.first_day()
  date = first.with_day(1 + (weekday - first.weekday()).floor_mod(7))
  prove date.year_month() == month and date.weekday() == weekday and applies_on(need, date)
}

// A need names its skill whatever its count and days.
spec fn is_named_by_a_need(skill: Str, shifts: [Shift]) -> Bool {
  any shift in shifts {
    any need in shift.needs { need.skill == skill }
  }
}

// By the ward's clocks, last month's last shift ends on this month's first day at the latest.
spec fn ended_in_time(employee: Employee, month: time.YearMonth) -> Bool {
  if employee.last_shift_ended is some(end) {
    date = end.wall.date
    date.year_month() < month or (date.year_month() == month and date.day == 1)
  }
}

// Each pin has a slot of its own, and no other slot is pinned.
spec fn has_pins(plan: Plan, pins: [Pin]) -> Bool {
  every pin: Pin {
    plan.slots.count(slot => is_pinned_by(slot, pin, plan.staff)) == pins.count(each => each == pin)
  }
}

spec fn is_pinned_by(slot: Slot, pin: Pin, staff: [Person]) -> Bool {
  slot.date == pin.date
    and slot.shift == pin.shift
    and slot.skill == pin.skill
    and slot.pinned_to is some(who)
    and who < staff.size
    and staff[who].name == pin.staff
}

// The lemmas below follow leave, rest and pins from the file to any roster that keeps the rules.

// Nobody is at work between a moment when the clocks show the midnight that begins any of their
// leave, and one when they show the midnight that ends it. The library of time zones makes no
// promises about the years 0 and 9999.
pub proof fn written_leave_is_kept(
  file: PlanFile,
  clocks: zone.Zone,
  plan: Plan,
  roster: [Holder],
  at: Size,
  who: Size,
  period: Size,
  back: time.Date,
  begins: Moment,
  ends: Moment,
) {
  require is_plan(plan, file, clocks), rules.keeps_rules(plan, roster)
  require at < roster.size, roster[at] == who, period < file.staff[who].leave.size

  spec leave = file.staff[who].leave[period]

  require leave.last.plus_days(1) == back, 0 < leave.first.year < 9999, 0 < back.year < 9999
  require clocks.shows(begins, midnight(leave.first)), clocks.shows(ends, midnight(back))

  claim plan.slots[at].span.end <= begins.seconds() or plan.slots[at].span.start >= ends.seconds()
}

// From any moment when the clocks show the end of someone's shift, to any when they show the start
// of a later one, the file's hours of rest go by in real time.
pub proof fn written_rest_is_kept(
  file: PlanFile,
  clocks: zone.Zone,
  plan: Plan,
  roster: [Holder],
  at: Size,
  next: Size,
  last_day: time.Date,
  ends: Moment,
  begins: Moment,
) {
  require is_plan(plan, file, clocks), rules.keeps_rules(plan, roster)
  require at < roster.size, next < roster.size, next != at
  require roster[at] is not none, roster[next] == roster[at]

  spec first = plan.slots[at]
  spec second = plan.slots[next]

  require first.span.start <= second.span.start
  require first.date.plus_days(Int(first.ends_at <= first.starts_at)) == last_day
  require 0 < last_day.year < 9999, 0 < second.date.year < 9999
  require clocks.shows(ends, zone.LocalTime { date: last_day, time: first.ends_at })
  require clocks.shows(begins, zone.LocalTime { date: second.date, time: second.starts_at })

  claim (begins.seconds() - ends.seconds()) * 100 >= file.rest_hours.units * 60 * 60
}

// Whoever a pin names is on that shift, with that skill.
pub proof fn written_pin_is_kept(
  file: PlanFile,
  clocks: zone.Zone,
  plan: Plan,
  roster: [Holder],
  pin: Pin,
) {
  require is_plan(plan, file, clocks), rules.keeps_rules(plan, roster), file.pins.has(pin)
  claim any at, slot in plan.slots {
    slot.date == pin.date
      and slot.shift == pin.shift
      and slot.skill == pin.skill
      and roster[at] is some(who)
      and file.staff[who].name == pin.staff
  }
}
