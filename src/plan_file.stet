// Reads the supervisor's JSON file, and lays its shifts out as the month's slots.
part plan_file_spec

import json { Json }
import time
import tzdata
import unicode
import zone
import ./plan { Duty, Holder, Limits, Person, Plan, Seconds, Slot, Span }
import ./rules

type Name = Text where is_name(it), "can't be blank, or hold a control character"
type Hundredths = Decimal(2)
type Hours = Hundredths where 0 <= it <= 10_000
type RunLength = Int where 0 <= it <= 1000
type Month = time.YearMonth where it.year >= 1, "can't be in the year 0, which Python lacks"
type Weekday = mon | tue | wed | thu | fri | sat | sun

data PlanFile is Json {
  month: Month,
  time_zone: Text,
  rest_hours: Hours,
  limits: WrittenLimits = WrittenLimits {},
  essential_skills: List<Text> = [],
  shifts: List<Shift>,
  staff: List<Employee>,
  pins: List<Pin> = [],
}

data Shift {
  name: Name,
  start: time.TimeOfDay,
  end: time.TimeOfDay,
  night: Bool = false,
  needs: List<Need>,
}
  where start.second == 0 and start.ms == 0 and end.second == 0 and end.ms == 0,
    "must start and end on a whole minute"

data Need { skill: Name, count: u16, days: List<Weekday>? }

data Employee {
  name: Name,
  skills: List<Name>,
  contracted_hours: Hours,
  leave: List<Leave> = [],
  last_shift_ended: ShiftEnd?,
  last_month: List<PastShift> = [],
  limits: WrittenLimits = WrittenLimits {},
}

data WrittenLimits {
  days_in_a_row: RunLength? = none,
  nights_in_a_row: RunLength? = none,
  hours_in_7_days: Hours? = none,
}

data PastShift { date: time.Date, shift: Text }

// A LocalTime alone would take a missing time for midnight, which would cut someone's rest short.
data ShiftEnd { wall: zone.LocalTime }

ShiftEnd is Shown {
  fn text(self) -> Text { "{@wall}" }
}

ShiftEnd is FromText {
  misfit = "must be a date and a time, with no zone or fraction, such as 2027-03-01T07:30"

  fn read(text: Str) -> ShiftEnd? {
    wall = try zone.LocalTime.read(text)
    has_minutes = text.has(':')
    if has_minutes and wall.time.ms == 0 { ShiftEnd { wall } } else { none }
  }
}

data Leave { first: time.Date, last: time.Date } where first <= last, "ends before it starts"
data Pin { date: time.Date, shift: Name, skill: Name, staff: Name }

pub data InvalidPlan { message: Text }

fn is_name(text: Str) -> Bool {
  not name_key(text).is_empty() and not text.char_list().any(c => c.is_unsafe_to_print())
}

// Names have the same key if they differ only in case, in spacing or in what can't be seen.
fn name_key(name: Str) -> Text {
  var visible = ""
  for c in name.chars {
    if not unicode.is_default_ignorable(c) { visible.push_char(c) }
  }

  unicode.name_key(unicode.words(visible).join(" "))
}

pub fn read(source: [u8]) -> Plan {
  // Nothing that the file says is lost or changed. Parsing JSON and loading a time zone are left
  // to their libraries.
  claim if succeeds {
    json.decode_strict<PlanFile>(source) returns file
      and tzdata.load(file.time_zone) is some(clocks)
      and is_plan(result, file, clocks)
  }

  // The rules know people by their place in the list, and the roster shows them by name.
  claim if succeeds {
    every second, person in result.staff {
      every first in 0..second { name_key(result.staff[first].name) != name_key(person.name) }
    }
  }

  // Nobody is kept off the roster by a skill that matches no need.
  claim if succeeds {
    json.decode_strict<PlanFile>(source) returns file and every person in result.staff {
      every skill in person.skills { is_named_by_a_need(skill, file.shifts) }
    }
  }

  // No need is for no day of the month, which would hide all of its holes.
  claim if succeeds {
    json.decode_strict<PlanFile>(source) returns file and every shift in file.shifts {
      every need in shift.needs { applies_in(need, result.month) }
    }
  }

  // Nobody is kept off it by resting from a shift that can't have been last month's.
  claim if succeeds {
    json.decode_strict<PlanFile>(source) returns file
      and every employee in file.staff { ended_in_time(employee, result.month) }
  }

  // No shift of last month's is counted twice.
  claim if succeeds {
    json.decode_strict<PlanFile>(source) returns file
      and every employee in file.staff { are_distinct(employee.last_month) }
  }

  // A limit on nights is never quietly left with nothing to count.
  claim if succeeds {
    json.decode_strict<PlanFile>(source) returns file and has_nights_if_limited(file)
  }

  // No place is taken for ordinary because its skill was misspelled in the list.
  claim if succeeds {
    json.decode_strict<PlanFile>(source) returns file
      and every skill in result.essential_skills { is_named_by_a_need(skill, file.shifts) }
  }

  file = json.decode_strict<PlanFile>(source) catch e { fail InvalidPlan { message: "{e}" } }
  clocks = ward_clocks(file.time_zone)
  refuse_repeats("shifts", file.shifts.map(shift => copy shift.name))
  refuse_repeats("staff", file.staff.map(employee => copy employee.name))
  for employee in file.staff {
    refuse_unneeded_skills(employee, file.shifts)
    refuse_late_last_shift(employee, file.month)
    refuse_repeated_past_shifts(employee)
  }

  for shift in file.shifts { refuse_empty_days(shift) }

  prove every shift in file.shifts {
    every need in shift.needs { applies_in(need, file.month) }
  } by {
    every_weekday_comes(need, file.month)
  }

  refuse_unmarked_nights(file)
  refuse_unneeded_essentials(file)
  lay_out(file, clocks)
}

// A name such as GMT or Etc/GMT+1 can look like the ward's, and yet miss its change of the clocks.
fn ward_clocks(name: Str) -> zone.Zone {
  is_utc = name == "UTC" or name == "Etc/UTC"
  is_place = name.has('/') and not name.starts_with("Etc/")
  if (is_utc or is_place) and tzdata.load(name) is some(clocks) { return clocks }

  wanted = `"UTC" or a known place, such as "Europe/London"`
  fail InvalidPlan { message: "time_zone can't be \"{name}\": it has to be {wanted}" }
}

fn lay_out(file: PlanFile, clocks: zone.Zone) -> Plan {
  claim if succeeds { is_plan(result, file, clocks) }

  var plan = Plan {
    month: file.month,
    rest: seconds_in(file.rest_hours),
    slots: month_of_slots(file.month, file.shifts, clocks),
    staff: file.staff.map(employee => person(employee, file, clocks)),
    sets_limits: file.limits != WrittenLimits {}
      or file.staff.any(employee => employee.limits != WrittenLimits {}),
    essential_skills: file.essential_skills,
    warnings: file.staff.flat_map(employee => leave_warnings(employee, file.month)),
  }

  for pin in file.pins {
    invariant has_slots(plan.slots, file, clocks)

    place_pin(edit plan, pin)
  }

  plan
}

fn refuse_repeats(list: Str, names: [Name]) {
  claim if succeeds {
    every second, name in names {
      every first in 0..second { name_key(names[first]) != name_key(name) }
    }
  }

  var seen = Set<Text>()
  for name in names {
    if not seen.add(name_key(name)) {
      fail InvalidPlan { message: "two of the {list} are named {name}" }
    }
  }
}

fn refuse_unneeded_skills(employee: Employee, shifts: [Shift]) {
  claim succeeds == every skill in employee.skills { is_named_by_a_need(skill, shifts) }

  for skill in employee.skills { refuse_unneeded(skill, employee.name, shifts) }
}

fn refuse_unneeded_essentials(file: PlanFile) {
  claim succeeds == every skill in file.essential_skills { is_named_by_a_need(skill, file.shifts) }

  for skill in file.essential_skills { refuse_unneeded(skill, "essential_skills", file.shifts) }
}

fn refuse_unneeded(skill: Str, listed_by: Str, shifts: [Shift]) {
  claim succeeds == is_named_by_a_need(skill, shifts)

  if not shifts.any(shift => shift.needs.any(need => need.skill == skill)) {
    listed = "{listed_by} has the skill \"{skill}\""
    fail InvalidPlan { message: "{listed}, but no need of any shift is spelled that way" }
  }
}

fn refuse_empty_days(shift: Shift) {
  claim succeeds == every need in shift.needs { has_days(need) }

  for need in shift.needs {
    if need.days is some(days) and days.is_empty() {
      slip = "{shift.name}'s need for \"{need.skill}\" has an empty list of days"
      fail InvalidPlan { message: "{slip}: leave out \"days\" to mean every day" }
    }
  }
}

fn refuse_late_last_shift(employee: Employee, month: time.YearMonth) {
  claim succeeds == ended_in_time(employee, month)

  if employee.last_shift_ended is some(end) and end.wall.date > month.first_day() {
    written = "{employee.name}'s last_shift_ended is on {end.wall.date}"
    fail InvalidPlan { message: "{written}, but can't be later than {month.first_day()}" }
  }
}

fn refuse_repeated_past_shifts(employee: Employee) {
  claim succeeds == are_distinct(employee.last_month)

  for at, past in employee.last_month {
    if employee.last_month[..at].has(past) { fail past.refused(employee, " more than once") }
  }
}

fn PastShift.refused(self, employee: Employee, reason: Str) -> InvalidPlan {
  InvalidPlan { message: "{employee.name}'s last_month has \"{@shift}\" on {@date}{reason}" }
}

fn refuse_unmarked_nights(file: PlanFile) {
  claim succeeds == has_nights_if_limited(file)

  if file.shifts.any(shift => shift.night) { return }
  slip = `limits have nights_in_a_row, but no shift is marked "night": true`
  if file.limits.nights_in_a_row is not none { fail InvalidPlan { message: "the ward's {slip}" } }
  for employee in file.staff {
    if employee.limits.nights_in_a_row is not none {
      fail InvalidPlan { message: "{employee.name}'s {slip}" }
    }
  }
}

fn leave_warnings(employee: Employee, month: time.YearMonth) -> List<Text> {
  employee.leave.filter(leave => leave.is_outside(month)).map(leave => {
    "{employee.name}'s leave from {leave.first} to {leave.last} is outside {month}"
  })
}

// Leave from the next month's first day isn't outside, since this month's last night runs into it.
fn Leave.is_outside(self, month: time.YearMonth) -> Bool {
  @last < month.first_day() or @first.day_number() > month.last_day().day_number() + 1
}

fn seconds_in(hours: Hours) -> Int { hours.units * 36 }

fn month_of_slots(month: time.YearMonth, shifts: [Shift], clocks: zone.Zone) -> List<Slot> {
  claim if succeeds {
    are_new(result, shifts, clocks) and meets_needs(result, month, shifts)
  }

  var slots = List<Slot>()
  dates = month.first_day().through(month.last_day())
  for done, date in dates {
    invariant are_new(slots, shifts, clocks)
    invariant every post: Post {
      places(slots, post) == if dates[..done].has(post.date) { needed(shifts, post) } else { 0 }
    }

    slots.append(day_of_slots(date, shifts, clocks))
  }

  slots.sort_by(slot => slot.span.start)
  slots
}

fn day_of_slots(date: time.Date, shifts: [Shift], clocks: zone.Zone) -> List<Slot> {
  claim if succeeds { are_new(result, shifts, clocks) }
  claim if succeeds {
    every post: Post {
      places(result, post) == if post.date == date { needed(shifts, post) } else { 0 }
    }
  }

  var slots = List<Slot>()
  for shift in shifts { slots.append(shift_slots(date, shift, clocks)) }

  slots
}

fn shift_slots(date: time.Date, shift: Shift, clocks: zone.Zone) -> List<Slot> {
  claim if succeeds {
    every slot in result { slot.pinned_to is none and is_on_shift(slot, shift, clocks) }
  }

  claim if succeeds {
    every post: Post {
      places(result, post) == if post.date == date { needed_on(shift, post) } else { 0 }
    }
  }

  weekday = Weekday.all[date.weekday() - 1]
  span = shift_span(date, shift, clocks)
  var slots = List<Slot>()
  for done, need in shift.needs {
    invariant every slot in slots { slot.pinned_to is none and is_on_shift(slot, shift, clocks) }
    invariant every post: Post {
      places(slots, post)
        == if post.date == date and post.shift == shift.name {
          asked_for(shift.needs[..done], post)
        } else {
          0
        }
    }

    if need.days is some(days) and not days.has(weekday) { continue }
    slots.grow_by(need.count, Slot {
      date,
      shift: shift.name,
      starts_at: shift.start,
      ends_at: shift.end,
      span,
      skill: need.skill,
      is_weekend: weekday is :sat | :sun,
      is_night: shift.night,
      pinned_to: none,
    })
  }

  slots
}

fn shift_span(date: time.Date, shift: Shift, clocks: zone.Zone) -> Span {
  claim if succeeds { is_span(result, date, shift, clocks) }

  end_date = if shift.start < shift.end { date } else { day_after(date) }
  Span {
    start: earliest(zone.LocalTime { date, time: shift.start }, clocks),
    end: latest(zone.LocalTime { date: end_date, time: shift.end }, clocks),
  }
}

fn person(employee: Employee, file: PlanFile, clocks: zone.Zone) -> Person {
  claim if succeeds { is_person(result, employee, file, clocks) }

  last_month = employee.last_month.map(past => past_duty(past, employee, file, clocks))
  Person {
    name: employee.name,
    skills: employee.skills.map(skill => "{skill}"),
    contracted: seconds_in(employee.contracted_hours),
    leave: employee.leave.map(leave => Span {
      start: earliest(midnight(leave.first), clocks),
      end: latest(midnight(day_after(leave.last)), clocks),
    }),
    last_shift_ended: last_end(employee, last_month, clocks),
    last_month,
    limits: limits(employee.limits, file.limits),
  }
}

fn limits(own: WrittenLimits, ward: WrittenLimits) -> Limits {
  claim are_limits(result, own, ward)

  Limits {
    days: own.days_in_a_row else ward.days_in_a_row,
    nights: own.nights_in_a_row else ward.nights_in_a_row,
    hours: (own.hours_in_7_days else ward.hours_in_7_days).map(hours => seconds_in(hours)),
  }
}

fn past_duty(past: PastShift, employee: Employee, file: PlanFile, clocks: zone.Zone) -> Duty {
  claim if succeeds { is_past_duty(result, past, file, clocks) }

  month = past.date.year_month()
  if month.months_until(file.month) != 1 {
    fail past.refused(employee, ", which isn't in the month before {file.month}")
  }

  shift = file.shifts.first_where(shift => shift.name == past.shift)
    else fail past.refused(employee, ", but no shift is spelled that way")
  Duty {
    day: past.date.day - month.last_day().day,
    span: shift_span(past.date, shift, clocks),
    is_night: shift.night,
  }
}

fn last_end(employee: Employee, last_month: [Duty], clocks: zone.Zone) -> Seconds? {
  claim is_last_end(result, employee, last_month, clocks)

  var last: Seconds? = employee.last_shift_ended.map(ended => latest(ended.wall, clocks))
  for duty in last_month {
    if not (last is some(ended) and ended >= duty.span.end) { last = duty.span.end }
  }

  last
}

fn place_pin(edit plan: Plan, pin: Pin) {
  claim plan.staff == old plan.staff and plan.rest == old plan.rest and plan.month == old plan.month
  claim plan.slots.size == old plan.slots.size
  claim every at, slot in plan.slots {
    slot == Slot { ..(old plan.slots)[at], pinned_to: slot.pinned_to }
  }

  claim every post: Post { places(plan.slots, post) == places(old plan.slots, post) }
  claim if succeeds {
    every other: Pin {
      plan.slots.count(slot => is_pinned_by(slot, other, plan.staff))
        == (old plan.slots).count(slot => is_pinned_by(slot, other, plan.staff)) + Int(other == pin)
    }
  }

  pinned = "{pin.staff} is pinned to {pin.date} {pin.shift} ({pin.skill})"
  who = plan.staff.find_where(person => person.name == pin.staff)
    else fail InvalidPlan { message: "{pinned}, but isn't on the staff" }
  at = plan.slots.find_where(slot => pin.matches(slot) and slot.pinned_to is none) else {
    is_full = plan.slots.any(slot => pin.matches(slot))
    reason = if is_full { "other pins fill it" } else { "the month has no such shift" }
    fail InvalidPlan { message: "{pinned}, but {reason}" }
  }

  plan.slots[at].pinned_to = who
}

fn Pin.matches(self, slot: Slot) -> Bool {
  slot.date == @date and slot.shift == @shift and slot.skill == @skill
}

fn day_after(date: time.Date) -> time.Date {
  date.plus_days(1) else fail InvalidPlan { message: "{date} is too late, as no day follows it" }
}

fn midnight(date: time.Date) -> zone.LocalTime {
  zone.LocalTime { date, time: time.TimeOfDay.from_ms_since_midnight(0) }
}

// When the clocks change, a time can be read in two ways. Starts take the earlier and ends the
// later, so that neither rest nor leave is cut short.
fn earliest(wall: zone.LocalTime, clocks: zone.Zone) -> Int {
  claim is_start(result, wall, clocks)

  match clocks.to_moment(wall) {
    :unique(moment) => moment.seconds()
    :ambiguous(a, b) | :skipped(a, b) => min(a, b).seconds()
  }
}

fn latest(wall: zone.LocalTime, clocks: zone.Zone) -> Int {
  claim is_end(result, wall, clocks)

  match clocks.to_moment(wall) {
    :unique(moment) => moment.seconds()
    :ambiguous(a, b) | :skipped(a, b) => max(a, b).seconds()
  }
}
