// The slips for which a plan is refused, though its file has the right format. A pin that has
// no person or no free slot is refused later, as it's placed.
part of plan_file

// Only the first slip is named, so this order decides what the supervisor is told.
fn refuse_slips(file: PlanFile) {
  claim if succeeds { has_no_slips(file) }

  refuse_repeats("shifts", file.shifts.map(shift => copy shift.name))
  refuse_repeats("staff", file.staff.map(employee => copy employee.name))
  for employee in file.staff {
    refuse_unneeded_skills(employee, file.shifts)
    refuse_late_last_shift(employee, file.month)
    refuse_repeated_past_shifts(employee)
  }

  for shift in file.shifts { refuse_empty_days(shift) }

  prove every shift in file.shifts {
    every need in shift.needs { applies_in(need, file.month) }
  } by {
    every_weekday_comes(need, file.month)
  }

  refuse_unmarked_nights(file)
  refuse_unneeded_essentials(file)
  if file.shifts.any(shift => shift.ends_next_day()) { refuse_last_date(file.month.last_day()) }
  for employee in file.staff {
    refuse_unknown_past_shifts(employee, file)
    for leave in employee.leave { refuse_last_date(leave.last) }
  }
}

fn refuse_repeats(list: Str, names: [Name]) {
  claim if succeeds {
    every second, name in names {
      every first in 0..second { name_key(names[first]) != name_key(name) }
    }
  }

  var seen = Set<Text>()
  for name in names {
    if not seen.add(name_key(name)) {
      fail InvalidPlan { message: "two of the {list} are named {name}" }
    }
  }
}

fn refuse_unneeded_skills(employee: Employee, shifts: [Shift]) {
  claim succeeds == every skill in employee.skills { is_named_by_a_need(skill, shifts) }

  for skill in employee.skills { refuse_unneeded(skill, employee.name, shifts) }
}

fn refuse_unneeded_essentials(file: PlanFile) {
  claim succeeds == every skill in file.essential_skills { is_named_by_a_need(skill, file.shifts) }

  for skill in file.essential_skills { refuse_unneeded(skill, "essential_skills", file.shifts) }
}

fn refuse_unneeded(skill: Str, listed_by: Str, shifts: [Shift]) {
  claim succeeds == is_named_by_a_need(skill, shifts)

  if not shifts.any(shift => shift.needs.any(need => need.skill == skill)) {
    listed = "{listed_by} has the skill \"{skill}\""
    fail InvalidPlan { message: "{listed}, but no need of any shift is spelled that way" }
  }
}

fn refuse_empty_days(shift: Shift) {
  claim succeeds == every need in shift.needs { has_days(need) }

  for need in shift.needs {
    if need.days is some(days) and days.is_empty() {
      slip = "{shift.name}'s need for \"{need.skill}\" has an empty list of days"
      fail InvalidPlan { message: "{slip}: leave out \"days\" to mean every day" }
    }
  }
}

fn refuse_late_last_shift(employee: Employee, month: time.YearMonth) {
  claim succeeds == ended_in_time(employee, month)

  if employee.last_shift_ended is some(end) and end.wall.date > month.first_day() {
    written = "{employee.name}'s last_shift_ended is on {end.wall.date}"
    fail InvalidPlan { message: "{written}, but can't be later than {month.first_day()}" }
  }
}

fn refuse_unmarked_nights(file: PlanFile) {
  claim succeeds == has_nights_if_limited(file)

  if file.shifts.any(shift => shift.night) { return }
  slip = `limits have nights_in_a_row, but no shift is marked "night": true`
  if file.limits.nights_in_a_row is not none { fail InvalidPlan { message: "the ward's {slip}" } }
  for employee in file.staff {
    if employee.limits.nights_in_a_row is not none {
      fail InvalidPlan { message: "{employee.name}'s {slip}" }
    }
  }
}

// Leave, or a shift that runs past midnight, needs a next day on which to end.
fn refuse_last_date(date: time.Date) {
  if date.plus_days(1) is none {
    fail InvalidPlan { message: "{date} is too late, as no day follows it" }
  }
}

fn refuse_repeated_past_shifts(employee: Employee) {
  claim succeeds == are_distinct(employee.last_month)

  for at, past in employee.last_month {
    if employee.last_month[..at].has(past) { fail past.refused(employee, " more than once") }
  }
}

fn refuse_unknown_past_shifts(employee: Employee, file: PlanFile) {
  claim succeeds == every past in employee.last_month { is_last_months(past, file) }

  for past in employee.last_month {
    if past.date.year_month().months_until(file.month) != 1 {
      fail past.refused(employee, ", which isn't in the month before {file.month}")
    }

    if not file.shifts.any(shift => shift.name == past.shift) {
      fail past.refused(employee, ", but no shift is spelled that way")
    }
  }
}

fn PastShift.refused(self, employee: Employee, reason: Str) -> InvalidPlan {
  InvalidPlan { message: "{employee.name}'s last_month has \"{@shift}\" on {@date}{reason}" }
}
