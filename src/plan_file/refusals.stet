// The slips for which a plan is refused, though its file has the right format.
part of plan_file

fn refuse_repeats(list: Str, names: [Name]) {
  claim if succeeds {
    every second, name in names {
      every first in 0..second { name_key(names[first]) != name_key(name) }
    }
  }

  var seen = Set<Text>()
  for name in names {
    if not seen.add(name_key(name)) {
      fail InvalidPlan { message: "two of the {list} are named {name}" }
    }
  }
}

fn refuse_unneeded_skills(employee: Employee, shifts: [Shift]) {
  claim succeeds == every skill in employee.skills { is_named_by_a_need(skill, shifts) }

  for skill in employee.skills { refuse_unneeded(skill, employee.name, shifts) }
}

fn refuse_unneeded_essentials(file: PlanFile) {
  claim succeeds == every skill in file.essential_skills { is_named_by_a_need(skill, file.shifts) }

  for skill in file.essential_skills { refuse_unneeded(skill, "essential_skills", file.shifts) }
}

fn refuse_unneeded(skill: Str, listed_by: Str, shifts: [Shift]) {
  claim succeeds == is_named_by_a_need(skill, shifts)

  if not shifts.any(shift => shift.needs.any(need => need.skill == skill)) {
    listed = "{listed_by} has the skill \"{skill}\""
    fail InvalidPlan { message: "{listed}, but no need of any shift is spelled that way" }
  }
}

fn refuse_empty_days(shift: Shift) {
  claim succeeds == every need in shift.needs { has_days(need) }

  for need in shift.needs {
    if need.days is some(days) and days.is_empty() {
      slip = "{shift.name}'s need for \"{need.skill}\" has an empty list of days"
      fail InvalidPlan { message: "{slip}: leave out \"days\" to mean every day" }
    }
  }
}

fn refuse_late_last_shift(employee: Employee, month: time.YearMonth) {
  claim succeeds == ended_in_time(employee, month)

  if employee.last_shift_ended is some(end) and end.wall.date > month.first_day() {
    written = "{employee.name}'s last_shift_ended is on {end.wall.date}"
    fail InvalidPlan { message: "{written}, but can't be later than {month.first_day()}" }
  }
}

fn refuse_repeated_past_shifts(employee: Employee) {
  claim succeeds == are_distinct(employee.last_month)

  for at, past in employee.last_month {
    if employee.last_month[..at].has(past) { fail past.refused(employee, " more than once") }
  }
}

fn PastShift.refused(self, employee: Employee, reason: Str) -> InvalidPlan {
  InvalidPlan { message: "{employee.name}'s last_month has \"{@shift}\" on {@date}{reason}" }
}

fn refuse_unmarked_nights(file: PlanFile) {
  claim succeeds == has_nights_if_limited(file)

  if file.shifts.any(shift => shift.night) { return }
  slip = `limits have nights_in_a_row, but no shift is marked "night": true`
  if file.limits.nights_in_a_row is not none { fail InvalidPlan { message: "the ward's {slip}" } }
  for employee in file.staff {
    if employee.limits.nights_in_a_row is not none {
      fail InvalidPlan { message: "{employee.name}'s {slip}" }
    }
  }
}
