// Lays a file out as a Plan, with the month's slots, the staff and the pins.
part of plan_file

fn lay_out(file: PlanFile, clocks: zone.Zone) -> Plan {
  proved require has_no_slips(file)
  claim if succeeds { is_plan(result, file, clocks) }

  var plan = Plan {
    month: file.month,
    rest: seconds_in(file.rest_hours),
    slots: month_of_slots(file.month, file.shifts, clocks),
    staff: file.staff.map(employee => person(employee, file, clocks)),
    sets_limits: file.limits != WrittenLimits {}
      or file.staff.any(employee => employee.limits != WrittenLimits {}),
    essential_skills: file.essential_skills,
  }

  for pin in file.pins {
    invariant has_slots(plan.slots, file, clocks)

    place_pin(edit plan, pin)
  }

  plan
}

fn month_of_slots(month: time.YearMonth, shifts: [Shift], clocks: zone.Zone) -> List<Slot> {
  claim are_new(result, shifts, clocks) and meets_needs(result, month, shifts)

  var slots = List<Slot>()
  dates = month.first_day().through(month.last_day())
  for done, date in dates {
    invariant are_new(slots, shifts, clocks)
    invariant every post: Post {
      places(slots, post) == if dates[..done].has(post.date) { needed(shifts, post) } else { 0 }
    }

    slots.append(day_of_slots(date, shifts, clocks))
  }

  slots.sort_by(slot => slot.span.start)
  slots
}

fn day_of_slots(date: time.Date, shifts: [Shift], clocks: zone.Zone) -> List<Slot> {
  claim are_new(result, shifts, clocks)
  claim every post: Post {
    places(result, post) == if post.date == date { needed(shifts, post) } else { 0 }
  }

  var slots = List<Slot>()
  for shift in shifts { slots.append(shift_slots(date, shift, clocks)) }

  slots
}

fn shift_slots(date: time.Date, shift: Shift, clocks: zone.Zone) -> List<Slot> {
  claim every slot in result { slot.pinned_to is none and is_on_shift(slot, shift, clocks) }
  claim every post: Post {
    places(result, post) == if post.date == date { needed_on(shift, post) } else { 0 }
  }

  weekday = Weekday.all[date.weekday() - 1]
  span = shift_span(date, shift, clocks)
  var slots = List<Slot>()
  for done, need in shift.needs {
    invariant every slot in slots { slot.pinned_to is none and is_on_shift(slot, shift, clocks) }
    invariant every post: Post {
      places(slots, post)
        == if post.date == date and post.shift == shift.name {
          asked_for(shift.needs[..done], post)
        } else {
          0
        }
    }

    if need.days is some(days) and not days.has(weekday) { continue }
    slots.grow_by(need.count, Slot {
      date,
      shift: shift.name,
      starts_at: shift.start,
      ends_at: shift.end,
      span,
      skill: need.skill,
      is_weekend: weekday is :sat | :sun,
      is_night: shift.night,
      pinned_to: none,
    })
  }

  slots
}

fn person(employee: Employee, file: PlanFile, clocks: zone.Zone) -> Person {
  proved require every past in employee.last_month { is_last_months(past, file) }
  claim is_person(result, employee, file, clocks)

  last_month = employee.last_month.map(past => past_duty(past, file, clocks))
  Person {
    name: employee.name,
    skills: employee.skills.map(skill => "{skill}"),
    contracted: seconds_in(employee.contracted_hours),
    leave: employee.leave.map(leave => Span {
      start: earliest(midnight(leave.first), clocks),
      end: latest(midnight(day_after(leave.last)), clocks),
    }),
    last_shift_ended: last_end(employee, last_month, clocks),
    last_month,
    limits: limits(employee.limits, file.limits),
  }
}

fn limits(own: WrittenLimits, ward: WrittenLimits) -> Limits {
  claim are_limits(result, own, ward)

  Limits {
    days: own.days_in_a_row else ward.days_in_a_row,
    nights: own.nights_in_a_row else ward.nights_in_a_row,
    hours: (own.hours_in_7_days else ward.hours_in_7_days).map(hours => seconds_in(hours)),
  }
}

fn past_duty(past: PastShift, file: PlanFile, clocks: zone.Zone) -> Duty {
  proved require is_last_months(past, file)
  claim is_past_duty(result, past, file, clocks)

  shift = file.shifts.first_where(shift => shift.name == past.shift)
    else panic("last month's shifts are among the plan's")
  Duty {
    day: past.date.day - past.date.year_month().last_day().day,
    span: shift_span(past.date, shift, clocks),
    is_night: shift.night,
  }
}

fn last_end(employee: Employee, last_month: [Duty], clocks: zone.Zone) -> Seconds? {
  claim is_last_end(result, employee, last_month, clocks)

  var last: Seconds? = employee.last_shift_ended.map(ended => latest(ended.wall, clocks))
  for duty in last_month {
    if not (last is some(ended) and ended >= duty.span.end) { last = duty.span.end }
  }

  last
}

fn place_pin(edit plan: Plan, pin: Pin) {
  claim plan.staff == old plan.staff and plan.rest == old plan.rest and plan.month == old plan.month
  claim plan.slots.size == old plan.slots.size
  claim every at, slot in plan.slots {
    slot == Slot { ..(old plan.slots)[at], pinned_to: slot.pinned_to }
  }

  claim every post: Post { places(plan.slots, post) == places(old plan.slots, post) }
  claim if succeeds {
    every other: Pin {
      plan.slots.count(slot => is_pinned_by(slot, other, plan.staff))
        == (old plan.slots).count(slot => is_pinned_by(slot, other, plan.staff)) + Int(other == pin)
    }
  }

  pinned = "{pin.staff} is pinned to {pin.date} {pin.shift} ({pin.skill})"
  who = plan.staff.find_where(person => person.name == pin.staff)
    else fail InvalidPlan { message: "{pinned}, but isn't on the staff" }
  at = plan.slots.find_where(slot => pin.matches(slot) and slot.pinned_to is none) else {
    is_full = plan.slots.any(slot => pin.matches(slot))
    reason = if is_full { "other pins fill it" } else { "the month has no such shift" }
    fail InvalidPlan { message: "{pinned}, but {reason}" }
  }

  plan.slots[at].pinned_to = who
}

fn Pin.matches(self, slot: Slot) -> Bool {
  slot.date == @date and slot.shift == @shift and slot.skill == @skill
}
