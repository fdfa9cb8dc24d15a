import ./plan { Duty, Limits, Slot }
import ./samples { hour, january, person, plan_of, slot, slots_on, span }
import ./wording

test "rest is enough to the second, in either order" {
  expect breaches(plan_of([slot(0), slot(19)], [person()]), [0, 0]).is_empty()

  var plan = plan_of([slot(0), slot(19)], [person()])
  plan.rest += 1
  expect breaches(plan, [0, 0])
    == [:barred(0, 0, :too_close_to(1)), :barred(1, 0, :too_close_to(0))]
}

test "nobody holds two slots of one shift, even if no rest is required" {
  var plan = plan_of([slot(0), slot(0), slot(8)], [person()])
  plan.rest = 0
  expect breaches(plan, [0, 0, none]).size == 2
  expect breaches(plan, [0, none, 0]).is_empty()
}

test "rest carries over from last month" {
  plan = plan_of([slot(16), slot(17)], [person(last_shift_ended: 6)])
  expect breaches(plan, [0, none]) == [:barred(0, 0, :resting_from_last_month)]
  expect breaches(plan, [none, 0]).is_empty()
}

test "a shift may touch leave, but not run into it" {
  staff = [person(leave: span(24, 48))]
  expect breaches(plan_of([slot(16), slot(48)], staff), [0, 0]).is_empty()
  expect breaches(plan_of([slot(each(17, 30, 47))], staff), [0]) == [:barred(0, 0, :on_leave)]
}

test "a holder needs the skill and the hours" {
  expect breaches(plan_of([slot(0, "b")], [person("a")]), [0]) == [:barred(0, 0, :lacks_skill)]
  expect breaches(plan_of([slot(0)], [person(hours: 8)]), [0]).is_empty()
  expect breaches(plan_of([slot(0)], [person(hours: 7)]), [0]) == [:barred(0, 0, :over_hours(hour))]
}

test "a pinned slot can't be handed on or left empty" {
  plan = plan_of([slot(0, pinned_to: 0)], [person(), person()])
  expect breaches(plan, [0]).is_empty()
  expect breaches(plan, [1]) == [:pin_moved(0)]
  expect breaches(plan, [none]) == [:pin_moved(0)]
}

test "a roster of the wrong shape is a breach" {
  plan = plan_of([slot(0)], [person()])
  expect breaches(plan, []) == [:misshapen]
  expect breaches(plan, [1]) == [:misshapen]
}

test "a hole's obstacles are all given" {
  plan = plan_of([slot(7), slot(22), slot(31)], [person(hours: 20, leave: span(24, 26))])
  expect obstacles(plan, [0, none, 0], 1, 0)
    == [:too_close_to(0), :too_close_to(2), :on_leave, :over_hours(4 * hour)]
}

// Says what's wrong with each slot, if one person holds them all.
fn all_held(slots: [Slot], limits: Limits, last_month: [Duty] = []) -> List<Text> {
  plan = plan_of(slots, [person(hours: 1000, limits: limits, last_month: last_month)])
  roster: List<Holder> = List.filled(slots.size, 0)
  List.filled_by(slots.size, at => {
    obstacles(plan, roster, at, 0).map(obstacle => wording.obstacle(plan, obstacle)).join("; ")
  })
}

test "a limit may be reached, and a run that passes it is measured whole" {
  over = "would work 3 days in a row (limit 2)"
  expect all_held(slots_on([1, 2, 4, 5, 6, 28]), Limits { days: 2 })
    == ["", "", over, over, over, ""]
  expect all_held([slot(9)], Limits { days: 0 }) == ["would work 1 day in a row (limit 0)"]
}

test "a shift counts wholly on the day that it starts, and a day counts once" {
  expect all_held([slot(0), slot(22), slot(24 * 2 + 22)], Limits { days: 1 }) == ["", "", ""]
  expect all_held([slot(0), slot(24 * 7)], Limits { hours: 8 * hour }) == ["", ""]
  over = "would work 16 h in 7 days (limit 15.5)"
  expect all_held([slot(0), slot(24 * 6 + 23)], Limits { hours: 15 * hour + 1800 }) == [over, over]
}

test "a night is also a day, but a day shift ends a run of nights" {
  slots = [slot(22), slot(24 + 20), slot(24 * 2 + 22)]
  expect all_held(slots, Limits { nights: 1 }) == ["", "", ""]
  days = "would work 3 days in a row (limit 2)"
  both = "{days}; would work 1 night in a row (limit 0)"
  expect all_held(slots, Limits { days: 2, nights: 0 }) == [both, days, both]
}

test "last month counts, in any order, and for the whole of it" {
  expect all_held(slots_on([1]), Limits { days: 3, hours: 24 * hour }, january([31, 26, 29, 30]))
    == ["would work 4 days in a row (limit 3); would work 40 h in 7 days (limit 24)"]
  expect all_held(slots_on([1]), Limits { days: 31 }, january(List.filled_by(31, day => day + 1)))
    == ["would work 32 days in a row (limit 31)"]
}

test "last month can't break a limit by itself" {
  nights = january([26, 27, 28, 29, 30, 31], start: 22)
  expect all_held(slots_on([2]), Limits { days: 1, nights: 1 }, nights) == [""]
  expect all_held(slots_on([1], start: 20), Limits { nights: 1 }, nights) == [""]
  expect all_held(slots_on([7]), Limits { hours: 8 * hour }, nights) == [""]
  expect all_held(slots_on([6]), Limits { hours: 8 * hour }, nights)
    == ["would work 16 h in 7 days (limit 8)"]
}

test "hours that pass a limit never look like the limit" {
  var slots: List<Slot> = [slot(0)]
  slots[0].span.end += 20 * 60
  expect all_held(slots, Limits { hours: 8 * hour }) == ["would work 8.33 h in 7 days (limit 8)"]
  expect all_held(slots, Limits { hours: 833 * 36 }) == ["would work 8.34 h in 7 days (limit 8.33)"]
}
