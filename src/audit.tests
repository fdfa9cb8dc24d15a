import ./samples { hour, person, plan_of, slot, span }

test "rest is enough to the second, in either order" {
  expect breaches(plan_of([slot(0), slot(19)], [person()]), [0, 0]).is_empty()

  var plan = plan_of([slot(0), slot(19)], [person()])
  plan.rest += 1
  expect breaches(plan, [0, 0])
    == [:barred(0, 0, :too_close_to(1)), :barred(1, 0, :too_close_to(0))]
}

test "nobody holds two slots of one shift, even if no rest is required" {
  var plan = plan_of([slot(0), slot(0), slot(8)], [person()])
  plan.rest = 0
  expect breaches(plan, [0, 0, none]).size == 2
  expect breaches(plan, [0, none, 0]).is_empty()
}

test "rest carries over from last month" {
  plan = plan_of([slot(16), slot(17)], [person(last_shift_ended: 6)])
  expect breaches(plan, [0, none]) == [:barred(0, 0, :resting_from_last_month)]
  expect breaches(plan, [none, 0]).is_empty()
}

test "a shift may touch leave, but not run into it" {
  staff = [person(leave: span(24, 48))]
  expect breaches(plan_of([slot(16), slot(48)], staff), [0, 0]).is_empty()
  expect breaches(plan_of([slot(each(17, 30, 47))], staff), [0]) == [:barred(0, 0, :on_leave)]
}

test "a holder needs the skill and the hours" {
  expect breaches(plan_of([slot(0, "b")], [person("a")]), [0]) == [:barred(0, 0, :lacks_skill)]
  expect breaches(plan_of([slot(0)], [person(hours: 8)]), [0]).is_empty()
  expect breaches(plan_of([slot(0)], [person(hours: 7)]), [0]) == [:barred(0, 0, :over_hours(hour))]
}

test "a pinned slot can't be handed on or left empty" {
  plan = plan_of([slot(0, pinned_to: 0)], [person(), person()])
  expect breaches(plan, [0]).is_empty()
  expect breaches(plan, [1]) == [:pin_moved(0)]
  expect breaches(plan, [none]) == [:pin_moved(0)]
}

test "a roster of the wrong shape is a breach" {
  plan = plan_of([slot(0)], [person()])
  expect breaches(plan, []) == [:misshapen]
  expect breaches(plan, [1]) == [:misshapen]
}

test "a hole's obstacles are all given" {
  plan = plan_of([slot(7), slot(22), slot(31)], [person(hours: 20, leave: span(24, 26))])
  expect obstacles(plan, [0, none, 0], 1, 0)
    == [:too_close_to(0), :too_close_to(2), :on_leave, :over_hours(4 * hour)]
}
