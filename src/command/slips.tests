// Slips in names, skills, days and pins, for which a plan is refused, and which of several is
// named.
import ../main { refusal, report_of }
import ./plans {
  Leave, Limits, PastShift, Person, Pin, Ward, day, day_or_night, need, night, person, saturdays,
  shift, weekends,
}

with main

test "someone who's listed twice isn't rostered in their leave under a name that looks the same" {
  pasted = person("Ben\u{200b}", "charge", hours: 40)
  expect refusal(Ward { ..saturdays, staff: [pasted] + saturdays.staff })
    == "two of the staff are named Ben"
}

test "a name that can't be seen is refused, since its rows would look like unlisted holes" {
  var plan = copy saturdays
  plan.staff[2].name = "\u{200b}"
  expect refusal(plan).contains("can't be blank")
}

test "a misspelled skill is refused, even if the person's others are fine" {
  (skills, wrong) = each(("Nurse", "Nurse"), ("nurse chrage", "chrage"))
  expect refusal(Ward { ..weekends, staff: weekends.staff + [person("Elif", skills)] })
    == "Elif has the skill \"{wrong}\", but no need of any shift is spelled that way"
}

test "a need for nobody keeps a skill, and a person may have none" {
  ana = Person { ..person("Ana", "nurse charge"), last_shift_ended: "2026-11-30T22:00" }
  var plan = Ward { ..weekends, time_zone: "UTC", staff: [ana, person("Jon", "", hours: 40)] }
  plan.shifts[0].needs.push(need("charge", count: 0))
  expect report_of(plan) == """
    Roster for 2027-03: 0 holes, where the old scheduler leaves 0.
    Both rosters passed the audit of leave, rest, pins, skills and contracted hours.

    COVERAGE (slots filled)
    Shift  Needed  Draft  Old  Published
    late        4      4    4          4
    day         4      4    4          4
    Total       8      8    8          8

    WEEKEND FAIRNESS
    Weekend shifts each, among those who can work one: old 8, published 8.
    Staff  Old weekend shifts  Published  Old hours  Published  Contracted
    Ana                     8          8         64         64         160
    Jon                     0          0          0          0          40

    TRADES (made on the draft, in this order)
    None.

    HOLES (with what stops each person who has the skill)
    None.

    """
}

test "an empty list of days is refused, since it would hide all of a need's holes" {
  plan = Ward {
    month: "2027-03",
    shifts: [day([need("nurse", "mon")]), shift("night", "21:30-07:30", [need("charge", "")])],
    staff: [person("Ana", "nurse charge")],
  }

  expect refusal(plan)
    == `night's need for "charge" has an empty list of days: leave out "days" to mean every day`
}

test "a pin during leave is refused" {
  var plan = copy saturdays
  plan.staff[1].leave = [Leave { first: "2027-02-27", last: "2027-02-27" }]
  expect refusal(plan).lines()
    == ["the pins break the rules", "  Ben can't work Sat 27 Feb late (nurse, pinned): on leave"]
}

test "a pin for someone without the skill is refused" {
  pin = Pin { date: "2027-02-27", shift: "late", skill: "nurse", staff: "Zoë" }
  expect refusal(Ward { ..saturdays, pins: [pin] }).lines()[1..]
    == ["  Zoë can't work Sat 27 Feb late (nurse, pinned): lacks the skill"]
}

test "a pin during leave is refused in a plan with essential skills too" {
  plan = Ward {
    ..day_or_night,
    staff: [day_or_night.staff[0].on_leave("2027-02-22", "2027-02-22")],
    pins: [Pin { date: "2027-02-22", shift: "day", skill: "nurse", staff: "Ana" }],
  }

  expect refusal(plan).lines()
    == ["the pins break the rules", "  Ana can't work Mon 22 Feb day (nurse, pinned): on leave"]
}

test "a misspelled essential skill is named before a last_month entry from the wrong month" {
  ana = day_or_night.staff[0].having_worked("day", ["2027-02-01"])
  expect refusal(Ward { ..day_or_night, essential_skills: ["Charge"], staff: [ana] })
    == `essential_skills has the skill "Charge", but no need of any shift is spelled that way`
}

// These are in the order in which they're named.
table Slip           | message_start: Str {
  unknown_zone       | "time_zone can't be"
  repeated_shift     | "two of the shifts"
  repeated_person    | "two of the staff"
  anas_skill         | "Ana has the skill"
  anas_last_shift    | "Ana's last_shift_ended"
  anas_repeated_past | `Ana's last_month has "day" on 9999-11-01 more than once`
  bens_skill         | "Ben has the skill"
  empty_days         | "day's need"
  no_night           | "the ward's limits"
  essential_skill    | "essential_skills has"
  endless_night      | "9999-12-31 is too late"
  anas_past_shift    | `Ana's last_month has "dya" on 9999-11-02, but no shift`
  anas_past_month    | `Ana's last_month has "dya" on 9999-10-01, which isn't`
  anas_endless_leave | "9999-12-31 is too late"
  bens_past_month    | "Ben's last_month"
  pinned_stranger    | "Cy is pinned"
  pin_without_skill  | "the pins break the rules"
}

fn add_past(edit who: Person, date: Str, shift_name: Str) {
  who.last_month = (who.last_month else []) + [PastShift { date, shift: shift_name }]
}

fn add_pin(edit plan: Ward, name: Str) {
  pin = Pin { date: "9999-12-01", shift: "day", skill: "nurse", staff: name }
  plan.pins = (plan.pins else []) + [pin]
}

fn add_slip(edit plan: Ward, slip: Slip) {
  match slip {
    :unknown_zone => plan.time_zone = "Mars"
    :repeated_shift => plan.shifts.push(day([]))
    :repeated_person => plan.staff.push(person("Ana"))
    :anas_skill => plan.staff[0].skills.push("Nurse")
    :anas_last_shift => plan.staff[0].last_shift_ended = "9999-12-02T07:00"
    :anas_repeated_past => for _ in 0..2 { add_past(edit plan.staff[0], "9999-11-01", "day") }
    :bens_skill => plan.staff[1].skills.push("Nurse")
    :empty_days => plan.shifts[0].needs.push(need("nurse", ""))
    :no_night => plan.limits = Limits { nights_in_a_row: 2 }
    :essential_skill => plan.essential_skills = ["Nurse"]
    :endless_night => plan.shifts.push(night([]))
    :anas_past_shift => add_past(edit plan.staff[0], "9999-11-02", "dya")
    :anas_past_month => add_past(edit plan.staff[0], "9999-10-01", "dya")
    :anas_endless_leave => plan.staff[0].leave = [Leave { first: "9999-12-30", last: "9999-12-31" }]
    :bens_past_month => add_past(edit plan.staff[1], "9999-10-01", "day")
    :pinned_stranger => add_pin(edit plan, "Cy")
    :pin_without_skill => add_pin(edit plan, "Ben")
  }
}

test "of several slips, the same one is always named" {
  // Only in the last month there is can a night have no day to end on.
  var plan = Ward {
    month: "9999-12",
    shifts: [day([need("nurse", count: 2)])],
    staff: [person("Ana"), person("Ben", "")],
  }

  first = each(Slip.all)
  for slip in Slip.all[Int(first)..] { add_slip(edit plan, slip) }

  expect refusal(plan).starts_with(first.message_start)
}
