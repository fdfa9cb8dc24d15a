// Slips in names, skills, days and pins, for which a plan is refused.
import ../main { refusal, report_of }
import ./plans { Leave, Person, Pin, Ward, day, need, person, saturdays, shift, weekends }

with main

test "someone who's listed twice isn't rostered in their leave under a name that looks the same" {
  pasted = person("Ben\u{200b}", "charge", hours: 40)
  expect refusal(Ward { ..saturdays, staff: [pasted] + saturdays.staff })
    == "two of the staff are named Ben"
}

test "a name that can't be seen is refused, since its rows would look like unlisted holes" {
  var plan = copy saturdays
  plan.staff[2].name = "\u{200b}"
  expect refusal(plan).contains("can't be blank")
}

test "a misspelled skill is refused, even if the person's others are fine" {
  (skills, wrong) = each(("Nurse", "Nurse"), ("nurse chrage", "chrage"))
  expect refusal(Ward { ..weekends, staff: weekends.staff + [person("Elif", skills)] })
    == "Elif has the skill \"{wrong}\", but no need of any shift is spelled that way"
}

test "a need for nobody keeps a skill, and a person may have none" {
  ana = Person { ..person("Ana", "nurse charge"), last_shift_ended: "2026-11-30T22:00" }
  var plan = Ward { ..weekends, time_zone: "UTC", staff: [ana, person("Jon", "", hours: 40)] }
  plan.shifts[0].needs.push(need("charge", count: 0))
  expect report_of(plan) == """
    Roster for 2027-03: 0 holes, where the old scheduler leaves 0.
    Both rosters passed the audit of leave, rest, pins, skills and contracted hours.

    COVERAGE (slots filled)
    Shift  Needed  Draft  Old  Published
    late        4      4    4          4
    day         4      4    4          4
    Total       8      8    8          8

    WEEKEND FAIRNESS
    Weekend shifts each, among those who can work one: old 8, published 8.
    Staff  Old weekend shifts  Published  Old hours  Published  Contracted
    Ana                     8          8         64         64         160
    Jon                     0          0          0          0          40

    TRADES (made on the draft, in this order)
    None.

    HOLES (with what stops each person who has the skill)
    None.

    """
}

test "an empty list of days is refused, since it would hide all of a need's holes" {
  plan = Ward {
    month: "2027-03",
    shifts: [day([need("nurse", "mon")]), shift("night", "21:30-07:30", [need("charge", "")])],
    staff: [person("Ana", "nurse charge")],
  }

  expect refusal(plan)
    == `night's need for "charge" has an empty list of days: leave out "days" to mean every day`
}

test "a pin during leave is refused" {
  var plan = copy saturdays
  plan.staff[1].leave = [Leave { first: "2027-02-27", last: "2027-02-27" }]
  expect refusal(plan).lines()
    == ["the pins break the rules", "  Ben can't work Sat 27 Feb late (nurse, pinned): on leave"]
}

test "a pin for someone without the skill is refused" {
  pin = Pin { date: "2027-02-27", shift: "late", skill: "nurse", staff: "Zoë" }
  expect refusal(Ward { ..saturdays, pins: [pin] }).lines()[1..]
    == ["  Zoë can't work Sat 27 Feb late (nurse, pinned): lacks the skill"]
}
