// Limits on days in a row, nights in a row and hours in seven days, and last month's shifts.
import ../main { refusal, report_of }
import ./plans { Limits, Person, Pin, Ward, day, need, person, shift }

with main

test "a hole stays open sooner than a run of days, or a week's hours, passes its limit" {
  plan = Ward {
    limits: Limits { days_in_a_row: 6, hours_in_7_days: 48.0 },
    shifts: [day([need("nurse")])],
    staff: [person("Ana", hours: 240)],
  }

  expect report_of(plan) == """
    Roster for 2027-02: 4 holes, where the old scheduler leaves 4.
    Both rosters passed the audit of leave, rest, pins, skills, contracted hours and limits.

    COVERAGE (slots filled)
    Shift  Needed  Draft  Old  Published
    day        28     24   24         24
    Total      28     24   24         24

    WEEKEND FAIRNESS
    Weekend shifts each, among those who can work one: old 4, published 4.
    Staff  Old weekend shifts  Published  Old hours  Published  Contracted
    Ana                     4          4        192        192         240

    RUNS OF WORK (the most for each person, in the published roster)
    Staff  Days in a row  Nights in a row  Hours in 7 days
    Ana                6                0               48

    TRADES (made on the draft, in this order)
    None.

    HOLES (with what stops each person who has the skill)
    1. Sun 7 Feb day (nurse)
       Ana: would work 13 days in a row (limit 6); would work 56 h in 7 days (limit 48)
    2. Sun 14 Feb day (nurse)
       Ana: would work 13 days in a row (limit 6); would work 56 h in 7 days (limit 48)
    3. Sun 21 Feb day (nurse)
       Ana: would work 13 days in a row (limit 6); would work 56 h in 7 days (limit 48)
    4. Sun 28 Feb day (nurse)
       Ana: would work 7 days in a row (limit 6); would work 56 h in 7 days (limit 48)

    """
}

test "a person's own limit on nights replaces the ward's" {
  plan = Ward {
    limits: Limits { days_in_a_row: 3, nights_in_a_row: 2 },
    shifts: [shift("dark", "22:00-06:00", [need("nurse", "thu fri sat sun")], is_night: true)],
    staff: [
      Person { ..person("Ana"), limits: Limits { nights_in_a_row: 3 } },
      Person { ..person("Ben"), limits: Limits { nights_in_a_row: 0 } },
    ],
  }

  expect report_of(plan) == """
    Roster for 2027-02: 4 holes, where the old scheduler leaves 4.
    Both rosters passed the audit of leave, rest, pins, skills, contracted hours and limits.

    COVERAGE (slots filled)
    Shift  Needed  Draft  Old  Published
    dark       16     12   12         12
    Total      16     12   12         12

    WEEKEND FAIRNESS
    Weekend shifts each, among those who can work one: old 4, published 4.
    Staff  Old weekend shifts  Published  Old hours  Published  Contracted
    Ana                     4          4         96         96         160
    Ben                     0          0          0          0         160

    RUNS OF WORK (the most for each person, in the published roster)
    Staff  Days in a row  Nights in a row  Hours in 7 days
    Ana                3                3               24
    Ben                0                0                0

    TRADES (made on the draft, in this order)
    None.

    HOLES (with what stops each person who has the skill)
    1. Sun 7 Feb dark (nurse)
       Ana: would work 4 days in a row (limit 3); would work 4 nights in a row (limit 3)
       Ben: would work 1 night in a row (limit 0)
    2. Sun 14 Feb dark (nurse)
       Ana: would work 4 days in a row (limit 3); would work 4 nights in a row (limit 3)
       Ben: would work 1 night in a row (limit 0)
    3. Sun 21 Feb dark (nurse)
       Ana: would work 4 days in a row (limit 3); would work 4 nights in a row (limit 3)
       Ben: would work 1 night in a row (limit 0)
    4. Sun 28 Feb dark (nurse)
       Ana: would work 4 days in a row (limit 3); would work 4 nights in a row (limit 3)
       Ben: would work 1 night in a row (limit 0)

    """
}

test "the hour that the clocks repeat counts toward the hours in seven days" {
  plan = Ward {
    month: "2027-10",
    limits: Limits { hours_in_7_days: 37.5 },
    shifts: [shift("night", "20:00-08:30", [need("nurse", "thu fri sat")])],
    staff: [person("Ana", hours: 170)],
  }

  expect report_of(plan) == """
    Roster for 2027-10: 1 hole, where the old scheduler leaves 1.
    Both rosters passed the audit of leave, rest, pins, skills, contracted hours and limits.

    COVERAGE (slots filled)
    Shift  Needed  Draft  Old  Published
    night      14     13   13         13
    Total      14     13   13         13

    WEEKEND FAIRNESS
    Weekend shifts each, among those who can work one: old 4, published 4.
    Staff  Old weekend shifts  Published  Old hours  Published  Contracted
    Ana                     4          4      162.5      162.5         170

    RUNS OF WORK (the most for each person, in the published roster)
    Staff  Days in a row  Nights in a row  Hours in 7 days
    Ana                3                0             37.5

    TRADES (made on the draft, in this order)
    None.

    HOLES (with what stops each person who has the skill)
    1. Sat 30 Oct night (nurse)
       Ana: would be 6 h over contract; would work 38.5 h in 7 days (limit 37.5)

    """
}

test "last month's shifts count toward limits and rest, but not contracted hours" {
  ana = Person { ..person("Ana", hours: 112), last_shift_ended: "2027-02-20T17:00" }
  plan = Ward {
    month: "2027-03",
    limits: Limits { days_in_a_row: 3, nights_in_a_row: 3 },
    shifts: [
      day([need("nurse", "mon tue")]),
      shift("night", "21:30-07:30", [need("nurse", "fri")], is_night: true),
    ],
    staff: [ana.having_worked("night", ["2027-02-28", "2027-02-25", "2027-02-26", "2027-02-27"])],
  }

  expect report_of(plan) == """
    Roster for 2027-03: 1 hole, where the old scheduler leaves 1.
    Both rosters passed the audit of leave, rest, pins, skills, contracted hours and limits.

    COVERAGE (slots filled)
    Shift  Needed  Draft  Old  Published
    day        10      9    9          9
    night       4      4    4          4
    Total      14     13   13         13

    WEEKEND FAIRNESS
    Nobody has a weekend shift that they could work.
    Staff  Old weekend shifts  Published  Old hours  Published  Contracted
    Ana                     0          0        112        112         112

    RUNS OF WORK (the most for each person, in the published roster)
    Staff  Days in a row  Nights in a row  Hours in 7 days
    Ana                2                1               48

    TRADES (made on the draft, in this order)
    None.

    HOLES (with what stops each person who has the skill)
    1. Mon 1 Mar day (nurse)
       Ana: too little rest after last month; would be 8 h over contract; would work 6 days in a row (limit 3)

    """
}

test "a shift is handed on to get someone within a limit" {
  plan = Ward {
    shifts: [
      shift("ward", "09:00-17:00", [need("aide", "mon")]),
      shift("clinic", "09:00-17:00", [need("nurse", "tue")]),
    ],
    staff: [
      Person { ..person("Ana", "nurse aide"), limits: Limits { days_in_a_row: 1 } },
      person("Ben", "aide"),
    ],
  }

  expect report_of(plan) == """
    Roster for 2027-02: 0 holes, where the old scheduler leaves 0.
    Both rosters passed the audit of leave, rest, pins, skills, contracted hours and limits.

    COVERAGE (slots filled)
    Shift   Needed  Draft  Old  Published
    ward         4      4    4          4
    clinic       4      3    4          4
    Total        8      7    8          8

    WEEKEND FAIRNESS
    Nobody has a weekend shift that they could work.
    Staff  Old weekend shifts  Published  Old hours  Published  Contracted
    Ana                     0          0         32         32         160
    Ben                     0          0         32         32         160

    RUNS OF WORK (the most for each person, in the published roster)
    Staff  Days in a row  Nights in a row  Hours in 7 days
    Ana                1                0                8
    Ben                1                0                8

    TRADES (made on the draft, in this order)
    1. Ana takes Tue 2 Feb clinic (nurse)
       Ben takes Mon 1 Feb ward (aide) from Ana

    HOLES (with what stops each person who has the skill)
    None.

    """
}

test "pins that break a limit along with last month's shifts are refused" {
  dates = ["2027-03-01", "2027-03-02"]
  plan = Ward {
    month: "2027-03",
    limits: Limits { days_in_a_row: 3 },
    shifts: [day([need("nurse")])],
    staff: [person("Ana"), person("Ben").having_worked("day", ["2027-02-27", "2027-02-28"])],
    pins: dates.map(date => Pin { date, shift: "day", skill: "nurse", staff: "Ben" }),
  }

  expect refusal(plan).lines() == [
    "the pins break the rules",
    "  Ben can't work Mon 1 Mar day (nurse, pinned): would work 4 days in a row (limit 3)",
    "  Ben can't work Tue 2 Mar day (nurse, pinned): would work 4 days in a row (limit 3)",
  ]
}

test "a limit on nights is refused when no shift is marked as a night" {
  plan = Ward {
    month: "2027-03",
    shifts: [shift("night", "21:30-07:30", [need("nurse")])],
    staff: [Person { ..person("Ana"), limits: Limits { nights_in_a_row: 4 } }],
  }

  expect refusal(plan) == `Ana's limits have nights_in_a_row, but no shift is marked "night": true`
}

test "a shift of this month can't be listed as last month's" {
  plan = Ward {
    month: "2027-03",
    limits: Limits { days_in_a_row: 6 },
    shifts: [day([need("nurse")])],
    staff: [person("Ana").having_worked("day", ["2027-03-01"])],
  }

  expect refusal(plan)
    == `Ana's last_month has "day" on 2027-03-01, which isn't in the month before 2027-03`
}
