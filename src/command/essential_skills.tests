// Moves to essential places, and the rounds of moves and chains.
import ../main { refusal, report_of, saved }
import ./plans { Limits, Pin, Ward, day, day_or_night, late, need, night, person, shift }

with main

test "an ordinary shift is left open to cover an essential one" {
  expect report_of(day_or_night) == """
    Roster for 2027-02: 4 holes, where the old scheduler leaves 4.
    Both rosters passed the audit of leave, rest, pins, skills and contracted hours.

    COVERAGE (slots filled)
    Shift  Needed  Draft  Old  Published
    day         4      4    4          0
    night       4      0    0          4
    Total       8      4    4          4

    WEEKEND FAIRNESS
    Nobody has a weekend shift that they could work.
    Staff  Old weekend shifts  Published  Old hours  Published  Contracted
    Ana                     0          0         32         32         160

    TRADES (made on the draft, in this order)
    1. Ana takes Mon 1 Feb night (charge)
       Ana gives up Mon 1 Feb day (nurse)
    2. Ana takes Mon 8 Feb night (charge)
       Ana gives up Mon 8 Feb day (nurse)
    3. Ana takes Mon 15 Feb night (charge)
       Ana gives up Mon 15 Feb day (nurse)
    4. Ana takes Mon 22 Feb night (charge)
       Ana gives up Mon 22 Feb day (nurse)

    HOLES (with what stops each person who has the skill)
    1. Mon 1 Feb day (nurse)
       Ana: too close to Mon 1 Feb night (charge)
    2. Mon 8 Feb day (nurse)
       Ana: too close to Mon 8 Feb night (charge)
    3. Mon 15 Feb day (nurse)
       Ana: too close to Mon 15 Feb night (charge)
    4. Mon 22 Feb day (nurse)
       Ana: too close to Mon 22 Feb night (charge)

    """
  expect saved().lines()[1..3]
    == ["2027-02-01,day,09:00,17:00,nurse,,HOLE", "2027-02-01,night,22:00,06:00,charge,Ana,"]
}

test "nobody moves if every skill is essential, or none is" {
  listed: List<Text> = each(["charge", "nurse"], [])
  expect report_of(Ward { ..day_or_night, essential_skills: listed }) == """
    Roster for 2027-02: 4 holes, where the old scheduler leaves 4.
    Both rosters passed the audit of leave, rest, pins, skills and contracted hours.

    COVERAGE (slots filled)
    Shift  Needed  Draft  Old  Published
    day         4      4    4          4
    night       4      0    0          0
    Total       8      4    4          4

    WEEKEND FAIRNESS
    Nobody has a weekend shift that they could work.
    Staff  Old weekend shifts  Published  Old hours  Published  Contracted
    Ana                     0          0         32         32         160

    TRADES (made on the draft, in this order)
    None.

    HOLES (with what stops each person who has the skill)
    1. Mon 1 Feb night (charge)
       Ana: too close to Mon 1 Feb day (nurse)
    2. Mon 8 Feb night (charge)
       Ana: too close to Mon 8 Feb day (nurse)
    3. Mon 15 Feb night (charge)
       Ana: too close to Mon 15 Feb day (nurse)
    4. Mon 22 Feb night (charge)
       Ana: too close to Mon 22 Feb day (nurse)

    """
}

test "a misspelled essential skill is refused" {
  expect refusal(Ward { ..day_or_night, essential_skills: ["Charge"] })
    == `essential_skills has the skill "Charge", but no need of any shift is spelled that way`
}

test "of two who would give up as many shifts, the first in the staff list moves" {
  plan = Ward {
    essential_skills: ["charge", "charge"],
    shifts: [day([need("nurse", "mon")]), night([need("charge", "sat")])],
    staff: [person("Ben", "nurse charge", hours: 24), person("Ana", "nurse charge", hours: 32)],
  }

  expect report_of(plan) == """
    Roster for 2027-02: 1 hole, where the old scheduler leaves 1.
    Both rosters passed the audit of leave, rest, pins, skills and contracted hours.

    COVERAGE (slots filled)
    Shift  Needed  Draft  Old  Published
    day         4      4    4          3
    night       4      3    3          4
    Total       8      7    7          7

    WEEKEND FAIRNESS
    Weekend shifts each, among those who can work one: old 1 to 2, published 1 to 3.
    Staff  Old weekend shifts  Published  Old hours  Published  Contracted
    Ben                     2          3         24         24          24
    Ana                     1          1         32         32          32

    TRADES (made on the draft, in this order)
    1. Ben takes Sat 27 Feb night (charge)
       Ben gives up Mon 1 Feb day (nurse)

    HOLES (with what stops each person who has the skill)
    1. Mon 1 Feb day (nurse)
       Ben: would be 8 h over contract
       Ana: would be 8 h over contract

    """
}

test "the earliest shift that gets someone within a limit is given up" {
  plan = Ward {
    ..day_or_night,
    limits: Limits { days_in_a_row: 2 },
    shifts: [day([need("nurse", "mon tue")]), late([need("charge", "wed")])],
  }

  expect report_of(plan) == """
    Roster for 2027-02: 4 holes, where the old scheduler leaves 4.
    Both rosters passed the audit of leave, rest, pins, skills, contracted hours and limits.

    COVERAGE (slots filled)
    Shift  Needed  Draft  Old  Published
    day         8      8    8          4
    late        4      0    0          4
    Total      12      8    8          8

    WEEKEND FAIRNESS
    Nobody has a weekend shift that they could work.
    Staff  Old weekend shifts  Published  Old hours  Published  Contracted
    Ana                     0          0         64         64         160

    RUNS OF WORK (the most for each person, in the published roster)
    Staff  Days in a row  Nights in a row  Hours in 7 days
    Ana                2                0               16

    TRADES (made on the draft, in this order)
    1. Ana takes Wed 3 Feb late (charge)
       Ana gives up Mon 1 Feb day (nurse)
    2. Ana takes Wed 10 Feb late (charge)
       Ana gives up Mon 8 Feb day (nurse)
    3. Ana takes Wed 17 Feb late (charge)
       Ana gives up Mon 15 Feb day (nurse)
    4. Ana takes Wed 24 Feb late (charge)
       Ana gives up Mon 22 Feb day (nurse)

    HOLES (with what stops each person who has the skill)
    1. Mon 1 Feb day (nurse)
       Ana: would work 3 days in a row (limit 2)
    2. Mon 8 Feb day (nurse)
       Ana: would work 3 days in a row (limit 2)
    3. Mon 15 Feb day (nurse)
       Ana: would work 3 days in a row (limit 2)
    4. Mon 22 Feb day (nurse)
       Ana: would work 3 days in a row (limit 2)

    """
}

test "a move follows the chains, and may give up several shifts" {
  plan = Ward {
    ..day_or_night,
    shifts: [day([need("nurse", "mon tue")]), night([need("charge", "mon")])],
    staff: day_or_night.staff + [person("Ben", hours: 48).on_leave("2027-02-22", "2027-02-28")],
  }

  expect report_of(plan) == """
    Roster for 2027-02: 2 holes, where the old scheduler leaves 2.
    Both rosters passed the audit of leave, rest, pins, skills and contracted hours.

    COVERAGE (slots filled)
    Shift  Needed  Draft  Old  Published
    day         8      8    8          6
    night       4      0    2          4
    Total      12      8   10         10

    WEEKEND FAIRNESS
    Nobody has a weekend shift that they could work.
    Staff  Old weekend shifts  Published  Old hours  Published  Contracted
    Ana                     0          0         48         32         160
    Ben                     0          0         32         48          48

    TRADES (made on the draft, in this order)
    1. Ana takes Mon 1 Feb night (charge)
       Ben takes Mon 1 Feb day (nurse) from Ana
    2. Ana takes Mon 8 Feb night (charge)
       Ben takes Mon 8 Feb day (nurse) from Ana
       Ben takes Tue 9 Feb day (nurse) from Ana
    3. Ana takes Mon 15 Feb night (charge)
       Ben takes Mon 15 Feb day (nurse) from Ana
    4. Ana takes Mon 22 Feb night (charge)
       Ana gives up Mon 22 Feb day (nurse)
       Ana gives up Tue 23 Feb day (nurse)

    HOLES (with what stops each person who has the skill)
    1. Mon 22 Feb day (nurse)
       Ana: too close to Mon 22 Feb night (charge)
       Ben: on leave
    2. Tue 23 Feb day (nurse)
       Ana: too close to Mon 22 Feb night (charge)
       Ben: on leave

    """
}

test "the chains run again after a move" {
  plan = Ward {
    ..day_or_night,
    shifts: [
      shift("long", "08:00-20:00", [need("nurse", "mon")]),
      shift("round", "09:00-13:00", [need("charge", "tue")]),
      shift("clinic", "09:00-13:00", [need("nurse", "wed")]),
    ],
    staff: [person("Ana", "nurse charge", hours: 48)],
  }

  expect report_of(plan) == """
    Roster for 2027-02: 3 holes, where the old scheduler leaves 4.
    Both rosters passed the audit of leave, rest, pins, skills and contracted hours.

    COVERAGE (slots filled)
    Shift   Needed  Draft  Old  Published
    long         4      2    2          1
    round        4      3    3          4
    clinic       4      3    3          4
    Total       12      8    8          9

    WEEKEND FAIRNESS
    Nobody has a weekend shift that they could work.
    Staff  Old weekend shifts  Published  Old hours  Published  Contracted
    Ana                     0          0         48         44          48

    TRADES (made on the draft, in this order)
    1. Ana takes Tue 23 Feb round (charge)
       Ana gives up Mon 1 Feb long (nurse)
    2. Ana takes Wed 24 Feb clinic (nurse)

    HOLES (with what stops each person who has the skill)
    1. Mon 1 Feb long (nurse)
       Ana: would be 8 h over contract
    2. Mon 15 Feb long (nurse)
       Ana: would be 8 h over contract
    3. Mon 22 Feb long (nurse)
       Ana: would be 8 h over contract

    """
}

test "essential holes are tried again, once other moves have made room for them" {
  plan = Ward {
    ..day_or_night,
    shifts: [day([need("nurse", "mon tue thu fri")]), night([need("charge", "mon tue thu")])],
  }

  expect report_of(plan) == """
    Roster for 2027-02: 12 holes, where the old scheduler leaves 12.
    Both rosters passed the audit of leave, rest, pins, skills and contracted hours.

    COVERAGE (slots filled)
    Shift  Needed  Draft  Old  Published
    day        16     16   16          8
    night      12      0    0          8
    Total      28     16   16         16

    WEEKEND FAIRNESS
    Nobody has a weekend shift that they could work.
    Staff  Old weekend shifts  Published  Old hours  Published  Contracted
    Ana                     0          0        128        128         160

    TRADES (made on the draft, in this order)
    1. Ana takes Tue 2 Feb night (charge)
       Ana gives up Tue 2 Feb day (nurse)
    2. Ana takes Tue 9 Feb night (charge)
       Ana gives up Tue 9 Feb day (nurse)
    3. Ana takes Tue 16 Feb night (charge)
       Ana gives up Tue 16 Feb day (nurse)
    4. Ana takes Tue 23 Feb night (charge)
       Ana gives up Tue 23 Feb day (nurse)
    5. Ana takes Mon 1 Feb night (charge)
       Ana gives up Mon 1 Feb day (nurse)
    6. Ana takes Mon 8 Feb night (charge)
       Ana gives up Mon 8 Feb day (nurse)
    7. Ana takes Mon 15 Feb night (charge)
       Ana gives up Mon 15 Feb day (nurse)
    8. Ana takes Mon 22 Feb night (charge)
       Ana gives up Mon 22 Feb day (nurse)

    HOLES (with what stops each person who has the skill)
    1. Mon 1 Feb day (nurse)
       Ana: too close to Mon 1 Feb night (charge)
    2. Tue 2 Feb day (nurse)
       Ana: too close to Mon 1 Feb night (charge); too close to Tue 2 Feb night (charge)
    3. Thu 4 Feb night (charge)
       Ana: too close to Thu 4 Feb day (nurse); too close to Fri 5 Feb day (nurse)
    4. Mon 8 Feb day (nurse)
       Ana: too close to Mon 8 Feb night (charge)
    5. Tue 9 Feb day (nurse)
       Ana: too close to Mon 8 Feb night (charge); too close to Tue 9 Feb night (charge)
    6. Thu 11 Feb night (charge)
       Ana: too close to Thu 11 Feb day (nurse); too close to Fri 12 Feb day (nurse)
    7. Mon 15 Feb day (nurse)
       Ana: too close to Mon 15 Feb night (charge)
    8. Tue 16 Feb day (nurse)
       Ana: too close to Mon 15 Feb night (charge); too close to Tue 16 Feb night (charge)
    9. Thu 18 Feb night (charge)
       Ana: too close to Thu 18 Feb day (nurse); too close to Fri 19 Feb day (nurse)
    10. Mon 22 Feb day (nurse)
        Ana: too close to Mon 22 Feb night (charge)
    11. Tue 23 Feb day (nurse)
        Ana: too close to Mon 22 Feb night (charge); too close to Tue 23 Feb night (charge)
    12. Thu 25 Feb night (charge)
        Ana: too close to Thu 25 Feb day (nurse); too close to Fri 26 Feb day (nurse)

    """
}

test "a pinned shift isn't given up for an essential place" {
  pin = Pin { date: "2027-02-08", shift: "day", skill: "nurse", staff: "Ana" }
  expect report_of(Ward { ..day_or_night, pins: [pin] }) == """
    Roster for 2027-02: 4 holes, where the old scheduler leaves 4.
    Both rosters passed the audit of leave, rest, pins, skills and contracted hours.

    COVERAGE (slots filled)
    Shift  Needed  Draft  Old  Published
    day         4      4    4          1
    night       4      0    0          3
    Total       8      4    4          4

    WEEKEND FAIRNESS
    Nobody has a weekend shift that they could work.
    Staff  Old weekend shifts  Published  Old hours  Published  Contracted
    Ana                     0          0         32         32         160

    TRADES (made on the draft, in this order)
    1. Ana takes Mon 1 Feb night (charge)
       Ana gives up Mon 1 Feb day (nurse)
    2. Ana takes Mon 15 Feb night (charge)
       Ana gives up Mon 15 Feb day (nurse)
    3. Ana takes Mon 22 Feb night (charge)
       Ana gives up Mon 22 Feb day (nurse)

    HOLES (with what stops each person who has the skill)
    1. Mon 1 Feb day (nurse)
       Ana: too close to Mon 1 Feb night (charge)
    2. Mon 8 Feb night (charge)
       Ana: too close to Mon 8 Feb day (nurse, pinned)
    3. Mon 15 Feb day (nurse)
       Ana: too close to Mon 15 Feb night (charge)
    4. Mon 22 Feb day (nurse)
       Ana: too close to Mon 22 Feb night (charge)

    """
}
