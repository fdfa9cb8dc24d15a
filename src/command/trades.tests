// The chains that fill holes, and how the report lists them and the holes that are left.
import ../main { report_of }
import ./plans { Limits, Need, Ward, day, need, person, saturdays, shift }

with main

test "the report shows the chain that the old repair missed, and what blocks the rest" {
  report = report_of(saturdays)
  expect report.starts_with("Roster for 2027-02: 2 holes, where the old scheduler leaves 3.\n")
  expect report.ends_with("""
    TRADES (made on the draft, in this order)
    1. Ben takes Sat 6 Feb night (charge)
       Ana takes Sat 6 Feb late (nurse) from Ben
       Zoë takes Sat 6 Feb day (aide) from Ana
       Ana takes Sat 27 Feb day (aide) from Zoë

    HOLES (with what stops each person who has the skill)
    1. Sat 20 Feb night (charge)
       Ben: on leave
    2. Sat 27 Feb night (charge)
       Ben: too close to Sat 27 Feb late (nurse, pinned)

    """)
}

// Ana, Ben and Cy have these hours, and share a day shift, a clinic and a night.
fn three_nurses(days: Need, clinics: Need, nights: Need, hours: [Int; 3]) -> Ward {
  names = ["Ana", "Ben", "Cy"]
  Ward {
    shifts: [
      day([days]),
      shift("clinic", "09:00-13:00", [clinics]),
      shift("night", "21:00-07:00", [nights]),
    ],
    staff: List.filled_by(3, who => person(names[who], hours: hours[who])),
  }
}

// Expects the old scheduler's one hole to be filled, and returns the lines of TRADES.
fn trades_of(plan: Ward) -> List<Text> {
  report = report_of(plan)
  expect report.starts_with("Roster for 2027-02: 0 holes, where the old scheduler leaves 1.\n")
  sections = report.split_text("\n\n").list()
  sections[3].lines()[1..].map(line => "{line}")
}

test "nobody hands on a shift that they take again further down" {
  plan = three_nurses(
    days: need("nurse", "tue", count: 2),
    clinics: need("nurse", "mon"),
    nights: need("nurse", "wed"),
    hours: [44, 38, 38],
  )
  expect trades_of(plan) == [
    "1. Ben takes Wed 24 Feb night (nurse)",
    "   Ana takes Tue 2 Feb day (nurse) from Cy",
    "   Cy takes Wed 3 Feb night (nurse) from Ana",
    "   Ana takes Mon 8 Feb clinic (nurse) from Ben",
  ]
}

test "a hole isn't taken by someone who already works that shift" {
  plan = three_nurses(
    days: need("nurse", "wed", count: 2),
    clinics: need("nurse", "thu", count: 2),
    nights: need("nurse", "mon"),
    hours: [39, 44, 54],
  )
  expect trades_of(plan) == [
    "1. Ana takes Wed 24 Feb day (nurse)",
    "   Cy takes Mon 1 Feb night (nurse) from Ana",
    "   Ana takes Thu 4 Feb clinic (nurse) from Cy",
    "   Ben takes Thu 18 Feb clinic (nurse) from Cy",
  ]
}

test "two people don't swap their places on one shift" {
  plan = three_nurses(
    days: need("nurse", "thu", count: 2),
    clinics: need("nurse", "tue"),
    nights: need("nurse", "mon"),
    hours: [47, 35, 40],
  )
  expect trades_of(plan) == [
    "1. Ben takes Thu 25 Feb day (nurse)",
    "   Cy takes Thu 11 Feb day (nurse) from Ben",
    "   Ben takes Mon 8 Feb night (nurse) from Cy",
    "   Cy takes Tue 2 Feb clinic (nurse) from Ben",
  ]
}

test "a hole's reasons are given again if a hole for another skill comes between" {
  plan = Ward {
    shifts: [day([need("nurse", "mon", count: 2), need("porter", "mon"), need("nurse", "mon")])],
    staff: ["Ana", "Ben", "Cy"].map(name => person(name).on_leave("2027-02-22", "2027-02-22")),
  }

  expect report_of(plan) == """
    Roster for 2027-02: 7 holes, where the old scheduler leaves 7.
    Both rosters passed the audit of leave, rest, pins, skills and contracted hours.

    COVERAGE (slots filled)
    Shift  Needed  Draft  Old  Published
    day        16      9    9          9
    Total      16      9    9          9

    WEEKEND FAIRNESS
    Nobody has a weekend shift that they could work.
    Staff  Old weekend shifts  Published  Old hours  Published  Contracted
    Ana                     0          0         24         24         160
    Ben                     0          0         24         24         160
    Cy                      0          0         24         24         160

    TRADES (made on the draft, in this order)
    None.

    HOLES (with what stops each person who has the skill)
    1. Mon 1 Feb day (porter)
       Nobody on the staff has this skill.
    2. Mon 8 Feb day (porter)
       Nobody on the staff has this skill.
    3. Mon 15 Feb day (porter)
       Nobody on the staff has this skill.
    4. Mon 22 Feb day (nurse)
       Ana: on leave
       Ben: on leave
       Cy: on leave
    5. Mon 22 Feb day (nurse)
       The same as above.
    6. Mon 22 Feb day (porter)
       Nobody on the staff has this skill.
    7. Mon 22 Feb day (nurse)
       Ana: on leave
       Ben: on leave
       Cy: on leave

    """
}

test "the old roster is published if the chains on the draft leave more holes" {
  plan = three_nurses(
    days: need("nurse", "mon"),
    clinics: need("nurse", "tue"),
    nights: need("nurse", "fri", count: 2),
    hours: [38, 42, 48],
  )
  expect report_of(plan) == """
    Roster for 2027-02: 0 holes, where the old scheduler leaves 0.
    Both rosters passed the audit of leave, rest, pins, skills and contracted hours.

    COVERAGE (slots filled)
    Shift   Needed  Draft  Old  Published
    day          4      4    4          4
    clinic       4      4    4          4
    night        8      6    8          8
    Total       16     14   16         16

    WEEKEND FAIRNESS
    Nobody has a weekend shift that they could work.
    Staff  Old weekend shifts  Published  Old hours  Published  Contracted
    Ana                     0          0         38         38          38
    Ben                     0          0         42         42          42
    Cy                      0          0         48         48          48

    TRADES (made on the old roster, since those on the draft left more holes)
    None.

    HOLES (with what stops each person who has the skill)
    None.

    """
}

fn busy_thursdays() -> Ward {
  three_nurses(
    days: need("nurse", "thu", count: 2),
    clinics: need("nurse", "tue", count: 2),
    nights: need("nurse", "thu"),
    hours: [36, 32, 40],
  )
}

test "with no limits, the search tries each of a shift's places" {
  expect report_of(busy_thursdays()) == """
    Roster for 2027-02: 3 holes, where the old scheduler leaves 4.
    Both rosters passed the audit of leave, rest, pins, skills and contracted hours.

    COVERAGE (slots filled)
    Shift   Needed  Draft  Old  Published
    clinic       8      8    8          8
    day          8      6    6          7
    night        4      2    2          2
    Total       20     16   16         17

    WEEKEND FAIRNESS
    Nobody has a weekend shift that they could work.
    Staff  Old weekend shifts  Published  Old hours  Published  Contracted
    Ana                     0          0         34         36          36
    Ben                     0          0         30         32          32
    Cy                      0          0         36         40          40

    TRADES (made on the draft, in this order)
    1. Cy takes Thu 25 Feb day (nurse)
       Ana takes Thu 11 Feb day (nurse) from Ben
       Ben takes Thu 11 Feb night (nurse) from Ana
       Ana takes Tue 16 Feb clinic (nurse) from Cy

    HOLES (with what stops each person who has the skill)
    1. Thu 18 Feb night (nurse)
       Ana: too close to Thu 18 Feb day (nurse); would be 10 h over contract
       Ben: would be 10 h over contract
       Cy: too close to Thu 18 Feb day (nurse); would be 10 h over contract
    2. Thu 25 Feb day (nurse)
       Ana: would be 8 h over contract
       Ben: would be 8 h over contract
       Cy: too close to Thu 25 Feb day (nurse); would be 8 h over contract
    3. Thu 25 Feb night (nurse)
       Ana: would be 10 h over contract
       Ben: would be 10 h over contract
       Cy: too close to Thu 25 Feb day (nurse); would be 10 h over contract

    """
}

test "with any limit, even one that nobody reaches, its shortcut misses that chain" {
  expect report_of(Ward { ..busy_thursdays(), limits: Limits { days_in_a_row: 6 } }) == """
    Roster for 2027-02: 4 holes, where the old scheduler leaves 4.
    Both rosters passed the audit of leave, rest, pins, skills, contracted hours and limits.

    COVERAGE (slots filled)
    Shift   Needed  Draft  Old  Published
    clinic       8      8    8          8
    day          8      6    6          6
    night        4      2    2          2
    Total       20     16   16         16

    WEEKEND FAIRNESS
    Nobody has a weekend shift that they could work.
    Staff  Old weekend shifts  Published  Old hours  Published  Contracted
    Ana                     0          0         34         34          36
    Ben                     0          0         30         30          32
    Cy                      0          0         36         36          40

    RUNS OF WORK (the most for each person, in the published roster)
    Staff  Days in a row  Nights in a row  Hours in 7 days
    Ana                1                0               14
    Ben                1                0               14
    Cy                 1                0               12

    TRADES (made on the draft, in this order)
    None.

    HOLES (with what stops each person who has the skill)
    1. Thu 18 Feb night (nurse)
       Ana: too close to Thu 18 Feb day (nurse); would be 8 h over contract
       Ben: would be 8 h over contract
       Cy: too close to Thu 18 Feb day (nurse); would be 6 h over contract
    2. Thu 25 Feb day (nurse)
       Ana: would be 6 h over contract
       Ben: would be 6 h over contract
       Cy: would be 4 h over contract
    3. Thu 25 Feb day (nurse)
       The same as above.
    4. Thu 25 Feb night (nurse)
       Ana: would be 8 h over contract
       Ben: would be 8 h over contract
       Cy: would be 6 h over contract

    """
}
