// The chains that fill holes, and how the report lists them and the holes that are left.
import ../main { report_of }
import ./plans { Need, Ward, day, need, person, saturdays, shift }

with main

test "the report shows the chain that the old repair missed, and what blocks the rest" {
  report = report_of(saturdays)
  expect report.starts_with("Roster for 2027-02: 2 holes, where the old scheduler leaves 3.\n")
  expect report.ends_with("""
    TRADES (made on the draft, in this order)
    1. Ben takes Sat 6 Feb night (charge)
       Ana takes Sat 6 Feb late (nurse) from Ben
       Zoë takes Sat 6 Feb day (aide) from Ana
       Ana takes Sat 27 Feb day (aide) from Zoë

    HOLES (with what stops each person who has the skill)
    1. Sat 20 Feb night (charge)
       Ben: on leave
    2. Sat 27 Feb night (charge)
       Ben: too close to Sat 27 Feb late (nurse, pinned)

    """)
}

// Ana, Ben and Cy have these hours, and share a day shift, a clinic and a night.
fn three_nurses(days: Need, clinics: Need, nights: Need, hours: [Int; 3]) -> Ward {
  names = ["Ana", "Ben", "Cy"]
  Ward {
    shifts: [
      day([days]),
      shift("clinic", "09:00-13:00", [clinics]),
      shift("night", "21:00-07:00", [nights]),
    ],
    staff: List.filled_by(3, who => person(names[who], hours: hours[who])),
  }
}

// Expects the old scheduler's one hole to be filled, and returns the lines of TRADES.
fn trades_of(plan: Ward) -> List<Text> {
  report = report_of(plan)
  expect report.starts_with("Roster for 2027-02: 0 holes, where the old scheduler leaves 1.\n")
  sections = report.split_text("\n\n").list()
  sections[3].lines()[1..].map(line => "{line}")
}

test "nobody hands on a shift that they take again further down" {
  plan = three_nurses(
    days: need("nurse", "tue", count: 2),
    clinics: need("nurse", "mon"),
    nights: need("nurse", "wed"),
    hours: [44, 38, 38],
  )
  expect trades_of(plan) == [
    "1. Ben takes Wed 24 Feb night (nurse)",
    "   Ana takes Tue 2 Feb day (nurse) from Cy",
    "   Cy takes Wed 3 Feb night (nurse) from Ana",
    "   Ana takes Mon 8 Feb clinic (nurse) from Ben",
  ]
}

test "a hole isn't taken by someone who already works that shift" {
  plan = three_nurses(
    days: need("nurse", "wed", count: 2),
    clinics: need("nurse", "thu", count: 2),
    nights: need("nurse", "mon"),
    hours: [39, 44, 54],
  )
  expect trades_of(plan) == [
    "1. Ana takes Wed 24 Feb day (nurse)",
    "   Cy takes Mon 1 Feb night (nurse) from Ana",
    "   Ana takes Thu 4 Feb clinic (nurse) from Cy",
    "   Ben takes Thu 18 Feb clinic (nurse) from Cy",
  ]
}

test "two people don't swap their places on one shift" {
  plan = three_nurses(
    days: need("nurse", "thu", count: 2),
    clinics: need("nurse", "tue"),
    nights: need("nurse", "mon"),
    hours: [47, 35, 40],
  )
  expect trades_of(plan) == [
    "1. Ben takes Thu 25 Feb day (nurse)",
    "   Cy takes Thu 11 Feb day (nurse) from Ben",
    "   Ben takes Mon 8 Feb night (nurse) from Cy",
    "   Cy takes Tue 2 Feb clinic (nurse) from Ben",
  ]
}
